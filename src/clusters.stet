// Finds the machines that mostly trade with each other, and sorts the parts by them. That only puts
// alike parts side by side for the comparisons, whose answers are the same for any clusters.
import parallel
import ./usage { Lot, Usage }

// A part that uses a cluster, and how many of its machines are `inside` that. A part is a *member*
// of the cluster that has most of them, and `elsewhere` is then the most that any other has.
pub data User { lot: Lot, machine_count: u32, inside: u32, elsewhere: u32 }

// Members with the same machines share a lot, and `twins` pairs each of the rest with that lot's
// part.
pub data Cluster {
  machines: List<u32>,
  members: List<User> = [],
  visitors: List<User> = [],
  twins: List<(u32, u32)> = [],
}

// The users of one cluster among some parts. A member comes with a hash of its machines.
type Found { members: List<(User, u32)> = [], visitors: List<User> = [] }

const page_count = 8

// `machines` mustn't overlap. The result has one more cluster, with no machines, for the parts that
// use none of those.
pub fn sort_parts(usage: Usage, machines: [List<u32>]) -> List<Cluster> {
  var cluster_of = List.filled(usage.machine_count, u32(machines.size))
  for cluster, its_machines in machines {
    for machine in its_machines { cluster_of[machine] = u32(cluster) }
  }

  pages = parallel.filled_by(page_count, page => {
    (first, end) =
      (page * usage.part_count / page_count, (page + 1) * usage.part_count / page_count)
    find_users(usage, cluster_of, machines.size, first, end)
  })

  parallel.filled_by(machines.size + 1, at => {
    var cluster = Cluster { machines: machines.get(at) else [] }
    cluster.visitors.reserve_exact(pages.sum(page => page[at].visitors.size))
    for page in pages { cluster.visitors.extend(page[at].visitors) }
    cluster.add_members(usage, pages.map(page => page[at].members[..]))
    cluster
  })
}

fn find_users(
  usage: Usage,
  cluster_of: [u32],
  no_cluster: Size,
  first: Size,
  end: Size,
) -> List<Found> {
  var found = List.filled(no_cluster + 1, Found {})
  var counts = List.filled(no_cluster + 1, u32(0)), used = List.filled(no_cluster + 1, u32(0))
  for part in first..end {
    machines = usage.machines_of(part)
    var used_count: Size = 0, hash: u64 = 0
    for machine in machines {
      cluster = cluster_of[machine]
      used[used_count] = cluster
      used_count += Int((counts[cluster] == 0) & (cluster != no_cluster))
      counts[cluster] += 1
      mixed = (u64(machine) + 1) *% 0x9e37_79b9_7f4a_7c15
      hash +%= mixed ^ (mixed >> 29)
    }

    lot = Lot { part: u32(part), quantity: usage.quantity_of(part) }
    var user = User { lot, machine_count: u32(machines.size), inside: 0, elsewhere: 0 }
    var home = u32(no_cluster)
    for cluster in used[..used_count] {
      user.elsewhere = max(user.elsewhere, min(user.inside, counts[cluster]))
      home = if counts[cluster] > user.inside { cluster } else { home }
      user.inside = max(user.inside, counts[cluster])
    }

    found[home].members.push((user, u32((hash *% 0xff51_afd7_ed55_8ccd) >> 32)))
    (counts[home], counts[no_cluster]) = (0, 0)
    for cluster in used[..used_count] {
      if cluster == home { continue }
      found[cluster].visitors.push(User { ..user, inside: replace(edit counts[cluster], 0) })
    }
  }

  found
}

// A larger lot would take a table twice as long.
const max_lot = 0xffff

// `latest` remembers a member for each hash. A twin that it misses just stays a member.
fn Cluster.add_members(edit self, usage: Usage, pages: [[(User, u32)]]) {
  count = pages.sum(page => page.size)
  @members.reserve_exact(count)
  var latest = List.filled(2 << count.bit_width(), (u32(0), u32(0)))
  for page in pages {
    for at, (user, hash) in page {
      usage.prefetch(at, page.size, later => page[later].0.lot.part)
      edit slot = latest[Int(hash) & (latest.size - 1)]
      if slot.0 == hash and edit @members.get(slot.1) is some(twin) {
        quantity = Int(twin.lot.quantity) + user.lot.quantity
        if quantity <= max_lot and usage.have_same_machines(twin.lot.part, user.lot.part) {
          twin.lot.quantity = u32(quantity)
          @twins.push((user.lot.part, twin.lot.part))
          continue
        }
      }

      slot = (hash, u32(@members.size))
      @members.push(user)
    }
  }
}

// Links each two machines whose flow, for how busy they are, is near the highest that either has.
// Linked machines are a cluster if they keep at least half of their flow among themselves.
pub fn close_machines(flows: [List<Int>]) -> List<List<u32>> {
  totals = flows.map(row => F64(row.sum()))
  scales = totals.map(total => 1.0 / max(total, 1.0).sqrt())
  highest = List.filled_by(flows.size, a => {
    var found = 0.0
    for b, flow in flows[a] { found = max(found, F64(flow) * scales[b]) }
    found * scales[a]
  })

  var is_placed = List.filled(flows.size, false), clusters = List<List<u32>>()
  for start in 0..flows.size {
    if is_placed[start] { continue }
    is_placed[start] = true
    var linked: List<u32> = [u32(start)], done: Size = 0
    while done < linked.size {
      a = linked[done]
      for b, flow in flows[a] {
        if 3.0 * F64(flow) * scales[a] * scales[b] > max(highest[a], highest[b])
            and not is_placed[b] {
          is_placed[b] = true
          linked.push(u32(b))
        }
      }

      done += 1
    }

    kept = linked.sum(a => linked.sum(b => flows[a][b]))
    if kept > 0 and 2.0 * F64(kept) >= linked.sum(a => totals[a]) { clusters.push(linked) }
  }

  clusters
}
