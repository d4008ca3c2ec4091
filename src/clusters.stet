// Finds the machines that mostly trade with each other, and sorts the parts by them. That only puts
// alike parts side by side for the comparisons, whose answers are the same for any clusters.
import parallel
import ./usage { Usage }

// A part that uses a cluster, and how many of the cluster's machines.
pub data User { part: u32, inside: u32, machine_count: u32, is_member: Bool }

// A part is a member of the cluster that has most of its machines. `inside` counts those, and
// `elsewhere` is the most that it has in any other cluster. Both are zero if it uses no cluster.
pub data Standing { machine_count: u32, inside: u32, elsewhere: u32, cluster: u32 }

// A machine that the whole shop shares is in no cluster, and has `machines.size` in `cluster_of`.
pub type Clusters { pub readonly machines: List<List<u32>>, pages: List<Page> }

// `users` has a list for each cluster, and a last one for the parts that use none.
type Page { standings: List<Standing>, users: List<List<User>> }

const parts_per_page = 8192

// `machines` lists the clusters, which mustn't overlap.
pub fn Clusters.new(usage: Usage, take machines: List<List<u32>>) -> Clusters {
  var cluster_of = List.filled(usage.machine_count, u32(machines.size))
  for cluster, its_machines in machines {
    for machine in its_machines { cluster_of[machine] = u32(cluster) }
  }

  pages = parallel.filled_by(usage.part_count.ceil_div(parts_per_page), page => {
    end = min((page + 1) * parts_per_page, usage.part_count)
    Page(usage, cluster_of, machines.size, page * parts_per_page, end)
  })

  Clusters { machines, pages }
}

fn Page.new(usage: Usage, cluster_of: [u32], cluster_count: Size, first: Size, end: Size) -> Page {
  var page = Page { standings: [], users: List.filled(cluster_count + 1, []) }
  page.standings.reserve(end - first)
  var counts = List.filled(cluster_count + 1, u32(0))
  var used = List.filled(cluster_count + 2, u32(0))
  for part in first..end {
    machines = usage.machines_of(part)
    var used_count: Size = 0
    for machine in machines {
      cluster = cluster_of[machine]
      used[used_count] = cluster
      used_count += Int((counts[cluster] == 0) & (cluster != cluster_count))
      counts[cluster] += 1
    }

    machine_count = u32(machines.size)
    var standing = Standing { machine_count, inside: 0, elsewhere: 0, cluster: u32(cluster_count) }
    for cluster in used[..used_count] {
      standing.elsewhere = max(standing.elsewhere, min(standing.inside, counts[cluster]))
      standing.cluster = if counts[cluster] > standing.inside { cluster } else { standing.cluster }
      standing.inside = max(standing.inside, counts[cluster])
    }

    counts[cluster_count] = 0
    if used_count == 0 { (used[0], used_count) = (u32(cluster_count), 1) }
    for cluster in used[..used_count] {
      is_member = cluster == standing.cluster
      inside = replace(edit counts[cluster], 0)
      page.users[cluster].push(User { part: u32(part), inside, machine_count, is_member })
    }

    page.standings.push(standing)
  }

  page
}

// `cluster` may be `machines.size`, whose members are the parts that use no cluster.
pub fn Clusters.users_of(self, cluster: Size) -> List<User> {
  var users = List<User>()
  for page in @pages { users.extend(page.users[cluster]) }
  users
}

pub inline fn Clusters.standing(self, part: Size) -> Standing {
  @pages[part / parts_per_page].standings[part % parts_per_page]
}

// Links each two machines whose flow, for how busy they are, is near the highest that either has.
// Linked machines are a cluster if they keep at least half of their flow among themselves.
pub fn close_machines(flows: [List<Int>]) -> List<List<u32>> {
  totals = flows.map(row => F64(row.sum()))
  scales = totals.map(total => 1.0 / max(total, 1.0).sqrt())
  highest = List.filled_by(flows.size, a => {
    var found = 0.0
    for b, flow in flows[a] { found = max(found, F64(flow) * scales[b]) }
    found * scales[a]
  })

  var is_placed = List.filled(flows.size, false), clusters = List<List<u32>>()
  for start in 0..flows.size {
    if is_placed[start] { continue }
    is_placed[start] = true
    var linked: List<u32> = [u32(start)], done: Size = 0
    while done < linked.size {
      a = linked[done]
      for b, flow in flows[a] {
        if 3.0 * F64(flow) * scales[a] * scales[b] > max(highest[a], highest[b])
            and not is_placed[b] {
          is_placed[b] = true
          linked.push(u32(b))
        }
      }

      done += 1
    }

    kept = linked.sum(a => linked.sum(b => flows[a][b]))
    if kept > 0 and 2.0 * F64(kept) >= linked.sum(a => totals[a]) { clusters.push(linked) }
  }

  clusters
}
