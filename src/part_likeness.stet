// Compares every part with every other, to find the parts that are typical of a family.
//
// Two parts look alike if they share at least half of the machines that either one uses. That's so
// if `3 * shared >= a + b`, where they use `a` and `b` machines. A part's *support* is the sum,
// over its look-alikes and itself, of their quantity times the machines that they share with it. So
// it's highest for a part whose machines cover a busy family's.
//
// Vector code compares a part with a block of others at once. The others are sorted by a bound on
// what they can share with it, so it stops at the first block that has no look-alike by that bound.
// The bounds use a part's *reach*, which is three times its machines outside its cluster, less all
// of its machines.
import masks as bits
import parallel
import ./clusters { Clusters, Standing }
import ./usage { Table, Totals, Usage, block_size, lanes, max_blocks, rows }

// A part can only look like those whose `gap` is at most its own `span`.
type Entrant { part: u32, gap: i32 }
type Seeker { part: u32, span: i32, shuns: u32 = 0 }

fn reach_of(machine_count: u32, inside: u32) -> i32 {
  i32(2 * Int(machine_count) - 3 * Int(inside))
}

pub fn compare_parts(usage: Usage, clusters: Clusters) -> List<Int> {
  // The two kinds of round give each ordered pair of parts to just one round.
  count = clusters.machines.size
  (by_size, outreaching) = sorted_by_size(usage, clusters)
  found = parallel.filled_by(by_size.size + count, round => {
    if round < by_size.size {
      compare_strangers(usage, clusters, round, by_size[round], outreaching)
    } else {
      compare_users(usage, clusters, round - by_size.size)
    }
  })

  var supports = List.filled(usage.part_count, 0)
  for gains in found {
    for (part, support) in gains { supports[part] += support }
  }

  supports
}

// Compares a cluster's members with the parts that use it. They share at most the machines that the
// user has inside it, and those that the member has outside.
fn compare_users(usage: Usage, clusters: Clusters, cluster: Size) -> List<(u32, Int)> {
  var entrants = List<Entrant>(), seekers = List<Seeker>()
  for user in clusters.users_of(cluster) {
    entrants.push(Entrant {
      part: user.part,
      gap: i32(Int(user.machine_count) - 3 * Int(user.inside)),
    })

    if user.is_member {
      seekers.push(Seeker { part: user.part, span: reach_of(user.machine_count, user.inside) })
    }
  }

  compare(usage, entrants, seekers, [[]])
}

// A part that can reach others which don't use its cluster.
type Outreach { seeker: Seeker, reach: i32 }

// The parts that use each number of machines, and those whose reach is positive.
fn sorted_by_size(usage: Usage, clusters: Clusters) -> (List<List<Entrant>>, List<Outreach>) {
  var by_size = List<List<Entrant>>(), outreaching = List<Outreach>()
  for part in 0..usage.part_count {
    Standing { machine_count, inside, elsewhere, cluster } = clusters.standing(part)
    reach = reach_of(machine_count, inside)
    by_size.grow_to(machine_count + 1, [])
    by_size[machine_count].push(Entrant { part: u32(part), gap: -reach })
    if reach > 0 {
      span = i32(3 * Int(elsewhere) - Int(machine_count))
      outreaching.push(Outreach { seeker: Seeker { part: u32(part), span, shuns: cluster }, reach })
    }
  }

  (by_size, outreaching)
}

// Compares each part with those of `size` machines that don't use its cluster. They share only
// machines outside it, so its reach is at least `size`. They also share at most the machines that
// it has in the stranger's cluster, and those that the stranger has outside.
fn compare_strangers(
  usage: Usage,
  clusters: Clusters,
  size: Size,
  entrants: [Entrant],
  outreaching: [Outreach],
) -> List<(u32, Int)> {
  if entrants.is_empty() { return [] }
  seekers = outreaching.filter_map(found => if found.reach >= size { found.seeker } else { none })
  compare(usage, entrants, seekers, clusters.machines + [[]])
}

// A thread takes a batch of seekers through one table at a time, which stays in its cache.
const seekers_per_batch = 1024
const entrants_per_table = 64 * block_size

// The support that each seeker gets from the entrants, apart from those that use any machine in
// the list that it `shuns`.
fn compare(
  usage: Usage,
  all_entrants: [Entrant],
  seekers: [Seeker],
  shunned: [List<u32>],
) -> List<(u32, Int)> {
  widest = seekers.max_by(seeker => seeker.span)?.span else return []
  var entrants = all_entrants.filter(entrant => entrant.gap <= widest)
  entrants.sort_by_int(entrant => entrant.gap)

  var gains = seekers.map(seeker => (seeker.part, 0))
  seeking = seekers.map(seeker => seeker.part)
  for some_entrants in entrants.chunks(entrants_per_table) {
    parts = some_entrants.map(entrant => entrant.part)
    table = Table(usage, parts)
    first_gaps = some_entrants.chunks(block_size).map(block => block[0].gap)
    gains.parallel_chunks(seekers_per_batch, (start, edit batch) => {
      for at, edit gain in batch {
        usage.prefetch(seeking, start + at)
        Seeker { part, span, shuns } = seekers[start + at]
        blocks = first_gaps.count(gap => gap <= span)
        if blocks == 0 { continue }
        machines = usage.machines_of(part)
        gain.1 += if machines.size <= max_short {
          support(table, blocks, machines, shunned[shuns])
        } else {
          long_support(
            table,
            parts.first_items(blocks * block_size),
            usage,
            machines,
            shunned[shuns],
          )
        }
      }
    })
  }

  gains.into_filtered(gain => gain.1 > 0)
}

// Three times this many machines fit in a signed byte.
const max_short = 42

// The support from the table's first blocks. A lane counts in threes, so it can be tested as it is.
simd fn support(table: Table, blocks: Size, machines: [u32], shunned: [u32]) -> Int {
  require machines.size <= max_short, blocks <= max_blocks

  own_count = u8(machines.size)
  var tripled = 0
  for half, volumes in table.volumes {
    var totals = [Totals {}; 2]
    for block in 0..blocks {
      masks = table.masks.chunk(block, table.machine_count)
      var shared = [[u8(0); lanes]; rows]
      for machine in machines {
        mask = masks[machine]
        for row in 0..rows {
          for k in 0..lanes {
            shared[row][k] = if ((mask[row] >> k) & 1) == 1 {
              shared[row][k] +% 3
            } else {
              shared[row][k]
            }
          }
        }
      }

      for machine in shunned {
        mask = masks[machine]
        for row in 0..rows {
          for k in 0..lanes {
            shared[row][k] = if ((mask[row] >> k) & 1) == 1 { 0 } else { shared[row][k] }
          }
        }
      }

      (counts, volume) = (table.machine_counts[block], volumes[block])
      for row in 0..rows {
        for k in 0..lanes {
          shared[row][k] = if shared[row][k] >= counts[row][k] +% own_count {
            shared[row][k]
          } else {
            0
          }
        }

        totals[row % 2].add(shared[row], volume[0][row], volume[1][row])
      }
    }

    tripled += (totals[0].sum() + totals[1].sum()) << (16 * half)
  }

  tripled / 3
}

// The same for a part with more machines, in wider lanes. `parts` are the table's first ones.
simd fn long_support(
  table: Table,
  parts: [u32],
  usage: Usage,
  machines: [u32],
  shunned: [u32],
) -> Int {
  var total = 0
  for first in 0..parts.size by lanes {
    masks = table.masks.chunk(first / block_size, table.machine_count)
    row = first / lanes % rows
    var shared = [u32(0); lanes]
    for machine in machines {
      mask = masks[machine][row]
      for k in 0..lanes {
        shared[k] = if ((mask >> k) & 1) == 1 { shared[k] +% 1 } else { shared[k] }
      }
    }

    // Few parts share enough to be worth a closer look.
    counts = table.machine_counts[first / block_size][row]
    own_count = u32(machines.size)
    var close = bits.bitmask_x64(k => shared[k] *% 3 >= own_count +% u32(counts[k]))
    for machine in shunned { close &= ~masks[machine][row] }
    while close != 0 {
      k = close.trailing_zeros()
      part = parts[first + k]
      if 3 * Int(shared[k]) >= machines.size + usage.machines_of(part).size {
        total += Int(shared[k]) * Int(usage.quantity_of(part))
      }

      close &= close -% 1
    }
  }

  total
}
