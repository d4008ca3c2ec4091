// Compares every part with every other, to find the parts that are typical of a family.
//
// Two parts look alike if they share at least half of the machines that either one uses. That's so
// if `3 * shared >= a + b`, where they use `a` and `b` machines. A part's *support* is the sum,
// over its look-alikes and itself, of their quantity times the machines that they share with it. So
// it's highest for a part whose machines cover a busy family's.
//
// Vector code compares a part with a block of others at once. The others are sorted by a bound on
// what they can share with it, so it stops at the first block that has no look-alike by that bound.
// The bounds use a part's *reach*, which is three times its machines outside its cluster, less all
// of its machines.
part proofs/part_likeness

import masks as bits
import parallel
import ./clusters { Cluster, User }
import ./scan { has_bit }
import ./usage {
  Bytes, Lot, Mask, Table, Totals, Usage, block_size, lanes, machines_in, max_blocks, quantity_in,
  rows, weighted,
}

// A seeker can only look like the entrants whose `gap` is at most its `span`.
type Entrant { lot: Lot, gap: i32 }
type Seeker { part: u32, span: i32, shuns: u32 = 0 }

// Some parts, and what each gets from a round of comparisons.
type Gains = List<(u32, Int)>

fn reach_of(member: User) -> i32 { i32(2 * Int(member.machine_count) - 3 * Int(member.inside)) }

pub fn compare_parts(usage: Usage, clusters: [Cluster]) -> List<Int> {
  // One part either uses another's cluster or doesn't, so they meet in just one round.
  rounds = parallel.filled_by(1 + clusters.size, round => {
    if round == 0 {
      compare_strangers(usage, clusters)
    } else {
      compare_users(usage, clusters[round - 1])
    }
  })

  var supports = List.filled(usage.part_count, 0)
  for gains in rounds {
    for (part, support) in gains { supports[part] += support }
  }

  for cluster in clusters {
    for (part, twin) in cluster.twins { supports[part] = supports[twin] }
  }

  supports
}

// Compares a cluster's members with the parts that use it. They share at most the machines that the
// user has inside it, and those that the member has outside.
fn compare_users(usage: Usage, cluster: Cluster) -> Gains {
  if cluster.machines.is_empty() { return [] }
  entrants = (cluster.members + cluster.visitors).map(user => {
    Entrant { lot: user.lot, gap: i32(Int(user.machine_count) - 3 * Int(user.inside)) }
  })

  seekers = cluster.members.map(member => Seeker { part: member.lot.part, span: reach_of(member) })
  compare(usage, entrants, seekers, [[]])
}

// Compares each part with those that don't use its cluster. They share only machines outside it, so
// the stranger can't have more machines than its reach. They also share at most the machines that
// it has in the stranger's cluster, and those that the stranger has outside.
fn compare_strangers(usage: Usage, clusters: [Cluster]) -> Gains {
  var by_size = List<List<Entrant>>(), outreaching = List<(Seeker, i32)>()
  for position, cluster in clusters {
    for member in cluster.members {
      reach = reach_of(member)
      by_size.grow_to(member.machine_count + 1, [])
      by_size[member.machine_count].push(Entrant { lot: member.lot, gap: -reach })
      if reach > 0 {
        span = i32(3 * Int(member.elsewhere) - Int(member.machine_count))
        outreaching.push((Seeker { part: member.lot.part, span, shuns: u32(position) }, reach))
      }
    }
  }

  shunned = clusters.map(cluster => cluster.machines)
  parallel
    .filled_by(by_size.size, size => {
      if by_size[size].is_empty() { return [] }
      seekers =
        outreaching.filter_map(((seeker, reach)) => if reach >= size { seeker } else { none })
      compare(usage, by_size[size], seekers, shunned)
    })
    .flatten()
}

// A thread takes a batch of seekers through one table at a time, which stays in its cache.
const seekers_per_batch = 1024
const entrants_per_table = 64 * block_size

// The support that each seeker gets from the entrants, apart from those that use any machine in
// the list that it `shuns`.
fn compare(
  usage: Usage,
  all_entrants: [Entrant],
  seekers: [Seeker],
  shunned: [List<u32>],
) -> Gains {
  widest = seekers.max_by(seeker => seeker.span)?.span else return []
  var entrants = all_entrants.filter(entrant => entrant.gap <= widest)
  entrants.sort_by_int(entrant => entrant.gap)

  var gains = seekers.map(seeker => (seeker.part, 0))
  for some_entrants in entrants.chunks(entrants_per_table) {
    lots = some_entrants.map(entrant => entrant.lot)
    table = Table(usage, lots)
    first_gaps = some_entrants.chunks(block_size).map(block => block[0].gap)
    gains.parallel_chunks(seekers_per_batch, (start, edit batch) => {
      for at, edit gain in batch {
        usage.prefetch(start + at, seekers.size, later => seekers[later].part)
        Seeker { part, span, shuns } = seekers[start + at]
        blocks = first_gaps.count(gap => gap <= span)
        if blocks == 0 { continue }
        machines = usage.machines_of(part)
        gain.1 += if machines.size <= max_short {
          support(table, blocks, machines, shunned[shuns])
        } else {
          long_support(
            table,
            lots.first_items(blocks * block_size),
            usage,
            machines,
            shunned[shuns],
          )
        }
      }
    })
  }

  gains.into_filtered(gain => gain.1 > 0)
}

// How many of `machines` the lot in the lane `at` uses.
spec fn shared_with(table: Table, at: Int, machines: [u32]) -> Int {
  machines.count(machine => machines_in(table.usage, table.lots, at).has(machine))
}

// The same if it's a look-alike that isn't shunned, and otherwise 0.
spec fn weight_of(table: Table, at: Int, machines: [u32], shunned: [u32]) -> Int {
  shared = shared_with(table, at, machines)
  is_alike = 3 * shared >= machines.size + machines_in(table.usage, table.lots, at).size
  if is_alike and shared_with(table, at, shunned) == 0 { shared } else { 0 }
}

// The support from the table's first `end` lots, taken one at a time.
spec fn support_from(table: Table, end: Int, machines: [u32], shunned: [u32]) -> Int {
  range_list(0, end)
    .sum(at => weight_of(table, at, machines, shunned) * quantity_in(table.lots, at))
}

// Three times this many machines fit in a signed byte.
const max_short = 42

// For each lot of a block, three times the machines that it shares, or 0 if it's shunned.
inline fn tripled_shares(table: Table, block: Size, machines: [u32], shunned: [u32]) -> Bytes {
  proved require table.is_sound() and machines.size <= max_short
  claim has_shares(result, table, block, machines, shunned)

  masks = table.masks.chunk(block, table.machine_count)
  var shared = [[u8(0); lanes]; rows]
  for done, machine in machines {
    mask = masks[machine]
    spec before = shared
    add_three(edit shared, mask)
    proof one_more_machine(before, shared, table, block, machines[..done], machine, mask)
  }

  for done, machine in shunned {
    mask = masks[machine]
    spec before = shared
    clear_under(edit shared, mask)
    proof one_more_shunned(before, shared, table, block, machines, shunned[..done], machine, mask)
  }

  shared
}

spec fn is_set(mask: Mask, row: Int, k: Int) -> Bool {
  0 <= row < rows and 0 <= k < lanes and ((mask[row] >> k) & 1) == 1
}

inline fn add_three(edit shared: Bytes, mask: Mask) {
  claim every row in 0..rows {
    every k in 0..lanes {
      shared[row][k] == ((old shared)[row][k] + 3 * Int(is_set(mask, row, k))) % 256
    }
  }

  for row in 0..rows {
    for k in 0..lanes {
      shared[row][k] = if ((mask[row] >> k) & 1) == 1 {
        shared[row][k] +% 3
      } else {
        shared[row][k]
      }
    }
  }
}

inline fn clear_under(edit shared: Bytes, mask: Mask) {
  claim every row in 0..rows {
    every k in 0..lanes {
      shared[row][k] == if is_set(mask, row, k) { 0 } else { (old shared)[row][k] }
    }
  }

  for row in 0..rows {
    for k in 0..lanes {
      shared[row][k] = if ((mask[row] >> k) & 1) == 1 { 0 } else { shared[row][k] }
    }
  }
}

// The support from the table's first blocks. A lane counts in threes, so it can be tested as it is.
simd fn support(table: Table, blocks: Size, machines: [u32], shunned: [u32]) -> Int {
  require machines.size <= max_short, blocks <= max_blocks
  proved require table.is_sound()
  claim result == support_from(table, blocks * block_size, machines, shunned)

  own_count = u8(machines.size)
  var tripled = 0
  for half, volumes in table.volumes {
    invariant tripled
      == (if half > 0 {
        half_support(table, 0, blocks * block_size, machines, shunned)
      } else {
        0
      })
        + (if half > 1 {
          65_536 * half_support(table, 1, blocks * block_size, machines, shunned)
        } else {
          0
        })

    var totals = [Totals(); 2]
    for block in 0..blocks {
      invariant totals[0].value() + totals[1].value()
        == half_support(table, half, block * block_size, machines, shunned)

      shared = tripled_shares(table, block, machines, shunned)
      (counts, volume) = (table.machine_counts[block], volumes[block])
      for row in 0..rows {
        invariant totals[0].adds + totals[1].adds == rows * block + row
        invariant totals[0].value() + totals[1].value()
          == half_support(table, half, block * block_size + row * lanes, machines, shunned)

        var weights = [u8(0); lanes]
        for k in 0..lanes {
          weights[k] = if shared[row][k] >= counts[row][k] +% own_count {
            shared[row][k]
          } else {
            0
          }
        }

        proof one_more_row(table, half, block, row, machines, shunned, shared, weights)
        totals[row % 2].add(weights, volume[0][row], volume[1][row])
      }
    }

    tripled += (totals[0].sum() + totals[1].sum()) << (16 * half)
  }

  proof halves_add_up(table, blocks * block_size, machines, shunned)
  tripled / 3
}

// The same for a part with more machines, in wider lanes. `lots` are the table's first ones.
simd fn long_support(
  table: Table,
  lots: [Lot],
  usage: Usage,
  machines: [u32],
  shunned: [u32],
) -> Int {
  require machines.size <= 1 << 22
  proved require table.is_sound() and table.usage == usage and lots.is_prefix_of(table.lots)
  claim result == support_from(table, lots.size, machines, shunned)

  var total = 0
  for word in 0..lots.size.ceil_div(lanes) {
    invariant total == support_from(table, min(word * lanes, lots.size), machines, shunned)

    first = word * lanes
    (shared, found) = close_lots(table, word / rows, word % rows, machines, shunned)
    var close = found
    proof far_lots_add_nothing(
      table,
      first,
      found,
      0,
      close.trailing_zeros(),
      lots.size,
      machines,
      shunned,
    )
    while close != 0 {
      invariant every k in close.trailing_zeros()..lanes { has_bit(close, k) == has_bit(found, k) }
      invariant total
        == support_from(table, min(first + close.trailing_zeros(), lots.size), machines, shunned)

      k = close.trailing_zeros()
      proof scan.lowest_bit(close)
      Lot { part, quantity } = lots[first + k]
      prove shared[k] == shared_with(table, first + k, machines)
        and shared_with(table, first + k, shunned) == 0
      prove machines_in(table.usage, table.lots, first + k) == usage.machines_at(part)
        and quantity_in(table.lots, first + k) == quantity
      if 3 * Int(shared[k]) >= machines.size + usage.machines_of(part).size {
        total += Int(shared[k]) * Int(quantity)
      }

      prove total == support_from(table, first + k + 1, machines, shunned)
      close &= close -% 1
      proof {
        scan.lowest_bit(close)
        far_lots_add_nothing(
          table,
          first,
          found,
          k + 1,
          close.trailing_zeros(),
          lots.size,
          machines,
          shunned,
        )
      }
    }
  }

  total
}

// The machines that each lot of a row shares, and a bit for each that's worth a closer look. Few
// are.
inline fn close_lots(
  table: Table,
  block: Size,
  row: Size,
  machines: [u32],
  shunned: [u32],
) -> ([u32; lanes], u64) {
  proved require table.is_sound() and machines.size <= 1 << 22 and row < rows
  spec first = block * block_size + row * lanes
  claim every k in 0..lanes { result.0[k] == shared_with(table, first + k, machines) }
  claim every k in 0..lanes {
    if has_bit(result.1, k) {
      shared_with(table, first + k, shunned) == 0
    } else {
      weight_of(table, first + k, machines, shunned) == 0
    }
  }

  masks = table.masks.chunk(block, table.machine_count)
  var shared = [u32(0); lanes]
  for done, machine in machines {
    invariant every k in 0..lanes { shared[k] == shared_with(table, first + k, machines[..done]) }

    mask = masks[machine][row]

    for k in 0..lanes {
      shared[k] = if ((mask >> k) & 1) == 1 { shared[k] +% 1 } else { shared[k] }
    }
  }

  counts = table.machine_counts[block][row]
  own_count = u32(machines.size)
  var close = bits.bitmask_x64(k => shared[k] *% 3 >= own_count +% u32(counts[k]))
  spec alike = close

  for done, machine in shunned {
    invariant every k in 0..lanes {
      has_bit(close, k)
        == (has_bit(alike, k) and shared_with(table, first + k, shunned[..done]) == 0)
    }

    close &= ~masks[machine][row]
    proof mask_has_users(table, block, machine, masks[machine])
  }

  (shared, close)
}
