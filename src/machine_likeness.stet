// Compares every machine with every other, by the pieces that visit them.
//
// A machine's usage mask has a bit for each part, and vector code adds up the quantities under two
// masks at once. It takes a tile of alike parts at a time. Most machines have hardly any bits in a
// tile, and those few are added singly.
part proofs/machine_likeness

import parallel
import ./clusters { Cluster, User }
import ./usage { Table, Totals, Usage, block_size, lanes, max_blocks, rows, weighted }

const parts_per_tile = 4096

// A machine is busy in a tile if at least one in this many of its parts use it.
const busy_share = 32

// Where a table of the pairs `b <= a` keeps this one.
inline fn pair_at(a: Size, b: Size) -> Size { max(a, b) * (max(a, b) + 1) / 2 + min(a, b) }

// The yearly pieces that visit both machines.
simd fn volume_under(table: Table, a: u32, b: u32) -> Int {
  spec blocks = table.machine_counts.size
  proved require table.is_sound() and blocks <= max_blocks
  claim result == table.lots.sum(lot => {
    used = table.usage.machines_at(lot.part)
    if used.has(a) and used.has(b) { Int(lot.quantity) } else { 0 }
  })

  var volume = 0
  for half, volumes in table.volumes {
    invariant volume
      == (if half > 0 { half_under(table, a, b, 0, blocks * block_size) } else { 0 })
        + (if half > 1 { 65_536 * half_under(table, a, b, 1, blocks * block_size) } else { 0 })

    var totals = [Totals(); 2]
    for block, bytes in volumes {
      invariant totals[0].value() + totals[1].value()
        == half_under(table, a, b, half, block * block_size)

      masks = table.masks.chunk(block, table.machine_count)
      for row in 0..rows {
        invariant totals[0].adds + totals[1].adds == rows * block + row
        invariant totals[0].value() + totals[1].value()
          == half_under(table, a, b, half, block * block_size + row * lanes)

        both = masks[a][row] & masks[b][row]
        var weights = [u8(0); lanes]
        for k in 0..lanes {
          weights[k] = if ((both >> k) & 1) == 1 { 1 } else { 0 }
        }

        proof one_more_row(table, a, b, half, block, row, weights)
        totals[row % 2].add(weights, bytes[0][row], bytes[1][row])
      }
    }

    volume += (totals[0].sum() + totals[1].sum()) << (16 * half)
  }

  proof halves_add_up(table, a, b)
  volume
}

simd fn user_counts(table: Table) -> List<Int> {
  var counts = List.filled(table.machine_count, 0)
  for masks in table.masks.chunks(table.machine_count) {
    for machine, mask in masks { counts[machine] += mask.sum(word => word.count_ones()) }
  }

  counts
}

fn add_tile(edit shared: [Int], usage: Usage, users: [User]) {
  require users.size <= parts_per_tile

  lots = users.map(user => user.lot)
  table = Table(usage, lots)
  var busy = List<Size>(), is_rare = List.filled(usage.machine_count, true)
  for machine, count in user_counts(table) {
    if count * busy_share < lots.size { continue }
    busy.push(machine)
    is_rare[machine] = false
    for other in busy {
      shared[pair_at(machine, other)] += volume_under(table, u32(machine), u32(other))
    }
  }

  var rare = List.filled(usage.machine_count + 1, u32(0))
  for lot in lots {
    (machines, quantity) = (usage.machines_of(lot.part), Int(lot.quantity))
    var rare_count: Size = 0
    for machine in machines {
      rare[rare_count] = machine
      rare_count += Int(is_rare[machine])
    }

    // A pair of rare machines comes up twice, and counts once.
    for a in rare[..rare_count] {
      for b in machines {
        shared[pair_at(a, b)] += quantity * Int((b <= a) | (not is_rare[b]))
      }
    }
  }
}

// The yearly pieces that visit both machines of each pair.
fn shared_volumes(usage: Usage, clusters: [Cluster]) -> List<Int> {
  tiles = clusters.flat_map(cluster => cluster.members.chunks(parts_per_tile).list())

  // Each thread needs a table of its own, which only pays if there are enough parts to fill it.
  pairs = pair_at(usage.machine_count, 0)
  parallel.fold(
    tiles.size,
    (20 * usage.part_count / max(pairs, 1)).clamp(1, 4),
    List.filled(pairs, 0),
    (edit shared, tile) => add_tile(edit shared, usage, tiles[tile]),
    (edit shared, take more) => {
      for at, volume in more { shared[at] += volume }
    },
  )
}

// Of the pieces that visit machine `a` or `b`, `result[a][b]` is the share that visit both.
pub fn compare_machines(usage: Usage, clusters: [Cluster]) -> List<List<F64>> {
  shared = shared_volumes(usage, clusters)
  own = List.filled_by(usage.machine_count, a => shared[pair_at(a, a)])
  parallel.filled_by(own.size, a => List.filled_by(own.size, b => {
    both = shared[pair_at(a, b)]
    if both == 0 { 0.0 } else { F64(both) / F64(own[a] + own[b] - both) }
  }))
}
