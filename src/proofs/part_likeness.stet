// Why the lanes add up to a comparison with one lot at a time.
part of part_likeness

spec fn lane_at(block: Int, row: Int, k: Int) -> Int { block * block_size + row * lanes + k }

spec fn is_mask_of(mask: Mask, table: Table, block: Int, machine: Int) -> Bool {
  0 <= block < 1 << 48
    and machine < table.machine_count
    and table.masks.get(block * table.machine_count + machine) == mask
}

proof fn mask_has_users(table: Table, block: Int, machine: u32, mask: Mask) {
  require table.is_sound(), is_mask_of(mask, table, block, machine)
  claim every row in 0..rows {
    every k in 0..lanes {
      is_set(mask, row, k)
        == machines_in(table.usage, table.lots, lane_at(block, row, k)).has(machine)
    }
  }
}

proof fn lanes_have_counts(table: Table, block: Int, row: Int) {
  require table.is_sound(), 0 <= block < table.machine_counts.size, block < 1 << 48, 0 <= row < rows
  claim every k in 0..lanes {
    table.machine_counts[block][row][k]
      == min(machines_in(table.usage, table.lots, lane_at(block, row, k)).size, usage.max_count)
  }
}

spec fn has_shares(
  shared: Bytes,
  table: Table,
  block: Int,
  machines: [u32],
  shunned: [u32],
) -> Bool {
  every row in 0..rows {
    every k in 0..lanes {
      at = lane_at(block, row, k)
      shared[row][k]
        == if shared_with(table, at, shunned) == 0 {
          3 * shared_with(table, at, machines)
        } else {
          0
        }
    }
  }
}

proof fn one_more_machine(
  before: Bytes,
  after: Bytes,
  table: Table,
  block: Int,
  machines: [u32],
  machine: u32,
  mask: Mask,
) {
  require table.is_sound(), is_mask_of(mask, table, block, machine), machines.size < max_short
  require has_shares(before, table, block, machines, [])
  require every row in 0..rows {
    every k in 0..lanes {
      after[row][k] == (before[row][k] + 3 * Int(is_set(mask, row, k))) % 256
    }
  }

  claim has_shares(after, table, block, machines + [machine], [])
}

proof fn one_more_shunned(
  before: Bytes,
  after: Bytes,
  table: Table,
  block: Int,
  machines: [u32],
  shunned: [u32],
  machine: u32,
  mask: Mask,
) {
  require table.is_sound(), is_mask_of(mask, table, block, machine)
  require has_shares(before, table, block, machines, shunned)
  require every row in 0..rows {
    every k in 0..lanes {
      after[row][k] == if is_set(mask, row, k) { 0 } else { before[row][k] }
    }
  }

  claim has_shares(after, table, block, machines, shunned + [machine])

  mask_has_users(table, block, machine, mask)
}

// Three times the support, for just one half of each quantity.
spec fn half_support(table: Table, half: Int, end: Int, machines: [u32], shunned: [u32]) -> Int {
  range_list(0, end)
    .sum(at => 3 * weight_of(table, at, machines, shunned) * table.half_at(half, at))
}

proof fn one_more_row(
  table: Table,
  half: Int,
  block: Int,
  row: Int,
  machines: [u32],
  shunned: [u32],
  shared: Bytes,
  weights: [u8; lanes],
) {
  require table.is_sound(),
    0 <= half < table.volumes.size,
    0 <= block < table.machine_counts.size,
    block <= max_blocks,
    0 <= row < rows
  require machines.size <= max_short, has_shares(shared, table, block, machines, shunned)
  require every k in 0..lanes {
    weights[k]
      == if shared[row][k] >= (table.machine_counts[block][row][k] + machines.size) % 256 {
        shared[row][k]
      } else {
        0
      }
  }

  spec first = lane_at(block, row, 0)
  claim every weight in weights { weight <= 127 }
  claim half_support(table, half, first + lanes, machines, shunned)
    == half_support(table, half, first, machines, shunned) + weighted(
      weights,
      table.volumes[half][block][0][row],
      table.volumes[half][block][1][row],
      lanes,
    )

  (low, high) = (table.volumes[half][block][0][row], table.volumes[half][block][1][row])
  lanes_have_counts(table, block, row)
  prove every k in 0..lanes {
    weights[k] == 3 * weight_of(table, first + k, machines, shunned)
  }

  prove every k in 0..lanes { table.half_at(half, first + k) == low[k] + 256 * high[k] }
  prove every k in 0..=lanes {
    half_support(table, half, first + k, machines, shunned)
      == half_support(table, half, first, machines, shunned) + weighted(weights, low, high, k)
  }
}

proof fn halves_add_up(table: Table, end: Size, machines: [u32], shunned: [u32]) {
  require table.is_sound()
  claim table.volumes.size > 1 or half_support(table, 1, end, machines, shunned) == 0
  claim half_support(table, 0, end, machines, shunned)
      + 65_536 * half_support(table, 1, end, machines, shunned)
    == 3 * support_from(table, end, machines, shunned)

  prove every at in 0..end {
    weight = weight_of(table, at, machines, shunned)
    3 * weight * table.half_at(0, at) + 65_536 * (3 * weight * table.half_at(1, at))
      == 3 * (weight * quantity_in(table.lots, at))
  }

  prove every at in 0..=end {
    half_support(table, 0, at, machines, shunned)
        + 65_536 * half_support(table, 1, at, machines, shunned)
      == 3 * support_from(table, at, machines, shunned)
  }
}

// The lanes `from..to` of the row that starts at `first` have no bit in `close`.
proof fn far_lots_add_nothing(
  table: Table,
  first: Size,
  close: u64,
  from: Int,
  to: Int,
  end: Int,
  machines: [u32],
  shunned: [u32],
) {
  require 0 <= from <= to <= lanes, every k in from..to { not has_bit(close, k) }
  require every k in 0..lanes {
    has_bit(close, k) or weight_of(table, first + k, machines, shunned) == 0
  }

  claim support_from(table, min(first + to, end), machines, shunned)
    == support_from(table, min(first + from, end), machines, shunned)

  prove every k in from..=to {
    support_from(table, min(first + k, end), machines, shunned)
      == support_from(table, min(first + from, end), machines, shunned)
  }
}
