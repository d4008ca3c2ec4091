// Why the lanes add up to the pieces that visit both machines.
part of machine_likeness

// One half of the quantities of the first `end` lanes, for the parts that use both machines.
spec fn half_under(table: Table, a: Int, b: Int, half: Int, end: Int) -> Int {
  range_list(0, end).sum(at => if table.is_user(at, a) and table.is_user(at, b) {
    table.half_at(half, at)
  } else {
    0
  })
}

proof fn one_more_row(
  table: Table,
  a: u32,
  b: u32,
  half: Int,
  block: Int,
  row: Int,
  weights: [u8; lanes],
) {
  require 0 <= half < table.volumes.size, 0 <= block < table.volumes[half].size, 0 <= row < rows

  spec first = block * block_size + row * lanes

  require every k in 0..lanes {
    weights[k] == Int(table.is_user(first + k, a) and table.is_user(first + k, b))
  }

  claim half_under(table, a, b, half, first + lanes)
    == half_under(table, a, b, half, first) + weighted(
      weights,
      table.volumes[half][block][0][row],
      table.volumes[half][block][1][row],
      lanes,
    )

  (low, high) = (table.volumes[half][block][0][row], table.volumes[half][block][1][row])
  prove every k in 0..lanes { table.half_at(half, first + k) == low[k] + 256 * high[k] }
  prove every k in 0..=lanes {
    half_under(table, a, b, half, first + k)
      == half_under(table, a, b, half, first) + weighted(weights, low, high, k)
  }
}

proof fn halves_add_up(table: Table, a: u32, b: u32) {
  require table.is_sound()

  spec end = table.machine_counts.size * block_size
  claim table.volumes.size > 1 or half_under(table, a, b, 1, end) == 0
  claim half_under(table, a, b, 0, end) + 65_536 * half_under(table, a, b, 1, end)
    == table.lots.sum(lot => {
      used = table.usage.machines_at(lot.part)
      if used.has(a) and used.has(b) { Int(lot.quantity) } else { 0 }
    })

  prove every at in 0..=end {
    half_under(table, a, b, 0, at) + 65_536 * half_under(table, a, b, 1, at)
      == table.lots[..min(at, table.lots.size)].sum(lot => {
        used = table.usage.machines_at(lot.part)
        if used.has(a) and used.has(b) { Int(lot.quantity) } else { 0 }
      })
  }
}
