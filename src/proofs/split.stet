// Why the masks of a window's separators and newlines give its cells.
part of scan

// Whether the first `count` offsets are those of the set bits before `end`, in order.
spec fn are_offsets(offsets: [u16], count: Int, bits: u64, base: Int, end: Int) -> Bool {
  0 <= count <= min(offsets.size, end)
    and (every i in 0..count {
      from = if i == 0 { 0 } else { offsets[i - 1] - base + 1 }
      0 <= from <= offsets[i] - base < end
        and has_bit(bits, offsets[i] - base)
        and every k in from..offsets[i] - base { not has_bit(bits, k) }
    })
    and every k in (if count == 0 { 0 } else { offsets[count - 1] - base + 1 })..end {
      not has_bit(bits, k)
    }
}

// What's true once `done` offsets are stored, and `rest` has the other bits.
spec fn has_stored(offsets: [u16], done: Int, bits: u64, base: Int, rest: u64) -> Bool {
  count = min(done, bits.count_ones())
  rest.count_ones() == bits.count_ones() - count
    and are_offsets(offsets, count, bits, base, rest.trailing_zeros())
    and every k in rest.trailing_zeros()..64 { has_bit(rest, k) == has_bit(bits, k) }
}

pub proof fn lowest_bit(rest: u64) {
  claim (rest == 0) == (rest.count_ones() == 0) and (rest == 0) == (rest.trailing_zeros() == 64)
  claim rest == 0 or (rest & (rest -% 1)).count_ones() == rest.count_ones() - 1
  claim rest == 0
    or (has_bit(rest, rest.trailing_zeros())
      and (rest & (rest -% 1)).trailing_zeros() > rest.trailing_zeros())
  claim every k in 0..rest.trailing_zeros() { not has_bit(rest, k) }
  claim every k in 0..64 {
    has_bit(rest & (rest -% 1), k) == (has_bit(rest, k) and k != rest.trailing_zeros())
  }
}

proof fn one_more_offset(before: [u16], after: [u16], done: Int, bits: u64, base: Int, rest: u64) {
  require 0 <= done < before.size,
    after.size == before.size,
    has_stored(before, done, bits, base, rest)
  require after[done] == base + rest.trailing_zeros(), every i in 0..done { after[i] == before[i] }
  claim has_stored(after, done + 1, bits, base, rest & (rest -% 1))

  lowest_bit(rest)
  lowest_bit(rest & (rest -% 1))
  cases rest == 0
}

spec fn is_end(window: [u8], separator: u8, offset: Int) -> Bool {
  window.get(offset) is some(byte) and (byte == separator or byte == '\n')
}

// Whether the first `count` starts are those of the cells, up to the offset `end`.
spec fn are_starts(starts: [u16], count: Int, window: [u8], separator: u8, end: Int) -> Bool {
  1 <= count <= starts.size
    and starts[0] == 0
    and (every i in 1..count {
      starts[i - 1] < starts[i] <= end
        and is_end(window, separator, starts[i] - 1)
        and every offset in Int(starts[i - 1])..starts[i] - 1 {
          not is_end(window, separator, offset)
        }
    })
    and every offset in Int(starts[count - 1])..end { not is_end(window, separator, offset) }
}

spec fn is_simple(window: [u8], end: Int, has_returns: Bool) -> Bool {
  end < window.size and every offset in 0..end {
    window[offset] != '"'
      and (window[offset] != '\r' or (has_returns and window[offset + 1] == '\n'))
  }
}

spec fn newlines_before(window: [u8], end: Int) -> Int {
  if 0 <= end <= window.size { window[..end].count(byte => byte == '\n') } else { 0 }
}

proof fn ones_are_counted(mask: u64) {
  decreases mask.count_ones()
  claim mask.count_ones() == range_list(0, 64).count(k => has_bit(mask, k))

  lowest_bit(mask)
  if mask != 0 {
    rest = mask & (mask -% 1)
    ones_are_counted(rest)
    count_differs_at(
      range_list(0, 64),
      mask.trailing_zeros(),
      k => has_bit(mask, k),
      k => has_bit(rest, k),
    )
  }
}

proof fn ones_are_newlines(mask: u64, window: [u8], at: Int, size: Int) {
  require 0 <= at, 0 <= size <= 64, at + 64 <= window.size
  require every k in 0..64 { has_bit(mask, k) == (k < size and window[at + k] == '\n') }
  claim newlines_before(window, at + size) == newlines_before(window, at) + mask.count_ones()

  ones_are_counted(mask)
  prove every end in 0..=64 {
    range_list(0, end).count(k => has_bit(mask, k))
      == newlines_before(window, at + min(end, size)) - newlines_before(window, at)
  }
}

spec fn ends_line(starts: [u16], window: [u8], at: Int) -> Bool {
  starts.get(at) is some(start) and window.get(start - 1) == '\n'
}

// The cells before `at` have a newline for each whole row, and another if `extra` is among them.
proof fn newlines_up_to(starts: [u16], window: [u8], columns: Int, extra: Int, at: Int) {
  require columns > 0,
    0 <= at < starts.size,
    extra > 0,
    extra % columns != 0,
    ends_line(starts, window, extra)
  require every i in 1..=at { starts[i - 1] < starts[i] <= window.size }
  require every row in 1..=at / columns { ends_line(starts, window, row * columns) }
  decreases at
  claim newlines_before(window, starts[at]) >= at / columns + Int(extra <= at)

  if at > 0 { newlines_up_to(starts, window, columns, extra, at - 1) }
}

// The newlines that end the rows are all that there are, so every other cell ends at a separator.
proof fn rows_are_whole(scan: Scan, count: Int, window: [u8], size: Int) {
  require 0 <= size <= window_size, is_simple(window, size, scan.has_returns)
  require are_starts(scan.starts, count, window, scan.separator, size)
  require scan.rows == newlines_before(window, size), scan.rows * scan.columns < count
  require every row in 1..=scan.rows { ends_line(scan.starts, window, row * scan.columns) }
  claim scan.has_rows_of(window)

  last = scan.rows * scan.columns
  prove last / scan.columns == scan.rows
  prove every at in 1..=last { at % scan.columns != 0 or ends_line(scan.starts, window, at) } by {
    whole_rows_end(scan.starts, window, scan.columns, scan.rows, at)
  }

  prove every at in 1..=last {
    if ends_line(scan.starts, window, at) { at % scan.columns == 0 }
  } by {
    if at % scan.columns != 0 { newlines_up_to(scan.starts, window, scan.columns, at, last) }
  }
}

proof fn whole_rows_end(starts: [u16], window: [u8], columns: Int, rows: Int, at: Int) {
  require columns > 0,
    1 <= at <= rows * columns,
    every row in 1..=rows { ends_line(starts, window, row * columns) }
  claim at % columns != 0 or ends_line(starts, window, at)

  if at % columns == 0 {
    row = at / columns
    prove ends_line(starts, window, row * columns)
  }
}

spec fn is_word_at(word: u64, window: [u8], start: Int) -> Bool {
  0 <= start <= window.size - 8 and every at in 0..8 { byte_of(word, at) == window[start + at] }
}

spec fn Scan.end_of(self, row: Int, column: Int) -> Int {
  Int(@starts.get(row * @columns + column + 1) else 0)
}

spec fn Scan.is_loaded(self, cells: Cells, k: Int, window: [u8], row: Int, column: Int) -> Bool {
  0 <= k < lanes
    and @starts.get(row * @columns + column) == cells.starts[k]
    and is_word_at(cells.words[k], window, cells.starts[k])
}
