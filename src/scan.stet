// Vector code that finds the cells of simple CSV rows, and reads a column of them at a time.
part proofs/scan, proofs/split

import masks

// The text that's scanned at once. Wide loads run past it, so a window has a margin too.
pub const window_size = 1 << 14
pub const margin = 128

pub const lanes = 64

// A word for each of `lanes` rows.
pub type Words = [u64; lanes]

pub spec fn has_bit(mask: u64, k: Int) -> Bool { 0 <= k < 64 and ((mask >> k) & 1) == 1 }

// `starts` has the offset of each cell, row by row, and then that of the next row.
pub type Scan {
  separator: u8,
  pub readonly columns: Size,
  starts: List<u16>,
  has_returns: Bool = false,
  pub readonly rows: Size = 0,
}
  claim @separator is not '\n' | '\r' | '"' and @columns > 1
  claim @starts.size == window_size + margin and @starts[0] == 0

pub fn Scan.new(separator: u8, columns: Size) -> Scan {
  require separator is not '\n' | '\r' | '"', columns > 1

  Scan { separator, columns, starts: List.filled(window_size + margin, 0) }
}

// Whether the cell with this number ends at the next separator, or at the next newline if it's the
// last of its row. It has no quote, and a carriage return only just before that newline.
spec fn Scan.has_cell(self, window: [u8], at: Int) -> Bool {
  0 <= at < @starts.size - 1
    and @starts[at] < @starts[at + 1] <= min(window.size, window_size)
    and {
      end = @starts[at + 1] - 1
      window[end] == (if (at + 1) % @columns == 0 { '\n' } else { @separator })
        and every offset in Int(@starts[at])..end {
          byte = window[offset]
          byte != @separator
            and byte != '\n'
            and byte != '"'
            and (byte != '\r' or (@has_returns and window[offset + 1] == '\n'))
        }
    }
}

// Whether `starts` divides the first `rows` lines of the window into their cells.
pub spec fn Scan.has_rows_of(self, window: [u8]) -> Bool {
  every at in 0..@rows * @columns { @has_cell(window, at) }
}

// Finds the whole rows in the first `size` bytes. Returns false if there are none, or if there's a
// quote, a stray carriage return or a row with the wrong number of cells.
pub simd fn Scan.split(edit self, window: [u8], size: Size) -> Bool {
  require window.size == window_size + margin, size <= window_size
  claim @columns == old @columns and @separator == old @separator
  claim if result {
    @has_rows_of(window) and @rows == window[..size].count(byte => byte == '\n')
  }

  edit starts = @starts[..]
  var count: Size = 1, rows: Size = 0, odd: u64 = 0, any_returns: u64 = 0
  for block in 0..size.ceil_div(64) {
    spec done = min(64 * block, size)

    invariant are_starts(starts, count, window, @separator, done)
    invariant rows == newlines_before(window, done)
    invariant odd != 0 or is_simple(window, done, any_returns != 0)

    at = 64 * block
    bytes = window[at..at + 65]
    wanted = if size - at >= 64 { u64.max_value() } else { (u64(1) << (size - at)) - 1 }
    newlines = masks.bitmask_x64(k => bytes[k] == '\n') & wanted
    unusual = masks.bitmask_x64(k => (bytes[k] == '"') | (bytes[k] == '\r')) & wanted

    spec (was_odd, had_returns) = (odd, any_returns)
    if unusual != 0 {
      any_returns |= unusual
      odd |= unusual & ~masks.bitmask_x64(k => (bytes[k] == '\r') & (bytes[k + 1] == '\n'))
    }

    prove if odd == 0 {
      was_odd == 0 and every k in 0..64 {
        if has_bit(unusual, k) {
          any_returns != 0 and window[at + k] == '\r' and window[at + k + 1] == '\n'
        }
      }
    }

    prove had_returns == 0 or any_returns != 0

    ends = newlines | (masks.bitmask_x64(k => bytes[k] == @separator) & wanted)
    prove every k in 0..64 {
      has_bit(ends, k) == (at + k < size and is_end(window, @separator, at + k))
    }

    count += store_offsets(edit starts[count..count + 64], ends, u16(at + 1))
    proof ones_are_newlines(newlines, window, at, min(64, size - at))
    rows += newlines.count_ones()
  }

  if odd != 0 or rows == 0 or rows * @columns >= count { return false }
  (@rows, @has_returns) = (rows, any_returns != 0)
  var endings: u8 = 0
  for row in 1..rows + 1 {
    invariant endings != 0
      or every earlier in 1..row { ends_line(starts, window, earlier * @columns) }

    endings |= window[starts[row * @columns] - 1] ^ '\n'
  }

  proof if endings == 0 { rows_are_whole(self, count, window, size) }
  endings == 0
}

// Stores `base` plus the position of each set bit, and returns how many there are.
inline fn store_offsets(edit offsets: [u16], bits: u64, base: u16) -> Size {
  require offsets.size == 64, base <= window_size
  claim are_offsets(offsets, result, bits, base, 64)

  // Storing a fixed number of offsets, needed or not, saves a branch that can't be predicted.
  found = bits.count_ones()
  var rest = bits
  for k in 0..12 {
    invariant has_stored(offsets, k, bits, base, rest)

    spec before = offsets
    offsets[k] = base + u16(rest.trailing_zeros())
    proof one_more_offset(before, offsets, k, bits, base, rest)
    rest &= rest -% 1
  }

  for k in 12..max(found, 12) {
    invariant has_stored(offsets, k, bits, base, rest)

    spec before = offsets
    offsets[k] = base + u16(rest.trailing_zeros())
    proof one_more_offset(before, offsets, k, bits, base, rest)
    rest &= rest -% 1
  }

  found
}

// Where a row starts, which for the row after the last is where they end.
pub inline fn Scan.start_of(self, row: Size) -> Size { @starts[row * @columns] }

// A cell's text, without the separator or the line ending after it.
pub spec fn Scan.text(self, window: [u8], row: Int, column: Int) -> [u8] {
  at = row * @columns + column
  if not @has_cell(window, at) { return [] }
  (start, end) = (Int(@starts[at]), @starts[at + 1] - 1)
  if start < end and window[end - 1] == '\r' { window[start..end - 1] } else { window[start..end] }
}

pub inline fn Scan.cell(self, window: [u8], row: Size, column: Size) -> [u8] {
  proved require @has_rows_of(window) and row < @rows and column < @columns
  claim result == @text(window, row, column)

  at = row * @columns + column
  cell = window[@starts[at]..@starts[at + 1] - 1]
  if @has_returns { cell.strip_suffix("\r") else cell } else { cell }
}

// A column's cells in some rows: where they start, their sizes, and eight bytes from each start.
pub data Cells {
  starts: [u16; lanes] = [0; lanes],
  sizes: [u16; lanes] = [0; lanes],
  words: Words = [0; lanes],
}

// Whether a lane has the place, the size and the first bytes of this text.
pub spec fn Cells.holds(self, k: Int, window: [u8], text: [u8]) -> Bool {
  0 <= k < lanes
    and @sizes[k] == text.size
    and window.slice(@starts[k], @starts[k] + text.size) == text
    and every at in 0..min(text.size, 8) { byte_of(@words[k], at) == text[at] }
}

// Loads `count` cells. The other lanes keep what they had, and what's worked out for them is
// nonsense.
pub inline fn Scan.load(
  self,
  window: [u8],
  first_row: Size,
  count: Size,
  column: Size,
  edit cells: Cells,
) {
  require window.size == window_size + margin, count <= lanes
  proved require @has_rows_of(window) and first_row + count <= @rows and column < @columns
  claim every k in 0..count { cells.holds(k, window, @text(window, first_row + k, column)) }

  (starts, columns) = (@starts[..], @columns)
  var at = first_row * columns + column
  for k in 0..count {
    invariant at == (first_row + k) * columns + column
    invariant every j in 0..k {
      @is_loaded(cells, j, window, first_row + j, column)
        and cells.sizes[j] == @end_of(first_row + j, column)
    }

    (cells.sizes[k], cells.starts[k]) = (starts[at + 1], starts[at])
    cells.words[k] = window.load_le64(starts[at])
    at += columns
  }

  if @has_returns and column == columns - 1 {
    for k in 0..count {
      cells.sizes[k] -= u16(window[Int(cells.sizes[k]) - 2] == '\r')
    }
  }

  for k in 0..lanes { cells.sizes[k] -%= cells.starts[k] +% 1 }
}

const each_byte: u64 = 0x0101_0101_0101_0101

// A word with ones in its low `count` bytes.
inline fn low_bytes(count: u64) -> u64 {
  if count >= 8 { u64.max_value() } else { (u64(1) << Int((8 *% count) & 63)) -% 1 }
}

pub spec fn byte_of(word: u64, at: Int) -> Int {
  if 0 <= at < 8 { Int((word >> (8 * at)) & 0xff) } else { 0 }
}

// The text of a cell that fits in a word.
pub spec fn text_in(word: u64, size: Int) -> [u8] {
  range_list(0, size).map(at => u8(byte_of(word, at)))
}

inline fn are_digits(values: u64) -> Bool {
  claim result == every at in 0..8 { byte_of(values, at) <= 9 }

  ((values | (values +% each_byte * 0x76)) & (each_byte * 0x80)) == 0
}

// The number with these eight digits, of which the lowest byte has the first.
inline fn number_of(digits: u64) -> u64 {
  claim if every at in 0..8 { byte_of(digits, at) <= 9 } { result == value_of(digits, 0, 8) }

  pairs = (digits *% 10 +% (digits >> 8)) & 0x00ff_00ff_00ff_00ff
  fours = (pairs *% 100 +% (pairs >> 16)) & 0x0000_ffff_0000_ffff

  u64(u32.wrap(fours)) * 10_000 + (fours >> 32)
}

// What a lane gets if its cell isn't such a number.
pub const unread = u64.max_value()

inline fn number_in(word: u64, size: u16) -> u64 {
  claim result == unread
    or (result < 100_000_000 and size <= 8 and text_in(word, size).parse_digits(10) == Int(result))

  spare = 8 -% u64(size)
  digits = (word ^ (each_byte * '0')) <<% Int((8 *% spare) & 63)
  proof if spare < 8 and are_digits(digits) {
    prove every at in 0..8 {
      byte_of(digits, at) == if at < spare { 0 } else { byte_of(word, at - Int(spare)) ^ '0' }
    }

    digits_spell(digits, Int(spare), text_in(word, size))
    zeros_before(digits, Int(spare), 8)
    prove pow10(size) <= 100_000_000
  }

  if (spare < 8) & are_digits(digits) { number_of(digits) } else { unread }
}

// Reads the cells that are just one to eight digits.
pub inline fn Cells.read_numbers(self, edit numbers: Words) {
  claim every k, number in numbers {
    number == unread
      or (number < 100_000_000
        and @sizes[k] <= 8
        and text_in(@words[k], @sizes[k]).parse_digits(10) == Int(number))
  }

  for k in 0..lanes { numbers[k] = number_in(@words[k], @sizes[k]) }
}

// Whether a cell's first `point` bytes are digits, any others are a mark and up to six more, and
// they spell this many millionths.
pub spec fn spells_with_point(cell: [u8], point: Int, mark: u8, millionths: Int) -> Bool {
  0 <= point <= cell.size
    and cell[..point].parse_digits(10) is some(whole)
    and if point == cell.size {
      millionths == whole * 1_000_000
    } else {
      places = cell[point + 1..]
      cell[point] == mark
        and places.size <= 6
        and places.parse_digits(10) is some(fraction)
        and millionths == whole * 1_000_000 + fraction * pow10(6 - places.size)
    }
}

pub spec fn spells_millionths(cell: [u8], mark: u8, millionths: Int) -> Bool {
  spells_with_point(cell, 1, mark, millionths) or spells_with_point(cell, 2, mark, millionths)
}

inline fn millionths_in(word: u64, size: u16, mark: u8) -> u64 {
  claim result == unread
    or (result < 100_000_000
      and size <= 8
      and spells_millionths(text_in(word, size), mark, Int(result)))

  point = u64(mark ^ '0')
  values = (word ^ (each_byte * '0')) & low_bytes(size)
  has_one = (size == 1) | ((((values >> 8) & 0xff) == point) & (size > 2))
  has_two = (size == 2) | ((((values >> 16) & 0xff) == point) & (size > 3))
  digits = if has_one {
    ((values & 0xff) << 8) | (values & ~u64(0xffff))
  } else {
    (values & 0xffff) | ((values >> 24) << 16)
  }

  is_read = (has_one | has_two) & (size <= 8) & are_digits(digits)
  proof if is_read {
    width = if has_one { 1 } else { 2 }
    prove every at in 0..8 {
      byte_of(values, at) == if at < size { byte_of(word, at) ^ '0' } else { 0 }
    } by {
      cases size
    }

    prove every at in 0..8 {
      byte_of(digits, at)
        == if at < 2 { byte_of(values, at - 2 + width) } else { byte_of(values, at - 1 + width) }
    }

    prove size == width or byte_of(word, width) == mark
    digits_spell_millionths(digits, text_in(word, size), width, mark)
  }

  if is_read { number_of(digits) } else { unread }
}

// Reads the cells of up to eight bytes that are below 100, such as 12 or 0.125, in millionths.
pub inline fn Cells.read_millionths(self, mark: u8, edit numbers: Words) {
  claim every k, number in numbers {
    number == unread
      or (number < 100_000_000
        and @sizes[k] <= 8
        and spells_millionths(text_in(@words[k], @sizes[k]), mark, Int(number)))
  }

  for k in 0..lanes { numbers[k] = millionths_in(@words[k], @sizes[k], mark) }
}

// The first `name_size` bytes of each name, padded with a byte that no text has.
pub data Names { heads: Words = [0; lanes], tails: Words = [0; lanes] }

pub const name_size = 16

// Whether these are the two words of a name.
pub spec fn are_words_of(head: u64, tail: u64, name: [u8]) -> Bool {
  every at in 0..8 {
    byte_of(head, at) == (name.get(at) else 0xff)
      and byte_of(tail, at) == (name.get(at + 8) else 0xff)
  }
}

// Short names have the same words only if they're the same.
pub proof fn words_tell_names_apart(head: u64, tail: u64, a: [u8], b: [u8]) {
  require a.size <= name_size, b.size <= name_size, not a.has(0xff), not b.has(0xff)
  require are_words_of(head, tail, a), are_words_of(head, tail, b)
  claim a == b
}

inline fn padded(word: u64, size: u64) -> u64 {
  claim every at in 0..8 {
    byte_of(result, at) == if at < size { byte_of(word, at) } else { 0xff }
  }

  word | ~low_bytes(size)
}

pub inline fn Cells.read_names(self, window: [u8], count: Size, edit names: Names) {
  require window.size == window_size + margin, count <= lanes
  claim every k in 0..count {
    if window.slice(@starts[k], @starts[k] + @sizes[k]) is some(name) and @holds(k, window, name) {
      are_words_of(names.heads[k], names.tails[k], name)
    }
  }

  if masks.bitmask_x64(k => @sizes[k] > 8) != 0 {
    for k in 0..count {
      invariant every j in 0..k { is_word_at(names.tails[j], window, @starts[j] + 8) }

      names.tails[k] = window.load_le64(@starts[k] + 8)
    }
  }

  for k in 0..lanes {
    size = u64(@sizes[k])
    names.heads[k] = padded(@words[k], size)
    names.tails[k] = padded(names.tails[k], max(size, 8) - 8)
  }
}
