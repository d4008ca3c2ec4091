// Why arithmetic on a word of digits gives the number that they spell.
part of scan

// The number whose digits are the bytes `from..to` of a word.
spec fn value_of(digits: u64, from: Int, to: Int) -> Int {
  decreases to - from

  if to <= from {
    0
  } else {
    10 * value_of(digits, from, to - 1) + byte_of(digits, to - 1)
  }
}

proof fn digits_spell(digits: u64, from: Int, text: [u8]) {
  require 0 <= from, from + text.size <= 8
  require every at, byte in text {
    byte_of(digits, from + at) == byte ^ '0' and byte_of(digits, from + at) <= 9
  }

  decreases text.size
  claim value_of_digits(text, 10) == value_of(digits, from, from + text.size)
  claim value_of_digits(text, 10) < pow10(text.size)
  claim text.size == 0 or text.parse_digits(10) == value_of_digits(text, 10)

  prove every byte in text { '0' <= byte <= '9' and byte ^ '0' == byte - '0' }

  if text.size > 0 { digits_spell(digits, from, text[..text.size - 1]) }
}

proof fn zeros_before(digits: u64, from: Int, to: Int) {
  require 0 <= from <= to, every at in 0..from { byte_of(digits, at) == 0 }
  claim value_of(digits, 0, to) == value_of(digits, from, to)

  prove every end in 0..=from { value_of(digits, 0, end) == 0 }
}

// The first two bytes have the whole hours, and the other six have the places, and then zeros.
proof fn digits_spell_millionths(digits: u64, cell: [u8], width: Int, mark: u8) {
  require 1 <= width <= 2,
    cell.size <= 8,
    cell.size == width or (cell.size > width + 1 and cell[width] == mark)
  require every at in 0..8 { byte_of(digits, at) <= 9 }
  require every at in 0..8 {
    from = if at < 2 { at - 2 + width } else { at - 1 + width }
    byte_of(digits, at) == if 0 <= from < cell.size { cell[from] ^ '0' } else { 0 }
  }

  claim spells_with_point(cell, width, mark, value_of(digits, 0, 8))
  claim value_of(digits, 0, 8) < 100_000_000

  count = max(cell.size - width - 1, 0)
  digits_spell(digits, 2 - width, cell[..width])
  if count > 0 { digits_spell(digits, 2, cell[width + 1..]) }
  prove every at in 2 + count..8 { byte_of(digits, at) == 0 }
  prove value_of(digits, 0, 8)
      == value_of(digits, 0, 2) * 1_000_000 + value_of(digits, 2, 2 + count) * pow10(6 - count) by {
    unfold value_of(digits, 2, 2 + count) 7
  }
}
