// Why the numbers in the lanes are those of the rows' cells.
part of batch

proof fn word_has_text(cells: Cells, k: Int, window: [u8], text: [u8]) {
  require cells.holds(k, window, text)
  claim cells.sizes[k] > 8 or text_in(cells.words[k], cells.sizes[k]) == text
}

proof fn millionths_are_units(cell: [u8], mark: u8, millionths: Int) {
  require mark is '.' | ','
  claim if spells_millionths(cell, mark, millionths) {
    spelled_units(cell, mark) == 1000 * millionths
  }

  if spells_millionths(cell, mark, millionths) {
    point = if spells_with_point(cell, 1, mark, millionths) { 1 } else { 2 }
    if point < cell.size {
      count = cell.size - point - 1
      prove pow10(9 - count) == 1000 * pow10(6 - count)
    }
  }
}
