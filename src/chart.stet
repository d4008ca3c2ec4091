// The block chart: a row for each part and a column for each machine, both in order of their cells.
import parallel
import unicode
import ./layout { Layout }
import ./shop { Shop, lookahead }

const legend = "# is work in the part's own cell, and x is work in another"

// Each machine's column is two characters wide, and so is the bar before each cell. `offsets` has
// where each column's mark goes in `blank_row`.
type Grid {
  name_width: Int,
  blank_row: Text = "",
  rule: Text,
  column_of: List<Size> = [],
  offsets: List<Size> = [],
  cell_at: List<Size> = [],
}

fn Grid.new(workshop: Shop, groups: [List<Size>], machine_count: Size) -> Grid {
  name_width = widest_name(workshop)
  var grid = Grid {
    name_width,
    rule: "-".repeat(name_width),
    column_of: List.filled(machine_count, 0),
  }

  for cell, group in groups {
    grid.blank_row.add(" |")
    grid.rule.add("-+{"--".repeat(group.size)}")
    for machine in group {
      grid.column_of[machine] = grid.offsets.size
      grid.offsets.push(grid.blank_row.size + 1)
      grid.cell_at.push(cell)
      grid.blank_row.add(" .")
    }
  }

  grid.blank_row.add(" |\n")
  grid.rule.add("-+\n")
  grid
}

fn width_of(name: [u8]) -> Int {
  if name.is_ascii() {
    name.size
  } else {
    unicode.display_width(name.utf8() else panic("names are text"))
  }
}

fn widest_name(workshop: Shop) -> Int {
  parallel.reduce(
    workshop.parts,
    0,
    (widest, part) => max(widest, width_of(workshop.name_bytes(part))),
    (a, b) => max(a, b),
  )
}

// The chart is far larger than the shop, so it's printed a piece at a time, while other threads
// sort the next families. It's added to `unprinted`, which keeps the last of it. `homes` has each
// part's cell.
//
// The chart shows the shop before the steps, but it's printed after them, when some operations have
// gone to copies. Those are the machines past the ones in `cells`, and `originals` has the machine
// whose column each one's work belongs in.
pub fn print_chart<E>(
  workshop: Shop,
  cells: Layout,
  homes: [u32],
  originals: [Size],
  edit unprinted: List<u8>,
  print: nonblocking fn([u8]) fails E,
) {
  groups = List.filled_by(cells.cell_count, cell => cells.machines_in(cell))
  var grid = Grid(workshop, groups, cells.cell_of.size)
  for original in originals { grid.column_of.push(grid.column_of[original]) }
  unprinted.extend(
    "Block chart ({legend})\n{heading(workshop, groups, grid.name_width)}{grid.rule}"
  )

  var members = List.filled(cells.cell_count, List<u32>())
  for part, home in homes { members[home].push(u32(part)) }

  var spans = List<(Size, Size)>(), first: Size = 0, rows = 0
  for cell, parts in members {
    rows += parts.size
    if rows < rows_per_span and cell + 1 < members.size { continue }
    spans.push((first, cell + 1))
    (first, rows) = (cell + 1, 0)
  }

  var sorted = List.filled(2, List<Family>())
  _ = sorted.pipeline(
    spans.size,
    (at, edit families) => {
      (from, to) = spans[at]
      families =
        parallel.filled_by(to - from, k => Family(workshop, grid, from + k, members[from + k]))
      true
    },
    (_, edit families) => for family in families { family.print(grid, edit unprinted, print) },
  )
}

// Families are sorted together until they have about this many rows.
const rows_per_span = 6000

// The rows of one cell's parts, in order. Each has a padded name and some marks, which end where
// `ends` says. A mark is 256 times its offset, plus its character.
type Family { names: List<u8> = [], marks: List<u32> = [], ends: List<(Size, Size)> = [] }

// A part, and the ranges of its name and its key in two lists.
type Row { name: (Size, Size), key: (Size, Size) }

// Sorting rows as text puts parts with the same machines together. A short key sorts in the same
// way: # comes before a dot and x after, so it has `column` for each #, twice the number of columns
// less `column` for each x, and last the number of columns.
fn Family.new(workshop: Shop, grid: Grid, home: Size, parts: [u32]) -> Family {
  columns = grid.offsets.size
  var rows = List<Row>(), names = List<u8>(), keys = List<u8>()
  var is_marked = List.filled(columns.ceil_div(64), u64(0))
  for at, position in parts {
    if parts.get(at + lookahead) is some(later) { workshop.parts.prefetch(later) }
    if parts.get(at + lookahead / 2) is some(later) {
      workshop.prefetch(later)
      workshop.names.prefetch(workshop.parts[later].name_at)
    }

    part = workshop.parts[position]
    for stored in workshop.routing(part) {
      column = grid.column_of[stored.machine()]
      is_marked[column / 64] |= u64(1) << (column % 64)
    }

    (name_at, key_at) = (names.size, keys.size)
    for index, edit word in is_marked {
      while word != 0 {
        column = 64 * index + word.trailing_zeros()
        keys.put_be32(u32(if grid.cell_at[column] == home { column } else { 2 * columns - column }))
        word &= word -% 1
      }
    }

    keys.put_be32(u32(columns))
    name = workshop.name_bytes(part)
    names.extend(name)
    names.grow_by(grid.name_width - width_of(name), ' ')
    rows.push(Row { name: (name_at, names.size), key: (key_at, keys.size) })
  }

  rows.sort_by(row => keys[row.key.0..row.key.1])
  var family = Family {}
  for row in rows {
    family.names.extend(names[row.name.0..row.name.1])
    for at in row.key.0..row.key.1 - 4 by 4 {
      code = Int(keys.load_be32(at))
      (column, mark) = if code < columns { (code, u8('#')) } else { (2 * columns - code, u8('x')) }
      family.marks.push(u32(256 * grid.offsets[column] + mark))
    }

    family.ends.push((family.names.size, family.marks.size))
  }

  family
}

// A page stays in the cache between being filled and being printed, and the system stores whole
// pages a little faster.
const page_size = 256 * 1024

fn Family.print<E>(self, grid: Grid, edit page: List<u8>, print: nonblocking fn([u8]) fails E) {
  if @ends.is_empty() { return }
  var name_at: Size = 0, marks_at: Size = 0
  for (name_end, marks_end) in @ends {
    page.extend(@names[name_at..name_end])
    row = page.size
    page.extend(grid.blank_row)
    for mark in @marks[marks_at..marks_end] { page[row + mark / 256] = u8.wrap(mark) }
    (name_at, marks_at) = (name_end, marks_end)
    if page.size >= page_size {
      whole = page.size - page.size % page_size
      print(page[..whole])
      page.remove_range(0, whole)
    }
  }

  page.extend(grid.rule)
}

// The machines' names, written downward so that they end on the same line.
fn heading(workshop: Shop, groups: [List<Size>], indent: Int) -> Text {
  names = workshop.machines.map(machine => unicode.graphemes(machine.name).list())
  height = names.map(letters => letters.size).max() else 0

  var lines = ""
  for line in 0..height {
    lines.add(" ".repeat(indent + 1))
    for group in groups {
      lines.add("| ")
      for machine in group {
        letter = names[machine].get(line - height + names[machine].size) else ""
        lines.add(unicode.pad_end(letter, 2))
      }
    }

    lines.add("|\n")
  }

  lines
}
