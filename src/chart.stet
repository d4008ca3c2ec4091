// The block chart: a row for each part and a column for each machine, both in order of their cells.
import unicode
import ./layout { Layout }
import ./shop { Shop }

const legend = "# is work in the part's own cell, and x is work in another"

// Each machine's column is two characters wide, and so is the bar before each cell.
pub fn block_chart(workshop: Shop, cells: Layout) -> Text {
  groups = List.filled_by(cells.cell_count, cell => cells.machines_in(cell))
  width = workshop.parts.map(part => unicode.display_width(workshop.name_of(part))).max() else 0

  var blank_row = "", rule = "-".repeat(width)
  var offsets = List.filled(workshop.machines.size, 0)
  for group in groups {
    blank_row.add(" |")
    rule.add("-+{"--".repeat(group.size)}")
    for machine in group {
      offsets[machine] = blank_row.size + 1
      blank_row.add(" .")
    }
  }

  var families = List.filled(cells.cell_count, List<Row>())
  for part in workshop.parts {
    home = cells.home_of(workshop.routing(part))
    var marks = copy blank_row.bytes
    for step in workshop.routing(part) {
      marks[offsets[step.machine()]] = if cells.cell_of[step.machine()] == home { '#' } else { 'x' }
    }

    families[home].push(Row {
      name: workshop.name_of(part),
      marks: marks.into_text() else panic("it's ASCII"),
    })
  }

  var chart = "Block chart ({legend})\n{heading(workshop, groups, width)}{rule}-+\n"
  for edit family in families {
    if family.is_empty() { continue }
    family.sort_by(row => row.marks[..])  // This puts parts with the same machines together.
    for row in family {
      chart.add("{unicode.pad_end(row.name, width)}{row.marks} |\n")
    }

    chart.add("{rule}-+\n")
  }

  chart
}

type Row { name: Text, marks: Text }

// The machines' names, written downward so that they end on the same line.
fn heading(workshop: Shop, groups: [List<Size>], indent: Int) -> Text {
  names = workshop.machines.map(machine => unicode.graphemes(machine.name).list())
  height = names.map(letters => letters.size).max() else 0

  var lines = ""
  for line in 0..height {
    lines.add(" ".repeat(indent + 1))
    for group in groups {
      lines.add("| ")
      for machine in group {
        letter = names[machine].get(line - height + names[machine].size) else ""
        lines.add(unicode.pad_end(letter, 2))
      }
    }

    lines.add("|\n")
  }

  lines
}
