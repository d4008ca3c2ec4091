import ./samples { layout_of, part_through, parts_of, random_shop, shop_of }
import ./shop { Part }

fn block_chart(workshop: Shop, cells: Layout) -> Text {
  var chart = List<u8>(), rest = List<u8>()
  print_chart(workshop, cells, cells.homes(workshop), [], edit rest, piece => chart.extend(piece))
  (chart + rest).into_text_lossy()
}

test "parts and machines are drawn in blocks, and a cell may have no family" {
  parts = [part_through(1, [1]), part_through(1, [2]), part_through(1, [0, 1, 2])]
  expect block_chart(shop_of(4, 0, parts), layout_of([0, 1, 0, 2], 2)) == """
    Block chart (# is work in the part's own cell, and x is work in another)
       | M M | M | M |
       | 0 2 | 1 | 3 |
    ---+-----+---+---+
    P2 | # # | x | . |
    P1 | . # | . | . |
    ---+-----+---+---+
    P0 | . . | # | . |
    ---+-----+---+---+

    """
}

test "wide letters and accents keep the columns straight" {
  var machines = copy shop_of(2, 0, []).machines
  (machines[0].name, machines[1].name) = ("旋盤", "Fra\u{308}se")
  workshop =
    Shop.of(machines, [Part { ..part_through(1, [0]), name: "部品" }, part_through(1, [1])])
  for line in block_chart(workshop, layout_of([0, 1], 1)).lines()[1..] {
    expect unicode.display_width(line) == 14
  }
}

// Each machine's column is two characters wide, and so is the bar before each cell.
fn plain_chart(workshop: Shop, cells: Layout) -> Text {
  groups = List.filled_by(cells.cell_count, cell => cells.machines_in(cell))
  width = workshop.parts.map(part => unicode.display_width(workshop.name_of(part))).max() else 0

  var blank_row = "", rule = "-".repeat(width)
  var offsets = List.filled(workshop.machines.size, 0)
  for group in groups {
    blank_row.add(" |")
    rule.add("-+{"--".repeat(group.size)}")
    for machine in group {
      offsets[machine] = blank_row.size + 1
      blank_row.add(" .")
    }
  }

  var families = List.filled(cells.cell_count, List<PlainRow>())
  for part in workshop.parts {
    home = cells.home_of(workshop.routing(part))
    var marks = copy blank_row.bytes
    for stored in workshop.routing(part) {
      marks[offsets[stored.machine()]] = if cells.cell_of[stored.machine()] == home {
        '#'
      } else {
        'x'
      }
    }

    families[home].push(PlainRow {
      name: workshop.name_of(part),
      marks: marks.into_text() else panic("it's ASCII"),
    })
  }

  var chart = "Block chart ({legend})\n{heading(workshop, groups, width)}{rule}-+\n"
  for edit family in families {
    if family.is_empty() { continue }
    family.sort_by(row => row.marks[..])  // This puts parts with the same machines together.
    for row in family {
      chart.add("{unicode.pad_end(row.name, width)}{row.marks} |\n")
    }

    chart.add("{rule}-+\n")
  }

  chart
}

type PlainRow { name: Text, marks: Text }

test "it's the chart that sorting the rows as text gives" (seed: u32, machines: u8, parts: u8) {
  count = 1 + Int(machines) % each(6, 140)
  workshop = random_shop(seed, count, 1 + parts % 40, 1)
  cells = layout_of(List.filled_by(count, machine => Size(machine % (1 + seed % 5))), count)
  expect block_chart(workshop, cells) == plain_chart(workshop, cells)
}

test "a family may fill several pages, with names of any size" {
  drawn = random_shop(1, 300, 1000, 1)
  prefix = each("", "é")
  parts =
    parts_of(drawn).map(part => Part { ..part, name: prefix.repeat(part.routing.size) + part.name })
  (workshop, cells) = (
    Shop.of(drawn.machines, parts),
    layout_of(List.filled_by(300, machine => Size(machine / 290)), 300),
  )
  expect block_chart(workshop, cells) == plain_chart(workshop, cells)
}
