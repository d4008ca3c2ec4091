import ./layout { Limits }
import ./leeway { Leeway }
import ./outcome { overloads_in }
import ./plain_moves { places_at }
import ./samples { all_fixed, layout_of, part_through, random_shop, shop_of, with_machines }
import ./steps { suggest }
import ./today { Today }

fn transfers_in(workshop: Shop, cells: Layout, is_brief: Bool) -> Text {
  total = transfers.total_trips(workshop, cells.cell_of)
  transfer_section(workshop, cells, cells.numbers_from_one(), Traffic(workshop), total, is_brief)
    .into_text_lossy()
}

test "a brief list of transfers still adds up" {
  workshop = shop_of(13, 0, [part_through(1000, List.filled_by(13, machine => Size(machine)))])
  cells = layout_of(List.filled_by(13, machine => Size(machine)), 1)
  expect transfers_in(workshop, cells, false).lines().size == 2 + 12

  brief = transfers_in(workshop, cells, true)
  expect brief.starts_with("Remaining transfers: 12,000 trips a year\n")
  expect brief.count("\n1,000  M") == 10
  expect brief.ends_with("\n2,000  all others\n")
}

fn overloads_shown(workshop: Shop) -> Text? {
  overload_section(workshop.machines, overloads_in(workshop))
}

test "a full machine isn't overloaded, and the smallest overload shows" {
  var part = part_through(2000, [0])
  expect overloads_shown(shop_of(1, 2000, [part])) is none
  part.routing[0].load += 0.000000001
  expect overloads_shown(shop_of(1, 2000, [part])) == """
    Overloaded today
    Machine  Hours  Capacity
    M0       2,001     2,000

    """
}

test "a duplicate is shown with its saving, its hours and the work to move" {
  parts = [part_through(30, [0, 1]), part_through(20, [2, 1, 1, 3]), part_through(3, [0, 3])]
  var after = Floor(shop_of(4, 45, parts), layout_of([0, 0, 1, 1], 3))
  steps = suggest(edit after, 1, all_fixed(after.cells)).steps
  brief = """
    Worthwhile duplicates (each assumes the ones before it)
    1. Another M1 in cell 2 saves 40 trips a year, leaving 3.
       Hours: 40 on the copy and 30 in cell 1, of 45 each.

    """
  expect step_section(after, [1, 2], steps, true) == brief
  expect step_section(after, [1, 2], steps, false)
    == "{brief}   Move P1, operation 20.\n   Move P1, operation 30.\n"
}

test "every section calls a cell by its number" {
  workshop = shop_of(3, 45, [part_through(30, [0, 1]), part_through(20, [2, 1])])
  cells = layout_of([0, 1, 1], 2)
  numbers: List<Size> = [40, 7000]
  expect cell_section(workshop.machines, cells, numbers, [0, 1])
    .ends_with("  40      1  M0\n7000      1  M1, M2\n")
  expect transfer_section(workshop, cells, numbers, Traffic(workshop), 30, false)
    .ends_with("30  M0 (cell 40)  M1 (cell 7000)\n")

  var after = Floor(workshop, cells)
  listed = RuledOut { machine: 0, cell: 1, potential: 30, obstacle: :cell_is_full }
  expect ruled_out_section(after, numbers, [listed])?.contains("M0           7000  ") == true
  steps = suggest(edit after, 1, all_fixed(after.cells)).steps
  suggested = step_section(after, numbers, steps, true)
  expect suggested.contains("Another M1 in cell 40 ") and suggested.contains("20 in cell 7000,")
}

// Today M0 and M1 share a cell. One piece a year goes between them, and a thousand from M1 to M2.
fn moves_shown(arranged: [Size]) -> Text {
  workshop = shop_of(4, 0, [part_through(1, [0, 1]), part_through(1000, [1, 2])])
  today = Today(places_at([9, 9, 1000, 1001]))
  planned = Plan.checked(today, arranged, Traffic(workshop), Limits { least: 1, most: 3 }, 4)
  move_section(workshop.machines, planned else panic("it's allowed"), [])
    else panic("it's from today's floor")
}

test "the moves are listed with what they save or add" {
  expect moves_shown([0, 0, 1, 2])
    == "Transfers today: 1,000 trips a year\nMachines to move: none\n"
  expect moves_shown([0, 0, 0, 3]) == """
    Transfers today: 1,000 trips a year
    Machines to move: 2, saving 1,000 trips a year
    Machine  From    To
    M2       1000     9
    M3       1001  1002

    """
  expect moves_shown([2, 0, 1, 2]).contains("Machines to move: 1, adding 1 trip a year\n")
  expect moves_shown([0, 0, 1, 1]).contains("Machines to move: 1, saving 0 trips a year\n")
}

test "second moves follow the table's order, and name the first step that moves each machine" {
  parts = [part_through(9, [0, 1]), part_through(5, [2, 3]), part_through(20, [0, 4])]
  var after = Floor(shop_of(5, 99, parts), layout_of([0, 1, 2, 3, 4], 3))
  steps: List<Step> = [
    :move(after.move_machine(2, 3, Leeway.unlimited())),
    :move(after.move_machine(0, 1, Leeway.unlimited())),
    :move(after.move_machine(0, 4, Leeway.unlimited())),
    :move(after.move_machine(1, 4, Leeway.unlimited())),
  ]
  listed: List<ListedMove> = [
    ListedMove { machine: 0, from: 20, to: 10 },
    ListedMove { machine: 2, from: 10, to: 30 },
    ListedMove { machine: 3, from: 10, to: 40 },
  ]
  expect second_moves(after.workshop.machines, [10, 20, 30, 40, 50], listed, steps) == """
    Step 2 puts M0 in cell 20, so don't move it to cell 10 if you take that step.
    Step 1 puts M2 in cell 40, so don't move it to cell 30 if you take that step.

    """
}

// The hours of a copy that takes all of its original's work.
fn hours_line(load: Hours, capacity: Hours) -> Text {
  var part = part_through(1, [2, 1, 3])
  for edit operation in part.routing { operation.load = load }
  workshop = Shop.of(List.filled_by(4, at => Machine { name: "M{at}", capacity }), [part])
  var after = Floor(workshop, layout_of([0, 0, 1, 1], 3))
  steps = suggest(edit after, 1, all_fixed(after.cells)).steps
  step_section(after, [1, 2], steps, true).lines()[2].trim()
}

test "a copy that just fits isn't shown with more hours than it has" {
  expect hours_line(1837.2, 1837.5)
    == "Hours: 1,837.5 on the copy and 0 in cell 1, of 1,837.5 each."
}

fn hours_printed(word: Str) -> F64 { word.replace(",", "").to_float() else panic("it's a number") }

test "printed hours are under an hour high, and fit just when the real ones do" (
  tenths: u16,
  gap: u8,
) {
  (work, limit) = (Int(tenths), max(Int(tenths) + gap % 25 - 12, 0))
  (load, capacity) = (Hours.units(work * 100_000_000), Hours.units(limit * 100_000_000))
  var part = part_through(1, [0])
  part.routing[0].load = load
  overloads = overloads_shown(Shop.of([Machine { name: "M", capacity }], [part]))
  line = if overloads is some(section) { section.lines()[2] } else { hours_line(load, capacity) }

  shown = hours_printed(line.words().list()[1])
  expect F64(work) / 10.0 <= shown < F64(work + 10) / 10.0
  expect (shown <= F64(limit) / 10.0) == (work <= limit)
}

fn plain_transfer_section(workshop: Shop, cells: Layout, is_brief: Bool) -> Text {
  total = transfers.total_trips(workshop, cells.cell_of)
  title = "Remaining transfers: {trips_text(total)} a year\n"
  if total == 0 { return title }

  listed = transfers.remaining(Traffic(workshop), cells.cell_of, 1 << 20)
  shown = listed.first_items(if is_brief { brief_transfer_count } else { listed.size })
  var rows: List<List<Text>> = [["Trips", "From", "To"]]
  for transfer in shown {
    ends = [transfer.from, transfer.to].map(machine => {
      "{workshop.machines[machine].name} (cell {cells.cell_of[machine] + 1})"
    })

    rows.push([transfer.trips.with_commas(), ends[0], ends[1]])
  }

  others = listed[shown.size..]
  if not others.is_empty() {
    rows.push([others.sum(transfer => transfer.trips).with_commas(), "all others"])
  }

  title + unicode.format_table(rows, [:right])
}

test "the transfers are laid out as a plain table would be" (
  seed: u32,
  quantity: u32,
  is_brief: Bool,
) {
  drawn = random_shop(seed, 6, 1 + seed % 12, quantity)
  names: List<Text> = ["a", "旋盤", "Fra\u{308}se", "Saw\u{200e}1", "\u{301}x", "A long name", "👍🏽"]
  var machines = copy drawn.machines
  for at, edit machine in machines { machine.name = names[(at + Int(seed)) % names.size] }
  workshop = with_machines(drawn, machines)
  cells = layout_of([0, 1, 1, 2, 3, 4], 2)
  expect transfers_in(workshop, cells, is_brief)
    == plain_transfer_section(workshop, cells, is_brief)
}

test "a purchase names the cell that its original is in then, even if it moves later" {
  // M1 is overloaded until its copy takes the first part.
  parts = [part_through(30, [0, 1, 0]), part_through(20, [2, 1, 2])]
  var after = Floor(shop_of(3, 45, parts), layout_of([0, 1, 2], 2))
  steps = suggest(edit after, 5, Leeway.unlimited()).steps
  expect step_section(after, [7, 8, 9], steps, false) == """
    Worthwhile duplicates (each assumes the ones before it)
    1. Another M1 in cell 7 saves 60 trips a year, leaving 40.
       Hours: 30 on the copy and 20 in cell 8, of 45 each.
       Move P0, operation 20.
    2. Moving M1 from cell 8 to cell 9 saves 40 trips a year, leaving 0.

    """
}
