// The sections of the printed plan, apart from the chart. `numbers` has the number that people know
// each cell by.
import unicode
import ./duplicates { Obstacle }
import ./floor { Floor }
import ./largest { has_no_repeats }
import ./layout { Layout }
import ./outcome { Overload }
import ./plan { ListedMove, Plan }
import ./ruled_out { RuledOut }
import ./shop { Hours, Machine, Shop }
import ./steps { Step }
import ./transfers { Traffic, Transfer, are_busiest, is_true_line, walked_trips }

const brief_transfer_count = 10

// Rounds up, so that an overload never looks like a fit, but not past a capacity that it does fit.
fn load_text(load: Hours, capacity: Hours) -> Text {
  whole = load.to_int(:up)
  if load <= capacity and whole > capacity.to_int(:down) {
    capacity_text(capacity)
  } else {
    whole.with_commas()
  }
}

fn capacity_text(capacity: Hours) -> Text { capacity.text().without_trailing_zeros().with_commas() }

pub fn cell_section(machines: [Machine], cells: Layout, numbers: [Size], homes: [u32]) -> Text {
  var part_counts = List.filled(cells.cell_count, 0)
  for home in homes { part_counts[home] += 1 }

  var rows: List<List<Text>> = [["Cell", "Parts", "Machines"]]
  for cell in 0..cells.cell_count {
    names = cells.machines_in(cell).map(machine => machines[machine].name)
    rows.push(["{numbers[cell]}", part_counts[cell].with_commas(), names.join(", ")])
  }

  machine_count = machines.size.with_noun("machine", "machines")
  part_count = homes.size.with_noun("part", "parts")
  "{machine_count} and {part_count} in {cells.cell_count.with_noun("cell", "cells")}\n"
    + unicode.format_table(rows, [:right, :right])
}

// This is none if every machine has enough hours.
pub fn overload_section(machines: [Machine], overloads: [Overload]) -> Text? {
  if overloads.is_empty() { return none }

  var rows: List<List<Text>> = [["Machine", "Hours", "Capacity"]]
  for Overload { machine, load } in overloads {
    Machine { name, capacity } = machines[machine]
    rows.push([name, load_text(load, capacity), capacity_text(capacity)])
  }

  "Overloaded today\n" + unicode.format_table(rows, [:left, :right, :right])
}

fn trips_text(trips: Int) -> Text {
  "{trips.with_commas()} {if trips == 1 { "trip" } else { "trips" }}"
}

// This is none without today's floor.
pub fn move_section(machines: [Machine], planned: Plan, steps: [Step]) -> Text? {
  change = try planned.changeover
  opening = "Transfers today: {trips_text(change.trips_today)} a year\nMachines to move: "
  if change.moves.is_empty() { return "{opening}none\n" }

  var rows: List<List<Text>> = [["Machine", "From", "To"]]
  for move in change.moves {
    rows.push([machines[move.machine].name, "{move.from}", "{move.to}"])
  }

  effect = if change.trips_saved < 0 { "adding" } else { "saving" }
  amount = trips_text(change.trips_saved.abs())
  "{opening}{change.moves.size.with_commas()}, {effect} {amount} a year\n"
    + unicode.format_table(rows, [:left, :right, :right])
    + second_moves(machines, planned.numbers, change.moves, steps)
}

// A line for each listed machine that a step moves again, to go under the table of moves.
fn second_moves(machines: [Machine], numbers: [Size], listed: [ListedMove], steps: [Step]) -> Text {
  var lines = ""
  for move in listed {
    for rank, step in steps {
      if step is :move(again) and again.machine == move.machine {
        name = machines[move.machine].name
        lines.add("Step {rank + 1} puts {name} in cell {numbers[again.to]}, ")
        lines.add("so don't move it to cell {move.to} if you take that step.\n")
        break
      }
    }
  }

  lines
}

// The lines of the list, and the trips that are left for "all others".
fn transfers_to_show(
  traffic: Traffic,
  cell_of: [Size],
  total: Int,
  is_brief: Bool,
) -> (List<Transfer>, Int) {
  proved require total == walked_trips(traffic.workshop, cell_of)
  claim result.0.sum(line => line.trips) + result.1 == walked_trips(traffic.workshop, cell_of)
  claim every line in result.0 { is_true_line(line, traffic.workshop, cell_of) }
  claim is_brief or result.1 == 0
  claim has_no_repeats(result.0)
  claim every at in 1..result.0.size { result.0[at - 1].trips >= result.0[at].trips }

  // The brief list is the ten busiest, unless it's all of them.
  claim result.1 == 0 or are_busiest(result.0, 10, traffic.workshop, cell_of)

  limit = if is_brief { brief_transfer_count } else { cell_of.size * cell_of.size }
  shown = transfers.remaining(traffic, cell_of, limit)
  (shown, total - shown.sum(transfer => transfer.trips))
}

// `total` comes from a walk through the routings, and the list from `traffic`. `workshop` only
// gives the names.
pub fn transfer_section(
  workshop: Shop,
  cells: Layout,
  numbers: [Size],
  traffic: Traffic,
  total: Int,
  is_brief: Bool,
) -> List<u8> {
  proved require total == walked_trips(traffic.workshop, cells.cell_of)

  var section = concat(["Remaining transfers: {trips_text(total)} a year\n"])
  if total == 0 { return section }

  (shown, others) = transfers_to_show(traffic, cells.cell_of, total, is_brief)

  // There may be a line for each pair of machines, so each machine's cell is formatted just once.
  ends = List.filled_by(cells.cell_of.size, machine => {
    label = "{workshop.machines[machine].name} (cell {numbers[cells.cell_of[machine]]})"
    Text(unicode.format_table([[label]], []).trim_suffix("\n"))
  })

  widths = ends.map(end => unicode.display_width(end))
  var from_width = if others > 0 { "all others".size } else { "From".size }
  for transfer in shown { from_width = max(from_width, widths[transfer.from]) }
  starts =
    List.filled_by(ends.size, at => "  {ends[at]}{" ".repeat(max(from_width - widths[at], 0))}  ")
  trips_width = max(max(shown[0].trips, others).with_commas().size, "Trips".size)

  section.extend("{"Trips".pad_start(trips_width)}  {"From".pad_end(from_width)}  To\n")
  section.reserve(shown.size * (trips_width + 2 * from_width + 5))
  var trips = 0, trips_cell = ""
  for transfer in shown {
    if transfer.trips != trips {
      (trips, trips_cell) = (transfer.trips, transfer.trips.with_commas().pad_start(trips_width))
    }

    section.extend(trips_cell)
    section.extend(starts[transfer.from])
    section.extend(ends[transfer.to])
    section.push('\n')
  }

  if others > 0 {
    section.extend("{others.with_commas().pad_start(trips_width)}  all others\n")
  }

  section
}

// `after` is the floor once all of the steps are followed.
pub fn step_section(after: Floor, numbers: [Size], steps: [Step], is_brief: Bool) -> Text {
  if steps.is_empty() { return "Worthwhile duplicates: none found\n" }

  var section = "Worthwhile duplicates (each assumes the ones before it)\n"
  for rank, step in steps {
    action = match step {
      :buy(added) => {
        name = after.workshop.machines[added.proposal.machine].name
        "Another {name} in cell {numbers[added.proposal.cell]}"
      }
      :move(moved) => {
        name = after.workshop.machines[moved.machine].name
        "Moving {name} from cell {numbers[moved.from]} to cell {numbers[moved.to]}"
      }
    }

    section.add("{rank + 1}. {action} saves {trips_text(step.trips_saved())} a year, ")
    section.add("leaving {step.trips_left().with_commas()}.\n")
    :buy(added) = step else continue

    home = numbers[added.home]
    section.add("   Hours: {load_text(added.copy_load, added.capacity)} on the copy ")
    section.add("and {load_text(added.original_load, added.capacity)} in cell {home}, ")
    section.add("of {capacity_text(added.capacity)} each.\n")
    if is_brief { continue }

    for visit in added.proposal.visits {
      part = after.workshop.parts[visit.part]
      for stored in after.workshop.routing(part)[visit.first..visit.end] {
        number = after.workshop.operation(part, stored).number
        section.add("   Move {after.workshop.name_of(part)}, operation {number}.\n")
      }
    }
  }

  section
}

table reason_for(obstacle: Obstacle) -> Str {
  :too_much_work => "two copies can't do all of its work"
  :not_needed    => "the one that's there has the hours"
  :cell_is_full  => "the cell is full"
  :gave_up       => "the search gave up"
}

// The copies that would save most if nothing were in the way, or none if there are none.
pub fn ruled_out_section(after: Floor, numbers: [Size], copies: [RuledOut]) -> Text? {
  if copies.is_empty() { return none }

  var rows: List<List<Text>> = [["Machine", "For cell", "Saves up to", "But"]]
  for RuledOut { machine, cell, potential, obstacle } in copies {
    name = after.workshop.machines[machine].name
    rows.push([name, "{numbers[cell]}", potential.with_commas(), reason_for(obstacle)])
  }

  "Ruled out\n" + unicode.format_table(rows, [:left, :right, :right])
}
