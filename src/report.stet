// The sections of the printed plan, apart from the chart. People count cells from 1.
import unicode
import ./duplicates { Obstacle }
import ./floor { Duplicate, Floor }
import ./layout { Layout }
import ./shop { Hours, Shop }
import ./transfers

const brief_transfer_count = 10
const ruled_out_count = 3

// Rounds up, so that an overload never looks like a fit.
fn load_text(load: Hours) -> Text { load.to_int(:up).with_commas() }

fn capacity_text(capacity: Hours) -> Text { capacity.text().without_trailing_zeros().with_commas() }

pub fn cell_section(workshop: Shop, cells: Layout) -> Text {
  homes = workshop.parts.map(part => cells.home_of(workshop.routing(part)))
  var rows: List<List<Text>> = [["Cell", "Parts", "Machines"]]
  for cell in 0..cells.cell_count {
    names = cells.machines_in(cell).map(machine => workshop.machines[machine].name)
    rows.push(["{cell + 1}", homes.count(home => home == cell).with_commas(), names.join(", ")])
  }

  machines = workshop.machines.size.with_noun("machine", "machines")
  parts = workshop.parts.size.with_noun("part", "parts")
  "{machines} and {parts} in {cells.cell_count.with_noun("cell", "cells")}\n"
    + unicode.format_table(rows, [:right, :right])
}

// This is none if every machine has enough hours.
pub fn overload_section(workshop: Shop) -> Text? {
  var rows: List<List<Text>> = [["Machine", "Hours", "Capacity"]]
  for position, load in workshop.loads {
    machine = workshop.machines[position]
    if load > machine.capacity {
      rows.push([machine.name, load_text(load), capacity_text(machine.capacity)])
    }
  }

  if rows.size == 1 { return none }
  "Overloaded today\n" + unicode.format_table(rows, [:left, :right, :right])
}

fn trips_text(trips: Int) -> Text {
  "{trips.with_commas()} {if trips == 1 { "trip" } else { "trips" }}"
}

pub fn transfer_section(workshop: Shop, cells: Layout, is_brief: Bool) -> Text {
  total = transfers.total_trips(workshop, cells.cell_of)
  title = "Remaining transfers: {trips_text(total)} a year\n"
  if total == 0 { return title }

  listed = transfers.remaining(workshop, cells.cell_of)
  shown = listed.first_items(if is_brief { brief_transfer_count } else { listed.size })
  var rows: List<List<Text>> = [["Trips", "From", "To"]]
  for transfer in shown {
    ends = [transfer.from, transfer.to].map(machine => {
      "{workshop.machines[machine].name} (cell {cells.cell_of[machine] + 1})"
    })

    rows.push([transfer.trips.with_commas(), ends[0], ends[1]])
  }

  others = listed[shown.size..]
  if not others.is_empty() {
    rows.push([others.sum(transfer => transfer.trips).with_commas(), "all others"])
  }

  title + unicode.format_table(rows, [:right])
}

// `after` is the floor with all of the duplicates on it.
pub fn duplicate_section(after: Floor, suggestions: [Duplicate], is_brief: Bool) -> Text {
  if suggestions.is_empty() { return "Worthwhile duplicates: none found\n" }

  var section = "Worthwhile duplicates (each assumes the ones before it)\n"
  for rank, added in suggestions {
    proposal = added.proposal
    name = after.workshop.machines[proposal.machine].name
    home = after.cells.cell_of[proposal.machine]
    section.add("{rank + 1}. Another {name} in cell {proposal.cell + 1} ")
    section.add("saves {trips_text(added.trips_saved)} a year, ")
    section.add("leaving {added.trips_left.with_commas()}.\n")
    section.add("   Hours: {load_text(added.copy_load)} on the copy ")
    section.add("and {load_text(added.original_load)} in cell {home + 1}, ")
    section.add("of {capacity_text(added.capacity)} each.\n")
    if is_brief { continue }

    for visit in proposal.visits {
      part = after.workshop.parts[visit.part]
      for step in after.workshop.routing(part)[visit.first..visit.end] {
        number = after.workshop.operation(part, step).number
        section.add("   Move {after.workshop.name_of(part)}, operation {number}.\n")
      }
    }
  }

  section
}

table reason_for(obstacle: Obstacle) -> Str {
  :too_much_work => "two copies can't do all of its work"
  :cell_is_full  => "the cell is full"
}

// The copies that would save most if a limit weren't in the way, or none if there are none.
pub fn ruled_out_section(after: Floor) -> Text? {
  var rows: List<List<Text>> = [["Machine", "For cell", "Saves up to", "But"]]
  for opening in duplicates.openings(after) {
    obstacle = opening.obstacle else continue
    name = after.workshop.machines[opening.machine].name
    rows.push([name, "{opening.cell + 1}", opening.potential.with_commas(), reason_for(obstacle)])
    if rows.size > ruled_out_count { break }
  }

  if rows.size == 1 { return none }
  "Ruled out\n" + unicode.format_table(rows, [:left, :right, :right])
}
