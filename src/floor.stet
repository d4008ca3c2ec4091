// A shop in its cells, to which duplicates can be added. The search for duplicates only proposes.
// Every figure that the planner sees is measured here, from the rewritten routings.
import ./layout { Layout }
import ./shop { Hours, Shop, Step, Visit }
import ./transfers { changes_along, total_trips, walked_trips }

// `trips` is the total of a walk through the routings.
pub type Floor { pub readonly workshop: Shop, pub readonly cells: Layout, pub readonly trips: Int }

pub fn Floor.new(take workshop: Shop, take cells: Layout) -> Floor {
  claim result.trips == walked_trips(result.workshop, result.cells.cell_of)

  trips = total_trips(workshop, cells.cell_of)
  Floor { workshop, cells, trips }
}

// To put a copy of `machine` in `cell`, and move these visits to it. They're in order of their
// parts.
pub data Proposal { machine: Size, cell: Size, visits: List<Visit> }

pub type Duplicate {
  pub readonly proposal: Proposal,
  pub readonly trips_saved: Int,
  pub readonly trips_left: Int,
  pub readonly original_load: Hours,
  pub readonly copy_load: Hours,
  pub readonly capacity: Hours,
}
  claim @trips_saved > 0
  claim @original_load <= @capacity and @copy_load <= @capacity

pub type Refusal = no_room | saves_nothing | overloads

spec fn walked_load(workshop: Shop, machine: Int) -> Int {
  workshop.parts.sum(part => workshop.routing(part).sum(step => {
    if step.machine() == machine { workshop.operation(part, step).load.units } else { 0 }
  }))
}

// The copy becomes the last machine. Only the parts that it takes work from are walked again.
pub fn Floor.add_duplicate(edit self, take proposal: Proposal) -> Duplicate {
  claim if succeeds {
    @cells.cell_of == old @cells.cell_of + [old proposal.cell]
      and @cells.limits == old @cells.limits
      and result.trips_left == @trips
      and result.trips_left + result.trips_saved == old @trips
      and result.capacity == old @workshop.machines[proposal.machine].capacity
  }

  tested claim if succeeds {
    @trips == walked_trips(@workshop, @cells.cell_of)
      and result.original_load.units == walked_load(@workshop, result.proposal.machine)
      and result.copy_load.units == walked_load(@workshop, @workshop.machines.size - 1)
  }

  cells = Layout.checked(@cells.cell_of + [proposal.cell], @cells.limits) else fail Refusal.no_room
  (trips_saved, copy_load) = measure(@workshop, cells.cell_of, proposal)
  if trips_saved <= 0 { fail Refusal.saves_nothing }

  original_load = @workshop.loads[proposal.machine] - copy_load
  capacity = @workshop.machines[proposal.machine].capacity
  if original_load > capacity or copy_load > capacity { fail Refusal.overloads }

  @workshop.add_copy(proposal.machine, proposal.visits)
  (@cells, @trips) = (cells, @trips - trips_saved)
  Duplicate { proposal, trips_saved, trips_left: @trips, original_load, copy_load, capacity }
}

// The trips that the last machine of `cell_of` would save by taking these visits, and its hours.
fn measure(workshop: Shop, cell_of: [Size], proposal: Proposal) -> (Int, Hours) {
  if not proposal.visits.is_sorted_by(visit => visit.part) { panic("a part's visits are together") }

  var trips_saved = 0, load = Hours.units(0), routing = List<Step>()
  for visits in proposal.visits.chunks_by(visit => visit.part) {
    part = workshop.parts[visits[0].part]
    routing.clear()
    routing.extend(workshop.routing(part))
    changes_before = changes_along(routing, cell_of)
    for visit in visits {
      for edit step in routing[visit.first..visit.end] {
        if step.machine() != proposal.machine { panic("a copy takes only its original's work") }
        load += workshop.operation(part, step).load
        step = step.on(cell_of.size - 1)
      }
    }

    trips_saved += Int(part.quantity) * (changes_before - changes_along(routing, cell_of))
  }

  (trips_saved, load)
}
