// A shop in its cells, to which duplicates can be added. The search for duplicates only proposes.
// Every figure that the planner sees is measured here, from the rewritten routings.
import ./layout { Layout }
import ./shop { Hours, Shop }
import ./transfers { total_trips, walked_trips }

pub data Floor { workshop: Shop, cells: Layout }

// The operations `first..end` of a part's routing, which are all on one machine.
pub data Visit { part: Size, first: Size, end: Size }

// To put a copy of `machine` in `cell`, and move these visits to it.
pub data Proposal { machine: Size, cell: Size, visits: List<Visit> }

pub type Duplicate {
  pub readonly proposal: Proposal,
  pub readonly trips_saved: Int,
  pub readonly trips_left: Int,
  pub readonly original_load: Hours,
  pub readonly copy_load: Hours,
  pub readonly capacity: Hours,
}
  claim @trips_saved > 0
  claim @original_load <= @capacity and @copy_load <= @capacity

pub type Refusal = no_room | saves_nothing | overloads

// The copy becomes the last machine of the new floor.
pub fn Floor.with_duplicate(self, proposal: Proposal) -> (Floor, Duplicate) {
  tested claim if succeeds {
    (after, added) = result
    after.cells.cell_of == @cells.cell_of + [proposal.cell]
      and after.cells.limits == @cells.limits
      and added.trips_left == walked_trips(after.workshop, after.cells.cell_of)
      and added.trips_left + added.trips_saved == walked_trips(@workshop, @cells.cell_of)
  }

  tested claim if succeeds {
    (after, added) = result
    added.original_load == after.workshop.loads[proposal.machine]
      and added.copy_load == after.workshop.loads[@workshop.machines.size]
      and added.capacity == @workshop.machines[proposal.machine].capacity
  }

  cells = Layout.checked(@cells.cell_of + [proposal.cell], @cells.limits) else fail Refusal.no_room
  workshop = rerouted(@workshop, proposal)

  trips_left = total_trips(workshop, cells.cell_of)
  trips_saved = total_trips(@workshop, @cells.cell_of) - trips_left
  if trips_saved <= 0 { fail Refusal.saves_nothing }

  loads = workshop.loads
  (original_load, copy_load) = (loads[proposal.machine], loads[@workshop.machines.size])
  capacity = @workshop.machines[proposal.machine].capacity
  if original_load > capacity or copy_load > capacity { fail Refusal.overloads }

  duplicate = Duplicate { proposal, trips_saved, trips_left, original_load, copy_load, capacity }
  (Floor { workshop, cells }, duplicate)
}

fn rerouted(take workshop: Shop, proposal: Proposal) -> Shop {
  new_machine = workshop.machines.size
  workshop.machines.push(workshop.machines[proposal.machine])
  workshop.loads.push(0)
  for visit in proposal.visits {
    part = workshop.parts[visit.part]
    for at in visit.first..visit.end {
      operation = workshop.operation(part, workshop.routing(part)[at])
      if operation.machine != proposal.machine { panic("a copy takes only its original's work") }
      workshop.steps[part.first + at] = workshop.steps[part.first + at].on(new_machine)
      workshop.loads[proposal.machine] -= operation.load
      workshop.loads[new_machine] += operation.load
    }
  }

  workshop
}
