// Takes the steps, and gathers every figure that the printed plan shows.
import ./floor { Floor }
import ./plan { Plan }
import ./shop { Hours, Machine, Shop, walked_load }
import ./steps { Advice, suggest }
import ./transfers { Traffic, walked_trips }

// A machine, and the hours that its operations take.
pub data Overload { machine: Size, load: Hours }

// A large shop would be slow to copy, so the steps rewrite its routings and loads in place. Most of
// the plan is about the shop before the steps, and so those figures have to be taken first.
pub type Outcome {
  // Before the steps.
  pub readonly planned: Plan,
  pub readonly homes: List<u32>,  // each part's cell
  pub readonly overloads: List<Overload>,
  pub readonly traffic: Traffic,
  pub readonly trips: Int,

  // The steps, and the floor that they lead to.
  pub readonly advice: Advice,
  pub readonly after: Floor,
}
  // The transfers are those of the planned cells, and the savings start from their total.
  claim @trips == walked_trips(@traffic.workshop, @planned.cells.cell_of)
  claim @after.trips == @trips - @advice.steps.sum(step => step.trips_saved())

// The steps may put `spare` more machines in a cell than the plan could.
pub fn Outcome.new(
  take workshop: Shop,
  take traffic: Traffic,
  take planned: Plan,
  spare: Size,
  max_steps: Int,
) -> Outcome {
  proved require traffic.workshop == workshop
  spec given = old workshop
  spec cells = old planned.cells
  claim result.planned == old planned and result.traffic.workshop == given
  claim result.own_machines() == given.machines
  claim result.homes.size == given.parts.size
  claim every at, home in result.homes { cells.is_home(home, given.routing_at(at)) }
  claim are_overloads(result.overloads, given)
  claim result.after.cells.limits.least == cells.limits.least
    and result.after.cells.limits.most == cells.limits.most + spare

  homes = planned.cells.homes(workshop)
  overloads = overloads_in(workshop)
  var shop_floor = Floor(workshop, planned.cells.with_room_for(spare))
  trips = shop_floor.trips
  advice = suggest(edit shop_floor, max_steps, planned.leeway)
  Outcome { planned, homes, overloads, traffic, trips, advice, after: shop_floor }
}

// The shop's machines, without the copies.
pub fn Outcome.own_machines(self) -> [Machine] {
  @after.workshop.machines[..@planned.cells.cell_of.size]
}

// Whether these are just the machines whose operations take more hours than they have.
pub spec fn are_overloads(listed: [Overload], workshop: Shop) -> Bool {
  (every found in listed { workshop.loads.get(found.machine) == found.load })
    and every position, machine in workshop.machines {
      load = walked_load(position, workshop.parts, workshop.operations, workshop.details)
      (any found in listed { found.machine == position }) == (load > machine.capacity.units)
    }
}

// They're in the machines' order.
pub fn overloads_in(workshop: Shop) -> List<Overload> {
  claim are_overloads(result, workshop)

  var found = List<Overload>()
  for machine, load in workshop.loads {
    if workshop.is_overloaded(machine) { found.push(Overload { machine, load }) }
  }

  found
}
