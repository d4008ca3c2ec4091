// A shop in its cells, where machines can be duplicated or moved. The search only proposes. Every
// figure that the planner sees is measured here, from the rewritten routings.
part proofs/floor

import ./layout { Layout }
import ./leeway { Leeway }
import ./shop {
  Entry, Hours, MachineId, Shop, StoredOperation, Visit, is_listed, load_on, rerouted, walked_load,
}
import ./transfers { cell_changes, changes_along, total_trips, walked_trips }

// The first `own_count` machines are the shop's own, and the rest are copies.
pub type Floor {
  pub readonly workshop: Shop,
  pub readonly cells: Layout,
  pub readonly trips: Int,
  pub readonly own_count: Size,
}
  claim @cells.cell_of.size == @workshop.machines.size
  claim @trips == walked_trips(@workshop, @cells.cell_of)

pub fn Floor.new(take workshop: Shop, take cells: Layout) -> Floor {
  require cells.cell_of.size == workshop.machines.size
  claim result.workshop == old workshop and result.cells == old cells
  claim result.own_count == result.workshop.machines.size

  trips = total_trips(workshop, cells.cell_of)
  own_count = workshop.machines.size
  Floor { workshop, cells, trips, own_count }
}

// To put a copy of `machine` in `cell`, and move these visits to it. They're in order of their
// parts.
pub data Proposal { machine: Size, cell: Size, visits: List<Visit> }

// `home` is the cell that the original is in when the copy is bought.
pub type Duplicate {
  pub readonly proposal: Proposal,
  pub readonly home: Size,
  pub readonly trips_saved: Int,
  pub readonly trips_left: Int,
  pub readonly original_load: Hours,
  pub readonly copy_load: Hours,
  pub readonly capacity: Hours,
}
  claim @trips_saved > 0
  claim @original_load <= @capacity and @copy_load <= @capacity

pub type Refusal = no_room | saves_nothing | overloads | not_needed | cannot_move

// Whether the cell already has a machine like this one, with these hours free.
pub fn Floor.has_hours_in(self, cell: Size, machine: Size, hours: Hours) -> Bool {
  require machine < @workshop.machines.size
  claim result == any other, found in @workshop.machines {
    @cells.cell_of[other] == cell
      and found == @workshop.machines[machine]
      and @workshop.loads[other].units + hours.units <= found.capacity.units
  }

  for other, found in @workshop.machines {
    if @cells.cell_of[other] == cell
        and found == @workshop.machines[machine]
        and hours <= found.capacity - @workshop.loads[other] {
      return true
    }
  }

  false
}

// The copy becomes the last machine. Only the parts that it takes work from are walked again.
pub fn Floor.add_duplicate(edit self, take proposal: Proposal) -> Duplicate {
  claim if fails { self == old self }
  claim if succeeds {
    result.proposal == old proposal
      and result.home == (old @cells.cell_of)[result.proposal.machine]
      and @workshop.is_with_copy(old @workshop, result.proposal.machine, result.proposal.visits)
      and @cells.cell_of == old @cells.cell_of + [result.proposal.cell]
      and @cells.limits == old @cells.limits
      and @own_count == old @own_count
  }

  // It saves just the trips that it says.
  claim if succeeds {
    result.trips_left == walked_trips(@workshop, @cells.cell_of)
      and result.trips_left + result.trips_saved == walked_trips(old @workshop, old @cells.cell_of)
  }

  // Its hours are those of the rewritten routings, as all of a Shop's loads are.
  claim if succeeds {
    (original, added) = (result.proposal.machine, old @workshop.machines.size)
    @workshop.loads
        == (old @workshop.loads).with_item_at(original, result.original_load) + [result.copy_load]
      and result.capacity == @workshop.machines[original].capacity
      and result.capacity == @workshop.machines[added].capacity
  }

  // It's needed: no machine like it that's already in the cell has the hours for its work.
  claim if succeeds {
    was = old @workshop
    every other, machine in was.machines {
      if machine == was.machines[result.proposal.machine]
          and (old @cells.cell_of)[other] == result.proposal.cell {
        was.loads[other].units + result.copy_load.units > machine.capacity.units
      }
    }
  }

  cells = @cells.rearranged(@cells.cell_of + [proposal.cell]) else fail Refusal.no_room
  (trips_saved, copy_load) = measure(@workshop, cells.cell_of, proposal.visits)
  if trips_saved <= 0 { fail Refusal.saves_nothing }

  original_load = @workshop.loads[proposal.machine] - copy_load
  capacity = @workshop.machines[proposal.machine].capacity
  if original_load > capacity or copy_load > capacity { fail Refusal.overloads }
  if @has_hours_in(proposal.cell, proposal.machine, copy_load) { fail Refusal.not_needed }

  spec before = @workshop
  @workshop.add_copy(proposal.machine, proposal.visits)
  proof {
    spare_cell_is_unused(before, @cells.cell_of, proposal.cell)
    measure_is_right(before, @workshop, cells.cell_of, proposal.machine, proposal.visits)
  }

  home = @cells.cell_of[proposal.machine]
  (@cells, @trips) = (cells, @trips - trips_saved)
  Duplicate { proposal, home, trips_saved, trips_left: @trips, original_load, copy_load, capacity }
}

// A step that takes a machine from one cell to another, with all of its work.
pub type SuggestedMove {
  pub readonly machine: Size,
  pub readonly from: Size,
  pub readonly to: Size,
  pub readonly trips_saved: Int,
  pub readonly trips_left: Int,
}
  claim @trips_saved > 0

// The cells with a machine moved, or none if that isn't allowed. A copy is never moved, and nor is
// an overloaded machine, which needs a copy's hours. The planner's limits on sizes, fixed machines
// and moves all have to hold afterward.
fn Floor.cells_if_moved(self, machine: Size, to: Size, leeway: Leeway) -> Layout? {
  if machine >= @own_count or @workshop.is_overloaded(machine) { return none }
  cells = try @cells.with_machine_in(machine, to)
  if leeway.allows(cells.cell_of) { cells } else { none }
}

pub fn Floor.can_move(self, machine: Size, to: Size, leeway: Leeway) -> Bool {
  @cells_if_moved(machine, to, leeway) is not none
}

// Any part may be affected, so they're all walked again.
pub fn Floor.move_machine(edit self, machine: Size, to: Size, leeway: Leeway) -> SuggestedMove {
  claim if fails { self == old self }
  claim if succeeds {
    result.machine == machine
      and result.from == (old @cells.cell_of)[machine]
      and result.to == to
      and @cells.cell_of == (old @cells.cell_of).with_item_at(machine, to)
      and @cells.limits == old @cells.limits
      and @workshop == old @workshop
      and @own_count == old @own_count
  }

  // It saves just the trips that it says.
  claim if succeeds {
    result.trips_left == walked_trips(@workshop, @cells.cell_of)
      and result.trips_left + result.trips_saved == walked_trips(old @workshop, old @cells.cell_of)
  }

  claim if succeeds {
    machine < @own_count
      and @workshop.loads[machine] <= @workshop.machines[machine].capacity
      and leeway.is_kept_by(@cells.cell_of)
  }

  cells = @cells_if_moved(machine, to, leeway) else fail Refusal.cannot_move
  trips_left = total_trips(@workshop, cells.cell_of)
  if trips_left >= @trips { fail Refusal.saves_nothing }

  (from, trips_saved) = (@cells.cell_of[machine], @trips - trips_left)
  (@cells, @trips) = (cells, trips_left)
  SuggestedMove { machine, from, to, trips_saved, trips_left }
}

// The trips that one part saves if the machine `to` takes these visits.
spec fn saving_of(
  workshop: Shop,
  position: Int,
  cell_of: [Size],
  visits: [Visit],
  to: MachineId,
) -> Int {
  part = workshop.parts.get(position) else return 0
  routing = workshop.routing_at(position)
  part.quantity * (
    cell_changes(routing, cell_of) - cell_changes(rerouted(routing, position, visits, to), cell_of)
  )
}

// The load that it then puts on that machine.
spec fn share_of(workshop: Shop, position: Int, visits: [Visit], to: MachineId) -> Int {
  part = workshop.parts.get(position) else return 0
  load_on(
    to,
    rerouted(workshop.routing_at(position), position, visits, to),
    part.quantity,
    workshop.details,
  )
}

spec fn total_saving(workshop: Shop, cell_of: [Size], visits: [Visit], to: MachineId) -> Int {
  range_list(0, workshop.parts.size)
    .sum(position => saving_of(workshop, position, cell_of, visits, to))
}

spec fn total_share(workshop: Shop, visits: [Visit], to: MachineId) -> Int {
  range_list(0, workshop.parts.size).sum(position => share_of(workshop, position, visits, to))
}

// The trips that one more machine would save by taking these visits, and its hours.
fn measure(workshop: Shop, cell_of: [Size], visits: [Visit]) -> (Int, Hours) {
  require workshop.machines.size < 1 << 22
  claim result.0 == total_saving(workshop, cell_of, visits, workshop.machines.size)
  claim result.1.units == total_share(workshop, visits, workshop.machines.size)

  to = workshop.machines.size
  var trips_saved = 0, load = Hours.units(0), routing = List<StoredOperation>(), first: Size = 0
  prove every position in 0..workshop.parts.size {
    saving_of(workshop, position, cell_of, visits[..0], to) == 0
      and share_of(workshop, position, visits[..0], to) == 0
  } by {
    untouched_part(workshop, position, cell_of, visits[..0], to)
  }

  while first < visits.size {
    invariant trips_saved == total_saving(workshop, cell_of, visits[..first], to)
    invariant load.units == total_share(workshop, visits[..first], to)

    // No part comes up twice, so each is measured from its routing as it stands.
    invariant first >= visits.size
      or every visit in visits[..first] { visit.part < visits[first].part }

    position = visits[first].part
    end = end_of_part(visits, first)
    part = workshop.parts[position]
    routing.clear()
    routing.extend(workshop.routing(part))
    changes_before = changes_along(routing, cell_of)
    reroute(edit routing, position, visits[first..end], to)
    load += load_along(workshop, part, routing, to)
    trips_saved += Int(part.quantity) * (changes_before - changes_along(routing, cell_of))
    proof one_more_part(workshop, cell_of, visits, first, end, to)
    first = end
  }

  (trips_saved, load)
}

// Where the visits of the next part start.
inline fn end_of_part(visits: [Visit], first: Size) -> Size {
  require first < visits.size
  claim first < result <= visits.size
  claim every at in first..result { visits[at].part == visits[first].part }
  claim result == visits.size or visits[result].part > visits[first].part

  var end = first + 1
  while end < visits.size and visits[end].part == visits[first].part { end += 1 }
  if end < visits.size and visits[end].part < visits[first].part {
    panic("visits are in order of their parts")
  }

  end
}

inline fn reroute(edit routing: [StoredOperation], position: Size, visits: [Visit], to: MachineId) {
  proved require every visit in visits { visit.part == position }
  claim routing == rerouted(old routing, position, visits, to)

  for visit in visits {
    for at in visit.first..visit.end { routing[at] = routing[at].on(to) }
  }
}

inline fn load_along(
  workshop: Shop,
  part: Entry,
  routing: [StoredOperation],
  machine: Size,
) -> Hours {
  claim result.units == load_on(machine, routing, part.quantity, workshop.details)

  var load = Hours.units(0)
  for stored in routing {
    if stored.machine() == machine { load += workshop.operation(part, stored).load }
  }

  load
}
