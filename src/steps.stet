// Suggests the steps to take once the cells are formed. Each buys the duplicate that then saves the
// most trips, or moves a machine instead if that does as well.
import ./duplicates { search_for_copy }
import ./floor { Duplicate, Floor, Proposal, Refusal, SuggestedMove }
import ./leeway { Leeway }
import ./prospects { Prospects }
import ./ruled_out { RuledOut, list_ruled_out }
import ./shop { Shop, is_listed }

pub type Step = buy(Duplicate) | move(SuggestedMove)

pub fn Step.trips_saved(self) -> Int {
  match self {
    :buy(added) => added.trips_saved
    :move(moved) => moved.trips_saved
  }
}

pub fn Step.trips_left(self) -> Int {
  match self {
    :buy(added) => added.trips_left
    :move(moved) => moved.trips_left
  }
}

// `ruled_out` is for the floor that the steps lead to.
pub data Advice { steps: List<Step>, ruled_out: List<RuledOut> }

// The machine that each copy is like, in the order that they're bought.
pub fn Advice.originals(self) -> List<Size> {
  @steps.filter_map(step => if step is :buy(added) { added.proposal.machine } else { none })
}

// Whether each saving starts from the total that the one before left, and they lead from one
// floor's trips to the other's.
spec fn savings_follow_on(steps: [Step], before: Floor, after: Floor) -> Bool {
  (every rank, step in steps {
    step.trips_left() + step.trips_saved()
      == if rank == 0 { before.trips } else { steps[rank - 1].trips_left() }
  })
    and after.trips == (steps.last()?.trips_left() else before.trips)
    and after.trips == before.trips - steps.sum(step => step.trips_saved())
}

spec fn purchases(steps: [Step]) -> [Duplicate] {
  last = steps.last() else return []
  earlier = purchases(steps[..steps.size - 1])
  if last is :buy(added) { earlier + [added] } else { earlier }
}

// Each machine's cell, once just these steps are followed.
spec fn cells_after(steps: [Step], cell_of: [Size]) -> [Size] {
  last = steps.last() else return cell_of
  earlier = cells_after(steps[..steps.size - 1], cell_of)
  match last {
    :buy(added) => earlier + [added.proposal.cell]
    :move(moved) if moved.machine < earlier.size => earlier.with_item_at(moved.machine, moved.to)
    :move(_) => earlier
  }
}

// Whether each step names the cell that its machine is in by then, and each move is of one of
// the shop's own machines, and leaves a floor that the planner allows.
spec fn are_allowed(steps: [Step], before: Floor, leeway: Leeway) -> Bool {
  last = steps.last() else return true
  earlier = steps[..steps.size - 1]
  cell_of = cells_after(earlier, before.cells.cell_of)
  are_allowed(earlier, before, leeway) and match last {
    :buy(added) => cell_of.get(added.proposal.machine) == added.home
    :move(moved) => cell_of.get(moved.machine) == moved.from
      and moved.machine < before.own_count
      and leeway.is_kept_by(cells_after(steps, before.cells.cell_of))
  }
}

// Whether the only new machines are the copies, each like its original.
spec fn adds_copies(bought: [Duplicate], before: Shop, after: Shop) -> Bool {
  before.machines.is_prefix_of(after.machines)
    and after.machines.size == before.machines.size + bought.size
    and every rank, added in bought {
      position = before.machines.size + rank
      added.proposal.machine < position
        and after.machines[position] == after.machines[added.proposal.machine]
    }
}

// Whether every operation keeps its number and hours, and stays put unless a step lists it.
spec fn moves_only_listed(bought: [Duplicate], before: Shop, after: Shop) -> Bool {
  after.has_parts_of(before) and every position in 0..before.parts.size {
    routing = after.routing_at(position)
    routing.size == before.routing_at(position).size
      and every at, was in before.routing_at(position) {
        routing[at].work() == was.work()
          and (routing[at] == was
            or any added in bought { is_listed(added.proposal.visits, position, at) })
      }
  }
}

spec fn has_enough_hours(workshop: Shop, machine: Int) -> Bool {
  0 <= machine < workshop.machines.size
    and workshop.loads[machine].units <= workshop.machines[machine].capacity.units
}

// Whether the copies, from `first_copy` on, and their originals can all do their work.
spec fn overloads_none(bought: [Duplicate], first_copy: Int, after: Shop) -> Bool {
  every rank, added in bought {
    has_enough_hours(after, added.proposal.machine) and has_enough_hours(after, first_copy + rank)
  }
}

// Each step assumes that those before it were followed, so no trip is saved twice. They're
// all carried out on the floor.
pub fn suggest(edit shop_floor: Floor, max_steps: Int, leeway: Leeway) -> Advice {
  spec before = old shop_floor
  claim result.steps.size <= max(max_steps, 0)
  claim savings_follow_on(result.steps, before, shop_floor)
  claim shop_floor.cells.cell_of == cells_after(result.steps, before.cells.cell_of)
  claim shop_floor.cells.limits == before.cells.limits
  claim are_allowed(result.steps, before, leeway)
  claim adds_copies(purchases(result.steps), before.workshop, shop_floor.workshop)
  claim moves_only_listed(purchases(result.steps), before.workshop, shop_floor.workshop)

  // A later duplicate doesn't overload an earlier one, or its original.
  claim overloads_none(purchases(result.steps), before.workshop.machines.size, shop_floor.workshop)

  var prospects = Prospects(shop_floor), steps = List<Step>()
  var given_up = Set<(Size, Size)>()
  while steps.size < max_steps {
    invariant steps.size <= max(max_steps, 0)
    invariant savings_follow_on(steps, before, shop_floor)
    invariant shop_floor.cells.cell_of == cells_after(steps, before.cells.cell_of)
    invariant shop_floor.cells.limits == before.cells.limits
    invariant shop_floor.own_count == before.own_count and are_allowed(steps, before, leeway)
    invariant adds_copies(purchases(steps), before.workshop, shop_floor.workshop)
    invariant moves_only_listed(purchases(steps), before.workshop, shop_floor.workshop)
    invariant overloads_none(purchases(steps), before.workshop.machines.size, shop_floor.workshop)

    search = search_for_copy(shop_floor, prospects)
    given_up.extend(search.given_up)
    proposal = take search.best else break
    action = move_instead(proposal, shop_floor, prospects, leeway) else Action.buy(proposal)
    steps.push(take_step(action, edit shop_floor, edit prospects, leeway))
  }

  Advice { steps, ruled_out: list_ruled_out(shop_floor, prospects, given_up) }
}

// A step that's been chosen, but not yet taken or measured.
type Action = buy(Proposal) | move(machine: Size, cell: Size)

// The parts whose prospects it may change.
fn Action.parts(self, prospects: Prospects) -> List<Size> {
  match self {
    :buy(proposal) => {
      var parts = proposal.visits.map(visit => visit.part)
      parts.dedup()
      parts
    }
    :move(machine, _) => prospects.parts_at(machine)
  }
}

// Changes the floor, and keeps the prospects up to date with it.
inline fn take_step(
  take action: Action,
  edit shop_floor: Floor,
  edit prospects: Prospects,
  leeway: Leeway,
) -> Step {
  parts = action.parts(prospects)
  prospects.remove_parts(shop_floor, parts)
  step: Step = match take action {
    :buy(proposal) => {
      prospects.add_copy(proposal.machine)
      :buy(shop_floor.add_duplicate(proposal) catch Refusal(_) {
        panic("the search only proposes a duplicate that saves trips, fits and is needed")
      })
    }
    :move(machine, cell) => :move(shop_floor.move_machine(machine, cell, leeway) catch Refusal(_) {
      panic("the machine can move, and that saves at least what a copy would")
    })
  }

  prospects.add_parts(shop_floor, parts)
  step
}

// The move to make in place of this purchase, if an allowed one saves at least as many trips.
// Taking the machine itself to its copy's cell comes first. Otherwise it's the move that saves
// most, and a tie goes to the first machine and then the first cell.
fn move_instead(
  purchase: Proposal,
  shop_floor: Floor,
  prospects: Prospects,
  leeway: Leeway,
) -> Action? {
  if shop_floor.workshop.is_overloaded(purchase.machine) { return none }

  // With no overload to end, a copy saves all of its potential.
  var least = prospects.of_machine(purchase.machine)[purchase.cell]
  if shop_floor.can_move(purchase.machine, purchase.cell, leeway)
      and prospects.saving_if_moved(shop_floor, purchase.machine, purchase.cell, least)
        is not none {
    return :move(purchase.machine, purchase.cell)
  }

  room = shop_floor.cells.free_places()
  var best: Action? = none
  for machine in 0..shop_floor.own_count {
    for cell, potential in prospects.of_machine(machine) {
      if potential < least or room[cell] == 0 { continue }
      if not shop_floor.can_move(machine, cell, leeway) { continue }
      saving = prospects.saving_if_moved(shop_floor, machine, cell, least) else continue
      (best, least) = (Action.move(machine, cell), saving + 1)
    }
  }

  best
}
