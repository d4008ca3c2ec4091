// Finds the duplicate machines that save the most trips, and moves any machine instead if that does
// as well.
import ./floor { Duplicate, Floor, Proposal, Refusal, SuggestedMove }
import ./knapsack { GaveUp }
import ./largest { Largest }
import ./leeway { Leeway }
import ./prospects { Prospects }
import ./ruled_out { RuledOut, list_ruled_out }
import ./shop { Hours, Shop, is_listed }

pub type Step = buy(Duplicate) | move(SuggestedMove)

pub fn Step.trips_saved(self) -> Int {
  match self {
    :buy(added) => added.trips_saved
    :move(moved) => moved.trips_saved
  }
}

pub fn Step.trips_left(self) -> Int {
  match self {
    :buy(added) => added.trips_left
    :move(moved) => moved.trips_left
  }
}

// `ruled_out` is for the floor that the steps lead to.
pub data Advice { steps: List<Step>, ruled_out: List<RuledOut> }

// The machine that each copy is like, in the order that they're bought.
pub fn Advice.originals(self) -> List<Size> {
  @steps.filter_map(step => if step is :buy(added) { added.proposal.machine } else { none })
}

// Whether each saving starts from the total that the one before left, and they lead from one
// floor's trips to the other's.
spec fn savings_follow_on(steps: [Step], before: Floor, after: Floor) -> Bool {
  (every rank, step in steps {
    step.trips_left() + step.trips_saved()
      == if rank == 0 { before.trips } else { steps[rank - 1].trips_left() }
  })
    and after.trips == (steps.last()?.trips_left() else before.trips)
    and after.trips == before.trips - steps.sum(step => step.trips_saved())
}

spec fn purchases(steps: [Step]) -> [Duplicate] {
  last = steps.last() else return []
  earlier = purchases(steps[..steps.size - 1])
  if last is :buy(added) { earlier + [added] } else { earlier }
}

// Each machine's cell, once just these steps are followed.
spec fn cells_after(steps: [Step], cell_of: [Size]) -> [Size] {
  last = steps.last() else return cell_of
  earlier = cells_after(steps[..steps.size - 1], cell_of)
  match last {
    :buy(added) => earlier + [added.proposal.cell]
    :move(moved) if moved.machine < earlier.size => earlier.with_item_at(moved.machine, moved.to)
    :move(_) => earlier
  }
}

// Whether each step names the cell that its machine is in by then, and each move is of one of
// the shop's own machines, and leaves a floor that the planner allows.
spec fn are_allowed(steps: [Step], before: Floor, leeway: Leeway) -> Bool {
  last = steps.last() else return true
  earlier = steps[..steps.size - 1]
  cell_of = cells_after(earlier, before.cells.cell_of)
  are_allowed(earlier, before, leeway) and match last {
    :buy(added) => cell_of.get(added.proposal.machine) == added.home
    :move(moved) => cell_of.get(moved.machine) == moved.from
      and moved.machine < before.own_count
      and leeway.is_kept_by(cells_after(steps, before.cells.cell_of))
  }
}

// Whether the only new machines are the copies, each like its original.
spec fn adds_copies(steps: [Duplicate], before: Shop, after: Shop) -> Bool {
  before.machines.is_prefix_of(after.machines)
    and after.machines.size == before.machines.size + steps.size
    and every rank, added in steps {
      position = before.machines.size + rank
      added.proposal.machine < position
        and after.machines[position] == after.machines[added.proposal.machine]
    }
}

// Whether every operation keeps its number and hours, and stays put unless a step lists it.
spec fn moves_only_listed(steps: [Duplicate], before: Shop, after: Shop) -> Bool {
  after.has_parts_of(before) and every position in 0..before.parts.size {
    routing = after.routing_at(position)
    routing.size == before.routing_at(position).size
      and every at, was in before.routing_at(position) {
        routing[at].work() == was.work()
          and (routing[at] == was
            or any added in steps { is_listed(added.proposal.visits, position, at) })
      }
  }
}

spec fn has_enough_hours(workshop: Shop, machine: Int) -> Bool {
  0 <= machine < workshop.machines.size
    and workshop.loads[machine].units <= workshop.machines[machine].capacity.units
}

// Whether the copies, from `first_copy` on, and their originals can all do their work.
spec fn overloads_none(steps: [Duplicate], first_copy: Int, after: Shop) -> Bool {
  every rank, added in steps {
    has_enough_hours(after, added.proposal.machine) and has_enough_hours(after, first_copy + rank)
  }
}

// Each step assumes that those before it were followed, so no trip is saved twice. They're
// all carried out on the floor.
pub fn suggest(edit shop_floor: Floor, max_steps: Int, leeway: Leeway) -> Advice {
  spec before = old shop_floor
  claim result.steps.size <= max(max_steps, 0)
  claim savings_follow_on(result.steps, before, shop_floor)
  claim shop_floor.cells.cell_of == cells_after(result.steps, before.cells.cell_of)
  claim shop_floor.cells.limits == before.cells.limits
  claim are_allowed(result.steps, before, leeway)
  claim adds_copies(purchases(result.steps), before.workshop, shop_floor.workshop)
  claim moves_only_listed(purchases(result.steps), before.workshop, shop_floor.workshop)

  // A later duplicate doesn't overload an earlier one, or its original.
  claim overloads_none(purchases(result.steps), before.workshop.machines.size, shop_floor.workshop)

  var prospects = Prospects(shop_floor), steps = List<Step>()
  var given_up = Set<(Size, Size)>()
  while steps.size < max_steps {
    invariant steps.size <= max(max_steps, 0)
    invariant savings_follow_on(steps, before, shop_floor)
    invariant shop_floor.cells.cell_of == cells_after(steps, before.cells.cell_of)
    invariant shop_floor.cells.limits == before.cells.limits
    invariant shop_floor.own_count == before.own_count and are_allowed(steps, before, leeway)
    invariant adds_copies(purchases(steps), before.workshop, shop_floor.workshop)
    invariant moves_only_listed(purchases(steps), before.workshop, shop_floor.workshop)
    invariant overloads_none(purchases(steps), before.workshop.machines.size, shop_floor.workshop)

    search = search_for_copy(shop_floor, prospects)
    given_up.extend(search.given_up)
    proposal = take search.best else break
    action = move_instead(proposal, shop_floor, prospects, leeway) else Action.buy(proposal)
    steps.push(take_step(action, edit shop_floor, edit prospects, leeway))
  }

  Advice { steps, ruled_out: list_ruled_out(shop_floor, prospects, given_up) }
}

// A step that's been chosen, but not yet taken or measured.
type Action = buy(Proposal) | move(machine: Size, cell: Size)

// The parts whose prospects it may change.
fn Action.parts(self, prospects: Prospects) -> List<Size> {
  match self {
    :buy(proposal) => {
      var parts = proposal.visits.map(visit => visit.part)
      parts.dedup()
      parts
    }
    :move(machine, _) => prospects.parts_at(machine)
  }
}

// Changes the floor, and keeps the prospects up to date with it.
inline fn take_step(
  take action: Action,
  edit shop_floor: Floor,
  edit prospects: Prospects,
  leeway: Leeway,
) -> Step {
  parts = action.parts(prospects)
  prospects.remove_parts(shop_floor, parts)
  step: Step = match take action {
    :buy(proposal) => {
      prospects.add_copy(proposal.machine)
      :buy(shop_floor.add_duplicate(proposal) catch Refusal(_) {
        panic("the search only proposes a duplicate that saves trips, fits and is needed")
      })
    }
    :move(machine, cell) => :move(shop_floor.move_machine(machine, cell, leeway) catch Refusal(_) {
      panic("the machine can move, and that saves at least what a copy would")
    })
  }

  prospects.add_parts(shop_floor, parts)
  step
}

// The move to make in place of this purchase, if an allowed one saves at least as many trips.
// Taking the machine itself to its copy's cell comes first. Otherwise it's the move that saves
// most, and a tie goes to the first machine and then the first cell.
fn move_instead(
  purchase: Proposal,
  shop_floor: Floor,
  prospects: Prospects,
  leeway: Leeway,
) -> Action? {
  if shop_floor.workshop.is_overloaded(purchase.machine) { return none }

  // With no overload to end, a copy saves all of its potential.
  var least = prospects.of_machine(purchase.machine)[purchase.cell]
  if shop_floor.can_move(purchase.machine, purchase.cell, leeway)
      and prospects.saving_if_moved(shop_floor, purchase.machine, purchase.cell, least)
        is not none {
    return :move(purchase.machine, purchase.cell)
  }

  room = shop_floor.cells.free_places()
  var best: Action? = none
  for machine in 0..shop_floor.own_count {
    for cell, potential in prospects.of_machine(machine) {
      if potential < least or room[cell] == 0 { continue }
      if not shop_floor.can_move(machine, cell, leeway) { continue }
      saving = prospects.saving_if_moved(shop_floor, machine, cell, least) else continue
      (best, least) = (Action.move(machine, cell), saving + 1)
    }
  }

  best
}

// A copy of a machine in another cell, and the trips that it would save if there were no limits.
type Opening { machine: Size, cell: Size, potential: Int }

pub type Obstacle = too_much_work | not_needed | cell_is_full | gave_up

// What keeps a copy out of this cell, as far as can be told without searching for its work.
pub fn obstacle_to(
  machine: Size,
  cell: Size,
  shop_floor: Floor,
  prospects: Prospects,
  room: [Int],
) -> Obstacle? {
  match prospects.sharing[machine] {
    :impossible => :too_much_work
    :unknown => :gave_up
    :possible if is_needless(machine, cell, shop_floor, prospects) => :not_needed
    :possible if room[cell] == 0 => :cell_is_full
    :possible => none
  }
}

// Lists up to `limit` of the openings that have no obstacle, the most promising first.
fn openings(shop_floor: Floor, prospects: Prospects, limit: Size) -> List<Opening> {
  room = shop_floor.cells.free_places()
  var found = Largest<Opening>(limit)
  for machine in 0..shop_floor.workshop.machines.size {
    for cell, potential in prospects.of_machine(machine) {
      if potential > found.bar and obstacle_to(machine, cell, shop_floor, prospects, room) is none {
        found.add(potential, Opening { machine, cell, potential })
      }
    }
  }

  found.into_list()
}

// Whether another copy that's already in the cell could do all of the work that's worth moving. A
// machine with a copy isn't overloaded, so a new one would take just that work.
fn is_needless(machine: Size, cell: Size, shop_floor: Floor, prospects: Prospects) -> Bool {
  if not shop_floor.has_hours_in(cell, machine, 0) { return false }
  home = shop_floor.cells.cell_of[machine]
  stops = prospects.stops_at(shop_floor, machine, shop_floor.cells.machines_in(cell)[..])
  load = stops.sum(stop => if stop.saving(home, cell) > 0 { stop.load } else { 0 })
  shop_floor.has_hours_in(cell, machine, Hours.units(load))
}

// `given_up` has the machine and the cell of each copy that may or may not beat `best`.
pub data Search { best: Proposal? = none, given_up: List<(Size, Size)> = [] }

// The first opening usually saves all that it promises, so more are only listed as they're needed.
pub fn search_for_copy(shop_floor: Floor, prospects: Prospects) -> Search {
  var search = Search {}, best_saving = 0, tried: Size = 0
  var ceilings = Map<Size, List<Int>>()
  loop {
    listed = openings(shop_floor, prospects, 16 * tried + 2)
    if listed.size == tried { return search }
    for opening in listed[tried..] {
      if opening.potential <= best_saving { return search }
      Opening { machine, cell, .. } = opening
      if shop_floor.workshop.is_overloaded(machine) {
        by_cell =
          ceilings.get_or_insert_by(machine, () => ceilings_for(machine, shop_floor, prospects))
        if by_cell[cell] <= best_saving { continue }
      }

      found = proposal_for(machine, cell, shop_floor, prospects, best_saving) catch GaveUp(_) {
        search.given_up.push((machine, cell))
        continue
      }

      (search.best, best_saving) = found else continue
    }

    tried = listed.size
  }
}

// For each cell, the most that a copy of an overloaded machine could save there. That can be far
// below its potential, since the copy may have to take work that costs trips.
//
// Suppose that a copy earned a price for each hour that it took, and paid that for each hour of the
// overload. It takes at least those hours, so it can't lose by this. It then does best with just
// the stops that pay, which is a plain sum. Any price gives a bound, and the closest comes from the
// last stop that it has to take. Few stops depend on the copy's cell, so one price does for them
// all.
fn ceilings_for(machine: Size, shop_floor: Floor, prospects: Prospects) -> List<Int> {
  (home, cell_count) = (shop_floor.cells.cell_of[machine], shop_floor.cells.cell_count)
  overload = shop_floor.workshop.overload_of(machine)
  stops = prospects.stops_at(shop_floor, machine, none)

  // These are the savings in a cell that no stop comes from or goes on to.
  items =
    stops.map(stop => knapsack.Item { saving: stop.saving(home, cell_count + 1), load: stop.load })
  last = knapsack.last_needed(items, overload)

  var anywhere = i128(last.saving) * i128(overload), nearby = List.filled(cell_count + 1, i128(0))
  for at, stop in stops {
    usual = items[at].worth_beyond(last)
    anywhere += usual
    for side, cell in [stop.before, stop.after] {
      if side == 1 and cell == stop.before { continue }
      there = knapsack.Item { saving: stop.saving(home, cell), load: stop.load }
      nearby[cell] += there.worth_beyond(last) - usual
    }
  }

  nearby[..cell_count].map(more => Int((anywhere + more) / i128(last.load)))
}

// The best work for a copy to take, and what that saves, if it's more than `to_beat`. It fails if
// the search can't tell whether there's any such work.
pub fn proposal_for(
  machine: Size,
  cell: Size,
  shop_floor: Floor,
  prospects: Prospects,
  to_beat: Int,
) -> (Proposal, Int)? fails GaveUp {
  capacity = shop_floor.workshop.machines[machine].capacity.units
  overload = shop_floor.workshop.overload_of(machine)

  // Unless it has to end an overload, a copy only takes work from parts that visit its cell.
  partners = shop_floor.cells.machines_in(cell)
  ends_overload = shop_floor.workshop.is_overloaded(machine)
  stops = prospects.stops_at(shop_floor, machine, if ends_overload { none } else { partners[..] })
  home = shop_floor.cells.cell_of[machine]
  items = stops.map(stop => knapsack.Item { saving: stop.saving(home, cell), load: stop.load })
  chosen = try knapsack.choose(items, overload, capacity, to_beat)
  (
    Proposal { machine, cell, visits: chosen.map(at => stops[at].visit) },
    chosen.sum(at => items[at].saving),
  )
}
