// Plans the cells from today's floor.
import parallel
import ./fresh_start { fresh_cells }
import ./layout { Limits }
import ./leeway { MoveLimit, is_within }
import ./move_search
import ./plan { Plan }
import ./search
import ./shop { Shop }
import ./sketch { Problem }
import ./today { Today, allows, machines_moved }
import ./transfers { Traffic }

pub type Refusal = fixed_machines | too_few_moves(fewest: Size)

// These don't depend on the computer or the clock, so a shop always gets the same moves.
const attempts = 4
const rounds_per_machine = 100
const effort_per_attempt = 200_000_000

// `has_list` says that the shop's machines came from a list of machines.
pub fn plan_from(
  today: Today,
  workshop: Shop,
  traffic: Traffic,
  limits: Limits,
  max_moves: MoveLimit,
  has_list: Bool,
) -> Plan {
  require today.places.size == workshop.machines.size, limits.can_hold(workshop.machines.size)
  claim if succeeds {
    result.follows_from(today.places, traffic.workshop)
      and result.respects(today.places, max_moves)
      and result.holds_steps_to(today.places, max_moves)
      and result.cells.cell_of.size == workshop.machines.size
      and result.cells.limits == limits
  }

  // It's refused only if no placement would do, and the reason is true of every placement.
  claim every placement: List<Size> {
    if allows(placement, today.places, limits) {
      moves = machines_moved(placement, today.places)
      succeeds
        or (fails Refusal.too_few_moves(fewest)
          and max_moves is some(most)
          and most < fewest <= moves)
    }
  }

  outline = today.fewest_moves(limits) else fail Refusal.fixed_machines
  if not is_within(outline.moves, max_moves) { fail Refusal.too_few_moves(outline.moves) }

  flows = search.flows_of(traffic, List.filled_by(traffic.machine_count, at => Size(at)))
  problem = Problem { today, flows, limits, max_moves }

  rounds = rounds_per_machine * today.places.size

  // The first draft meets the limits, and is today's floor if that does. So the best attempt does
  // too. The second has all the moves that it wants, and gives up those that save least.
  cautious = today.arrange(outline, limits)
  bold = if is_within(cautious.size, max_moves) and not today.places.any(place => place.is_fixed) {
    fresh_cells(workshop, traffic, limits, has_list)
  } else {
    unlimited = Problem { ..problem, max_moves: none }
    copy move_search.improve(unlimited, cautious, rounds, effort_per_attempt / 8, attempts).cell_of
  }

  drafts = [cautious, bold]
  tried = parallel.filled_by(attempts, attempt => {
    draft = drafts[attempt % drafts.size]
    found = move_search.improve(problem, draft, rounds, effort_per_attempt, attempt)
    (found.score(), copy found.cell_of)
  })

  (_, best) = tried.min_by(((score, _)) => score) else panic("there's at least one attempt")
  Plan.checked(today, best, traffic, limits, max_moves) else panic("the search keeps to the limits")
}
