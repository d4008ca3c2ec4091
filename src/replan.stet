// Plans the cells from today's floor.
import parallel
import ./layout { Limits }
import ./move_search
import ./plan { Plan }
import ./search
import ./shop { Shop }
import ./sketch { Problem }
import ./today { Today }
import ./transfers { Traffic }

pub type Refusal = fixed_machines | too_few_moves(fewest: Size)

// These don't depend on the computer or the clock, so a shop always gets the same moves.
const attempts = 4
const rounds_per_machine = 100
const effort_per_attempt = 200_000_000

pub fn plan_from(
  today: Today,
  workshop: Shop,
  traffic: Traffic,
  limits: Limits,
  max_moves: Int,
) -> Plan {
  require today.places.size == workshop.machines.size, limits.can_hold(workshop.machines.size)

  outline = today.fewest_moves(limits) else fail Refusal.fixed_machines
  if outline.moves > max_moves { fail Refusal.too_few_moves(outline.moves) }

  flows = search.flows_of(traffic, List.filled_by(traffic.machine_count, at => Size(at)))
  problem = Problem { today, flows, limits, max_moves }
  draft = today.arrange(outline, limits)
  tried = parallel.filled_by(attempts, attempt => {
    found = move_search.improve(
      problem,
      draft,
      rounds_per_machine * draft.size,
      effort_per_attempt,
      attempt,
    )
    (found.score(), copy found.cell_of)
  })

  (_, best) = tried.min_by(((score, _)) => score) else panic("there's at least one attempt")
  Plan.checked(today, best, traffic, limits, max_moves) else panic("the search keeps to the limits")
}
