// Plans the cells from today's floor.
import ./layout { Limits }
import ./move_search
import ./plan { Plan }
import ./search
import ./shop { Shop }
import ./sketch { Problem }
import ./today { Today }
import ./transfers { Traffic }

pub type Refusal = fixed_machines | too_few_moves(fewest: Size)

pub fn plan_from(
  today: Today,
  workshop: Shop,
  traffic: Traffic,
  limits: Limits,
  max_moves: Int,
) -> Plan {
  require today.places.size == workshop.machines.size, limits.can_hold(workshop.machines.size)

  outline = today.fewest_moves(limits) else fail Refusal.fixed_machines
  if outline.moves > max_moves { fail Refusal.too_few_moves(outline.moves) }

  flows = search.flows_of(traffic, List.filled_by(traffic.machine_count, at => Size(at)))
  found =
    move_search.improve(Problem { today, flows, limits, max_moves }, today.arrange(outline, limits))
  Plan.checked(today, found.cell_of, traffic, limits, max_moves)
    else panic("the search keeps to the limits")
}
