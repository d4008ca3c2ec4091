// Plans the cells from today's floor.
import ./layout { Limits }
import ./plan { Plan }
import ./shop { Shop }
import ./today { Today }
import ./transfers { Traffic }

pub type Refusal = fixed_machines | too_few_moves(fewest: Size)

pub fn plan_from(
  today: Today,
  workshop: Shop,
  traffic: Traffic,
  limits: Limits,
  max_moves: Int,
) -> Plan {
  require today.places.size == workshop.machines.size, limits.can_hold(workshop.machines.size)

  outline = today.fewest_moves(limits) else fail Refusal.fixed_machines
  if outline.moves > max_moves { fail Refusal.too_few_moves(outline.moves) }

  Plan.checked(today, today.arrange(outline, limits), traffic, limits, max_moves)
    else panic("the outline keeps to the limits")
}
