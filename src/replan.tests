import random
import ./cells { form_cells }
import ./layout { Limits }
import ./plain_moves { allowed_placements, is_allowed, moves_to, random_places }
import ./samples { random_shop }
import ./today { Place }
import ./transfers { total_trips }

type Case { workshop: Shop, places: List<Place>, limits: Limits, max_moves: Int }

// Small quantities make many ties. This is none if no cells could meet its sizes.
fn draw_case(seed: Int, count: Size) -> Case? {
  var rng = random.new(seed)
  least = 1 + rng.below(3)
  limits = Limits { least, most: least + rng.below(4) }
  if not limits.can_hold(count) { return none }
  workshop =
    random_shop(seed, count, 1 + rng.below(2 * count), if rng.chance(0.5) { 2 } else { 90 })
  Case { workshop, places: random_places(seed + 1, count), limits, max_moves: rng.below(2 * count) }
}

// Each machine's cell, after just the listed moves.
fn Case.planned(self) -> List<Size>? {
  found = plan_from(
    Today(@places),
    @workshop,
    Traffic(@workshop),
    @limits,
    @max_moves,
    true,
  ) catch _ {
    return none
  }

  var placement = @placement_today()
  change = found.changeover else panic("it's from today's floor")
  for move in change.moves { placement[move.machine] = move.to }
  expect placement == found.cells.cell_of.map(cell => found.numbers[cell])
  placement
}

fn Case.placement_today(self) -> List<Size> { @places.map(place => place.cell) }

fn Case.allows(self, placement: [Size]) -> Bool {
  is_allowed(placement, @places, @limits) and moves_to(placement, @places) <= @max_moves
}

fn Case.cost(self, placement: [Size]) -> (Int, Int) {
  (total_trips(@workshop, placement), moves_to(placement, @places))
}

fn are_same_groups(a: [Size], b: [Size]) -> Bool {
  a.map(cell => a.find(cell)) == b.map(cell => b.find(cell))
}

test "a plan is refused only if no placement would do, and no renumbering has fewer moves" (
  seed: u32,
) {
  case = draw_case(seed, each(3..=6)) else return
  placements =
    allowed_placements(case.places, case.limits).filter(placement => case.allows(placement))
  found = case.planned()
  expect (found is none) == placements.is_empty()
  planned = found else return
  for placement in placements {
    if are_same_groups(placement, planned) { expect case.cost(placement) >= case.cost(planned) }
  }
}

test "a plan is no worse than today's floor, and no machine could go back alone" (
  seed: u32,
  size: u8,
) {
  case = draw_case(seed, 1 + size % 16) else return
  planned = case.planned() else return
  expect case.allows(planned)
  if case.allows(case.placement_today()) {
    expect case.cost(planned) <= case.cost(case.placement_today())
  }

  for machine, place in case.places {
    var back = copy planned
    back[machine] = place.cell
    if case.allows(back) { expect case.cost(back) >= case.cost(planned) }
  }
}

// The search isn't sure to find the best placement, so this is a benchmark of fixed cases.
test "small shops get the fewest trips, and then the fewest moves" {
  case = draw_case(each(0..120), 6) else return
  placements =
    allowed_placements(case.places, case.limits).filter(placement => case.allows(placement))
  expect case.planned().map(placement => case.cost(placement))
    == placements.map(placement => case.cost(placement)).min()
}

test "with nothing fixed and moves to spare, a plan has no more trips than one from an empty floor" (
  seed: u32,
  size: u8,
) {
  drawn = draw_case(seed, 1 + size % 30) else return
  places = drawn.places.map(place => Place { ..place, is_fixed: false })
  case = Case { ..drawn, places, max_moves: places.size }
  fresh = form_cells(case.workshop, Traffic(case.workshop), case.limits)
  expect case.cost(case.planned() else panic("nothing rules it out")).0
    <= total_trips(case.workshop, fresh.cell_of)
}
