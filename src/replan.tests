import random
import ./cells { form_cells }
import ./layout { Limits }
import ./plain_moves { allowed_floors, is_allowed, moves_to, random_places }
import ./samples { random_shop }
import ./today { Place }
import ./transfers { total_trips }

type Case { workshop: Shop, places: List<Place>, limits: Limits, max_moves: Int }

// Small quantities make many ties. This is none if no cells could meet its sizes.
fn draw_case(seed: Int, count: Size) -> Case? {
  var rng = random.new(seed)
  least = 1 + rng.below(3)
  limits = Limits { least, most: least + rng.below(4) }
  if not limits.can_hold(count) { return none }
  workshop =
    random_shop(seed, count, 1 + rng.below(2 * count), if rng.chance(0.5) { 2 } else { 90 })
  Case { workshop, places: random_places(seed + 1, count), limits, max_moves: rng.below(2 * count) }
}

// Each machine's cell, after just the listed moves.
fn Case.planned(self) -> List<Size>? {
  found = plan_from(
    Today(@places),
    @workshop,
    Traffic(@workshop),
    @limits,
    @max_moves,
    true,
  ) catch _ {
    return none
  }

  var floor = @floor_today()
  for move in found.moves { floor[move.machine] = move.to }
  expect floor == found.cells.cell_of.map(cell => found.numbers[cell])
  floor
}

fn Case.floor_today(self) -> List<Size> { @places.map(place => place.cell) }

fn Case.allows(self, floor: [Size]) -> Bool {
  is_allowed(floor, @places, @limits) and moves_to(floor, @places) <= @max_moves
}

fn Case.cost(self, floor: [Size]) -> (Int, Int) {
  (total_trips(@workshop, floor), moves_to(floor, @places))
}

fn are_same_groups(a: [Size], b: [Size]) -> Bool {
  a.map(cell => a.find(cell)) == b.map(cell => b.find(cell))
}

test "a plan is refused only if no floor would do, and no renumbering has fewer moves" (seed: u32) {
  case = draw_case(seed, each(3..=6)) else return
  floors = allowed_floors(case.places, case.limits).filter(floor => case.allows(floor))
  found = case.planned()
  expect (found is none) == floors.is_empty()
  planned = found else return
  for floor in floors {
    if are_same_groups(floor, planned) { expect case.cost(floor) >= case.cost(planned) }
  }
}

test "a plan is no worse than today's floor, and no machine could go back alone" (
  seed: u32,
  size: u8,
) {
  case = draw_case(seed, 1 + size % 16) else return
  planned = case.planned() else return
  expect case.allows(planned)
  if case.allows(case.floor_today()) { expect case.cost(planned) <= case.cost(case.floor_today()) }
  for machine, place in case.places {
    var back = copy planned
    back[machine] = place.cell
    if case.allows(back) { expect case.cost(back) >= case.cost(planned) }
  }
}

// The search isn't sure to find the best floor, so this is a benchmark of fixed cases.
test "small shops get the fewest trips, and then the fewest moves" {
  case = draw_case(each(0..120), 6) else return
  floors = allowed_floors(case.places, case.limits).filter(floor => case.allows(floor))
  expect case.planned().map(floor => case.cost(floor))
    == floors.map(floor => case.cost(floor)).min()
}

test "with nothing fixed and moves to spare, a plan has no more trips than one from an empty floor" (
  seed: u32,
  size: u8,
) {
  drawn = draw_case(seed, 1 + size % 30) else return
  places = drawn.places.map(place => Place { ..place, is_fixed: false })
  case = Case { ..drawn, places, max_moves: places.size }
  fresh = form_cells(case.workshop, Traffic(case.workshop), case.limits)
  expect case.cost(case.planned() else panic("nothing rules it out")).0
    <= total_trips(case.workshop, fresh.cell_of)
}
