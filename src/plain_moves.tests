// The rules for moving machines, worked out the slow way. Here a placement has each machine's cell
// by its number.
import random
import ./layout { Limits }
import ./today { Place }

pub fn places_at(cells: [Size], fixed: [Size] = []) -> List<Place> {
  List.filled_by(cells.size, at => Place { cell: cells[at], is_fixed: fixed.has(at) })
}

// The cells may be of any size, and none, some or most of the machines are fixed.
pub fn random_places(seed: Int, count: Size) -> List<Place> {
  var rng = random.new(seed)
  (cell_count, fixed_in_six) = (1 + rng.below(count), max(rng.below(7) - 2, 0))
  List.filled_by(count, _ => Place {
    cell: 3 + 2 * rng.below(cell_count),
    is_fixed: rng.below(6) < fixed_in_six,
  })
}

pub fn moves_to(planned: [Size], places: [Place]) -> Int {
  List.filled_by(places.size, at => Int(planned[at] != places[at].cell)).sum()
}

pub fn is_allowed(planned: [Size], places: [Place], limits: Limits) -> Bool {
  for machine, place in places {
    if place.is_fixed and planned[machine] != place.cell { return false }
  }

  planned.all(cell => limits.least <= planned.count(other => other == cell) <= limits.most)
}

// Every placement that meets the limits, and leaves the fixed machines where they are.
pub fn allowed_placements(places: [Place], limits: Limits) -> List<List<Size>> {
  known = Set.of(places.map(place => place.cell)).keys()
  var placements: List<List<Size>> = [[]]
  for place in places {
    placements = placements.flat_map(so_far => {
      unused = ((known + so_far).max() else 0) + 1
      Set.of(known + so_far + [unused])
        .keys()
        .filter(cell => so_far.count(other => other == cell) < limits.most)
        .filter(cell => cell == place.cell or not place.is_fixed)
        .map(cell => so_far + [cell])
    })
  }

  placements.filter(planned => is_allowed(planned, places, limits))
}
