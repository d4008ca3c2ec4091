// What the planner's fixed machines and limit on moves still allow, once the cells are planned.
import ./today { Place, machines_moved }

// The most machines that may be out of today's cells, or none if there's no limit.
pub type MoveLimit = Int?

pub fn is_within(moves: Int, max_moves: MoveLimit) -> Bool {
  if max_moves is some(most) { moves <= most } else { true }
}

// `places` is today's floor, and `numbers` has the number of each planned cell.
pub data Leeway { places: List<Place>, numbers: List<Size>, max_moves: MoveLimit }

// Without today's floor, nothing is fixed and there's no limit on moves.
pub fn Leeway.unlimited() -> Leeway { Leeway { places: [], numbers: [], max_moves: none } }

// Whether each fixed machine is in today's cell, and few enough of the others aren't. Any copies
// come last in `cell_of`, and don't count.
pub spec fn Leeway.is_kept_by(self, cell_of: [Size]) -> Bool {
  placement = cell_of.map(cell => @numbers.get(cell) else 0)
  moves = machines_moved(placement, @places)
  moves <= (@max_moves else moves) and every machine, place in @places {
    if place.is_fixed { placement.get(machine) == place.cell }
  }
}

pub fn Leeway.allows(self, cell_of: [Size]) -> Bool {
  require @places.size <= cell_of.size
  claim result == @is_kept_by(cell_of)

  var moves = 0
  for machine, place in @places {
    if @numbers[cell_of[machine]] == place.cell { continue }
    if place.is_fixed { return false }
    moves += 1
  }

  is_within(moves, @max_moves)
}
