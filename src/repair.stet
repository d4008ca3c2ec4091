// Brings a sketch back within its limits, at the least cost in trips at each shift. That may not
// succeed. None of the shifts moves a machine that `is_held`.
import ./descent { Shift, sending, swapping, make_shift }
import ./sketch { Sketch }

// If it `is_thrifty`, it mends the sizes with as few moves as it can, whatever the trips.
pub fn repair(edit sketch: Sketch, is_held: [Bool], is_thrifty: Bool) {
  limits = sketch.problem.limits
  while sketch.members.find_where(members => limits.misfit(members.size) > 0) is some(cell) {
    _ = sketch.empty_cell()
    sketch.effort += sketch.members[cell].size * sketch.members.size
    make_shift(edit sketch, best_resizing(sketch, cell, is_held, is_thrifty) else return)
  }

  while sketch.spare_moves() < 0 {
    make_shift(edit sketch, best_return(sketch, is_held) else return)
  }
}

// Takes a cell that's too large or too small nearer to the limits.
fn best_resizing(sketch: Sketch, cell: Size, is_held: [Bool], is_thrifty: Bool) -> Shift? {
  var best: Shift? = none, lowest = (0, 0, 0, 0)
  for other in 0..sketch.members.size {
    for (from, to) in [(cell, other), (other, cell)] {
      if from == to or sketch.members[from].is_empty() { continue }
      misfit = sketch.added_misfit(from, to)
      if misfit >= 0 { continue }
      for machine in sketch.members[from] {
        if is_held[machine] { continue }
        shift = sending(sketch, machine, to)
        cost = (misfit, if is_thrifty { shift.moves } else { 0 }, shift.trips, shift.moves)
        if cost < lowest { (best, lowest) = (shift, cost) }
      }
    }
  }

  best
}

// Sends a machine back to today's cell, alone or in exchange for another that has moved.
fn best_return(sketch: Sketch, is_held: [Bool]) -> Shift? {
  var best: Shift? = none
  for machine, cell in sketch.cell_of {
    if is_held[machine] or not sketch.has_moved(machine) { continue }
    origin = sketch.origin(machine)
    if sketch.added_misfit(cell, origin) <= 0 {
      keep_cheaper(edit best, sending(sketch, machine, origin))
    }

    for other in sketch.members[origin] {
      if not is_held[other] and sketch.has_moved(other) {
        keep_cheaper(edit best, swapping(sketch, machine, other))
      }
    }
  }

  best
}

// It goes by the trips that are added for each move that's saved.
inline fn keep_cheaper(edit best: Shift?, shift: Shift) {
  if best is some(known) and known.trips * -shift.moves <= shift.trips * -known.moves { return }
  best = shift
}
