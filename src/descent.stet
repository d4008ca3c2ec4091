// Improves a sketch one shift at a time. None of the shifts moves a machine that `is_held`.
import ./sketch { Sketch }

// Sends a machine to another cell, perhaps in exchange for one of that cell's.
pub data Shift { machine: Size, to: Size, swapped: Size? = none, trips: Int, moves: Int }

pub fn make_shift(edit sketch: Sketch, shift: Shift) {
  from = sketch.cell_of[shift.machine]
  sketch.send(shift.machine, shift.to)
  if shift.swapped is some(other) { sketch.send(other, from) }
}

pub inline fn sending(sketch: Sketch, machine: Size, to: Size) -> Shift {
  Shift {
    machine,
    to,
    trips: sketch.added_trips(machine, to),
    moves: sketch.added_moves(machine, to),
  }
}

pub inline fn swapping(sketch: Sketch, machine: Size, other: Size) -> Shift {
  there = sending(sketch, machine, sketch.cell_of[other])
  back = sending(sketch, other, sketch.cell_of[machine])

  // Each half counts on saving the flow between the two machines, but they stay apart.
  trips = there.trips + back.trips + 2 * sketch.problem.flows[machine][other]
  Shift { ..there, swapped: other, trips, moves: there.moves + back.moves }
}

// Makes shifts within the limits until none saves a trip, or else a move. A shift's saving depends
// only on its two cells, so it looks at just these, and at those that it changes.
pub fn descend(edit sketch: Sketch, is_held: [Bool], take changed: List<Size>) {
  while changed.pop() is some(cell) {
    if sketch.members[cell].is_empty() { continue }
    choice = choose(sketch, is_held, cell)
    sketch.effort += choice.effort
    shift = choice.shift else continue
    changed.push_unique(sketch.cell_of[shift.machine])
    changed.push_unique(shift.to)
    make_shift(edit sketch, shift)
  }
}

// The best shift so far and what it adds, and how many shifts have been weighed.
type Choice {
  spare_moves: Int,
  shift: Shift? = none,
  trips: Int = 0,
  moves: Int = 0,
  effort: Int = 0,
}

// Weighs the shifts between this cell and each of the others.
fn choose(sketch: Sketch, is_held: [Bool], cell: Size) -> Choice {
  var best = Choice { spare_moves: max(sketch.spare_moves(), 0) }
  for other, theirs in sketch.members {
    if other != cell and not theirs.is_empty() { best.try_pair(sketch, is_held, cell, other) }
  }

  // An empty cell saves no trips, so it's only worth going to if it's the machine's own.
  for machine in sketch.members[cell] {
    origin = sketch.origin(machine)
    if not is_held[machine]
        and sketch.members[origin].is_empty()
        and sketch.added_misfit(cell, origin) <= 0 {
      best.offer(sending(sketch, machine, origin))
    }
  }

  best
}

inline fn Choice.offer(edit self, shift: Shift) {
  if shift.moves <= @spare_moves and (shift.trips, shift.moves) < (@trips, @moves) {
    (@shift, @trips, @moves) = (shift, shift.trips, shift.moves)
  }
}

inline fn Choice.try_pair(edit self, sketch: Sketch, is_held: [Bool], cell: Size, other: Size) {
  (trips_there, moves_there) = @try_sending(sketch, is_held, cell, other)
  (trips_back, moves_back) = @try_sending(sketch, is_held, other, cell)

  // A swap adds at least what its two halves do.
  if trips_there + trips_back > @trips or moves_there + moves_back > @spare_moves { return }
  (ours, theirs) = (sketch.pull[cell], sketch.pull[other])
  for machine in sketch.members[cell] {
    there = sending(sketch, machine, other)
    if is_held[machine]
        or there.trips + trips_back > @trips
        or there.moves + moves_back > @spare_moves {
      continue
    }

    @effort += sketch.members[other].size
    flows = sketch.problem.flows[machine]
    for swapped in sketch.members[other] {
      if there.trips + theirs[swapped] - ours[swapped] + 2 * flows[swapped] > @trips { continue }
      if not is_held[swapped] { @offer(swapping(sketch, machine, swapped)) }
    }
  }
}

// More than a shift could save, and small enough to add up.
const never_worth_it = Int.max_value() / 2

// Returns the fewest trips and the fewest moves that sending a machine adds, even if the sizes rule
// that out.
inline fn Choice.try_sending(
  edit self,
  sketch: Sketch,
  is_held: [Bool],
  from: Size,
  to: Size,
) -> (Int, Int) {
  (staying, leaving, origins) = (sketch.pull[from], sketch.pull[to], sketch.problem.today.cell_of)
  var fewest_trips = never_worth_it, fewest_moves = 1
  for machine in sketch.members[from] {
    if is_held[machine] { continue }
    fewest_trips = min(fewest_trips, staying[machine] - leaving[machine])
    fewest_moves = min(fewest_moves, Int(origins[machine] == from) - Int(origins[machine] == to))
  }

  @effort += sketch.members[from].size + 2
  if fewest_moves <= @spare_moves
      and fewest_trips <= @trips
      and sketch.added_misfit(from, to) <= 0 {
    for machine in sketch.members[from] {
      if not is_held[machine] { @offer(sending(sketch, machine, to)) }
    }
  }

  (fewest_trips, fewest_moves)
}
