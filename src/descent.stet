// Improves a sketch one step at a time. None of the steps moves a machine that `is_held`.
import ./sketch { Sketch }

// Sends a machine to another cell, perhaps in exchange for one of that cell's.
pub data Step { machine: Size, to: Size, swapped: Size? = none, trips: Int, moves: Int }

pub fn take_step(edit sketch: Sketch, step: Step) {
  from = sketch.cell_of[step.machine]
  sketch.send(step.machine, step.to)
  if step.swapped is some(other) { sketch.send(other, from) }
}

pub inline fn sending(sketch: Sketch, machine: Size, to: Size) -> Step {
  Step {
    machine,
    to,
    trips: sketch.added_trips(machine, to),
    moves: sketch.added_moves(machine, to),
  }
}

pub inline fn swapping(sketch: Sketch, machine: Size, other: Size) -> Step {
  there = sending(sketch, machine, sketch.cell_of[other])
  back = sending(sketch, other, sketch.cell_of[machine])

  // Each half counts on saving the flow between the two machines, but they stay apart.
  trips = there.trips + back.trips + 2 * sketch.problem.flows[machine][other]
  Step { ..there, swapped: other, trips, moves: there.moves + back.moves }
}

// Takes steps within the limits until none saves a trip, or else a move. A step's saving depends
// only on its two cells, so it looks at just these, and at those that it changes.
pub fn descend(edit sketch: Sketch, is_held: [Bool], take changed: List<Size>) {
  while changed.pop() is some(cell) {
    step = best_step(sketch, is_held, cell) else continue
    changed.push_unique(sketch.cell_of[step.machine])
    changed.push_unique(step.to)
    take_step(edit sketch, step)
  }
}

fn best_step(sketch: Sketch, is_held: [Bool], cell: Size) -> Step? {
  if sketch.members[cell].is_empty() { return none }

  var best = Choice { spare_moves: max(sketch.problem.max_moves - sketch.moves, 0) }
  for other, members in sketch.members {
    if other != cell and not members.is_empty() { best.try_pair(sketch, is_held, cell, other) }
  }

  // An empty cell saves no trips, so it's only worth going to if it's the machine's own.
  for machine in sketch.members[cell] {
    origin = sketch.origin(machine)
    if not is_held[machine]
        and sketch.members[origin].is_empty()
        and sketch.added_misfit(cell, origin) <= 0 {
      best.offer(sending(sketch, machine, origin))
    }
  }

  best.step
}

// The best step so far, and what it adds.
type Choice { spare_moves: Int, step: Step? = none, trips: Int = 0, moves: Int = 0 }

inline fn Choice.offer(edit self, step: Step) {
  if step.trips <= @trips
      and (step.trips < @trips or step.moves < @moves)
      and step.moves <= @spare_moves {
    (@step, @trips, @moves) = (step, step.trips, step.moves)
  }
}

inline fn Choice.try_pair(edit self, sketch: Sketch, is_held: [Bool], cell: Size, other: Size) {
  cheapest_there = @try_sending(sketch, is_held, cell, other)
  cheapest_back = @try_sending(sketch, is_held, other, cell) else return
  if (cheapest_there else return) + cheapest_back > @trips { return }

  // A swap adds at least the trips of its two halves.
  for machine in sketch.members[cell] {
    if is_held[machine] or sketch.added_trips(machine, other) + cheapest_back > @trips { continue }
    for swapped in sketch.members[other] {
      if not is_held[swapped] { @offer(swapping(sketch, machine, swapped)) }
    }
  }
}

// Returns the fewest trips that sending a machine adds, even if the sizes rule that out.
inline fn Choice.try_sending(
  edit self,
  sketch: Sketch,
  is_held: [Bool],
  from: Size,
  to: Size,
) -> Int? {
  (staying, leaving) = (sketch.pull[from], sketch.pull[to])
  var cheapest = Int.max_value()
  for machine in sketch.members[from] {
    if is_held[machine] { continue }
    trips = staying[machine] - leaving[machine]
    cheapest = min(cheapest, trips)
    if trips <= @trips and sketch.added_misfit(from, to) <= 0 {
      @offer(sending(sketch, machine, to))
    }
  }

  if cheapest == Int.max_value() { none } else { cheapest }
}
