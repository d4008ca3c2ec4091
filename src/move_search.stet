// Searches for the arrangement with the fewest trips, and then the fewest moves.
//
// Single shifts seldom get far if cells are full or moves are scarce. So again and again it shakes
// a few machines out of place, makes the others give way to them, and sees whether they all settle
// into something better.
import random
import ./descent { descend }
import ./numbering { renumbered }
import ./repair { repair }
import ./sketch { Problem, Sketch }

const stages = 4

// If the draft meets the limits, the result does too, and is no worse. No single machine or swap
// would improve it, and nor would other numbers for its cells.
pub fn improve(
  problem: Problem,
  draft: [Size],
  rounds: Size,
  max_effort: Int,
  seed: Int,
) -> Sketch {
  from problem

  is_fixed = problem.today.places.map(place => place.is_fixed)
  var best = polished(problem, draft, is_fixed), rng = random.new(seed)

  // A round may lose some trips, which gets it out of a rut. That slack starts at a typical
  // machine's busiest flow, and halves at each stage. The last has none, and so saves moves too.
  typical_flow = problem.flows.sum(flows => flows.max() else 0) / draft.size
  for stage in 0..stages {
    slack = if stage + 1 == stages { 0 } else { typical_flow >> stage }
    var sketch = Sketch(problem, best.cell_of)
    var found = copy best.cell_of, lowest = best.score()
    for _ in 0..rounds / stages {
      if sketch.effort >= max_effort / stages { break }
      (faults, trips, moves) = sketch.score()
      try_shaking(edit sketch, is_fixed, edit rng)
      if sketch.score() < lowest { (found, lowest) = (sketch.cell_of, sketch.score()) }
      is_accepted = sketch.score() <= (faults, trips + rng.between(0, slack), moves)
      if is_accepted { sketch.keep() } else { sketch.undo() }
    }

    best = polished(problem, found, is_fixed)
  }

  best
}

// New numbers can make a shift worthwhile, and the other way round, so it goes on until neither is.
fn polished(problem: Problem, draft: [Size], is_fixed: [Bool]) -> Sketch {
  from problem

  var arranged = copy draft
  loop {
    var sketch = Sketch(problem, renumbered(arranged, problem.today))
    repair(edit sketch, is_fixed, false)
    descend(edit sketch, is_fixed, List.filled_by(sketch.members.size, cell => Size(cell)))
    if sketch.history.is_empty() { return sketch }
    arranged = sketch.cell_of
  }
}

fn try_shaking(edit sketch: Sketch, is_fixed: [Bool], edit rng: random.Rng) {
  faults = sketch.score().0
  var is_held = copy is_fixed
  for _ in 0..max(rng.below(4), 1) { shake(edit sketch, edit is_held, edit rng) }
  repair(edit sketch, is_held, rng.chance(0.5))
  if sketch.score().0 > faults { repair(edit sketch, is_fixed, true) }
  if sketch.score().0 > faults { return }

  // The first shift would often just undo the shake, unless those machines were held.
  if rng.chance(0.5) { descend(edit sketch, is_held, changed_cells(sketch)) }
  descend(edit sketch, is_fixed, changed_cells(sketch))
}

fn changed_cells(sketch: Sketch) -> List<Size> {
  var cells = List<Size>()
  for (machine, from) in sketch.history {
    cells.push_unique(from)
    cells.push_unique(sketch.cell_of[machine])
  }

  cells
}

// Sends a machine to another cell, perhaps with company or in exchange, and holds all that it
// sends.
fn shake(edit sketch: Sketch, edit is_held: [Bool], edit rng: random.Rng) {
  var machine = Size(rng.below(is_held.size))
  if rng.chance(0.5) { machine = moved_machine(sketch, edit rng) else machine }

  from = sketch.cell_of[machine]
  to = match rng.below(8) {
    0 => sketch.empty_cell()
    1 => sketch.cell_of[rng.below(is_held.size)]
    2 | 3 if sketch.has_moved(machine) => sketch.origin(machine)
    else => sketch.cell_of[stranger(sketch, machine, from, edit rng) else return]
  }

  if to == from { return }
  var (sent, fetched) = (List<Size>(), List<Size>())
  match rng.below(8) {
    0 => sent = sketch.members[from]
    1 => (sent, fetched) = (sketch.members[from], sketch.members[to])
    2 => sent = [machine, stranger(sketch, machine, to, edit rng) else machine]
    3 => sent = [machine] + sketch.members[from].filter(_ => rng.chance(0.5))
    4 => (sent, fetched) =
      ([machine], rng.sample(sketch.members[to], min(sketch.members[to].size, 1)))
    else => sent = [machine]
  }

  for (machines, cell) in [(sent, to), (fetched, from)] {
    for other in machines {
      if not replace(edit is_held[other], true) { sketch.send(other, cell) }
    }
  }
}

fn moved_machine(sketch: Sketch, edit rng: random.Rng) -> Size? {
  if sketch.moves == 0 { return none }
  var skipped = rng.below(sketch.moves)
  for machine in 0..sketch.cell_of.size {
    if not sketch.has_moved(machine) { continue }
    if skipped == 0 { return machine }
    skipped -= 1
  }

  panic("that many have moved")
}

// A machine outside the cell, drawn by its flow with this one.
fn stranger(sketch: Sketch, machine: Size, cell: Size, edit rng: random.Rng) -> Size? {
  var flows = sketch.problem.flows[machine].map(flow => F64(flow))
  for member in sketch.members[cell] { flows[member] = 0.0 }
  Size(try rng.weighted(flows))
}
