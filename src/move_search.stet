// Searches for the arrangement with the fewest trips, and then the fewest moves.
import ./descent { descend }
import ./numbering { renumbered }
import ./sketch { Problem, Sketch }

// Returns a sketch that's no worse than the draft. No single machine or swap would improve it, and
// nor would other numbers for its cells.
pub fn improve(problem: Problem, draft: [Size]) -> Sketch {
  from problem

  is_fixed = problem.today.places.map(place => place.is_fixed)
  var sketch = Sketch(problem, draft)

  // New numbers can make a step worthwhile, and the other way round.
  loop {
    sketch = Sketch(problem, renumbered(sketch.cell_of, problem.today))
    descend(edit sketch, is_fixed, List.filled_by(sketch.members.size, cell => Size(cell)))
    if sketch.history.is_empty() { return sketch }
  }
}
