import ./plain_moves { random_places }
import ./samples { flows_in, random_shop }
import ./transfers { total_trips }

test "the totals are those of a recount, and changes can be undone" (
  seed: u32,
  sends: List<(u8, u8)>,
) {
  count = 1 + Int(seed % 9)
  (workshop, today) = (random_shop(seed, count, 8, 20), Today(random_places(seed, count)))
  flows = flows_in(workshop)
  problem = Problem { today, flows, limits: Limits { least: 2, most: 3 }, max_moves: 2 }
  var sketch = Sketch(problem, today.cell_of)
  at_first = sketch.score()
  for (which, where_to) in sends {
    machine = Int(which) % count
    to = if where_to < sketch.members.size { Int(where_to) } else { sketch.empty_cell() }
    if today.places[machine].is_fixed or to == sketch.cell_of[machine] { continue }
    sketch.send(machine, to)
    expect sketch.trips == total_trips(workshop, sketch.cell_of)
    expect sketch.score() == Sketch(problem, sketch.cell_of).score()
  }

  sketch.undo()
  expect sketch.cell_of == today.cell_of and sketch.score() == at_first
}
