import ./layout { Limits }
import ./plain_moves { places_at }
import ./samples { flows_in, part_through, shop_of }
import ./sketch { Problem }
import ./today { Today }

// Today there are two cells of three. Machine 2 belongs with 3, and machine 5 a little with 0.
fn repaired(arranged: [Size], limits: Limits, max_moves: Int, held: [Size] = []) -> List<Size> {
  parts = [part_through(9, [0, 1]), part_through(5, [2, 3, 4]), part_through(2, [5, 0])]
  (today, flows) = (Today(places_at([1, 1, 1, 2, 2, 2])), flows_in(shop_of(6, 0, parts)))
  var sketch = Sketch(Problem { today, flows, limits, max_moves }, arranged)
  repair(edit sketch, List.filled_by(6, machine => held.has(machine)), false)
  sketch.cell_of
}

test "a cell that's too large gives up its loosest machine that isn't held" {
  limits = Limits { least: 1, most: 3 }
  expect repaired([0, 0, 1, 1, 1, 1], limits, 6) == [0, 0, 1, 1, 1, 0]
  expect repaired([0, 0, 1, 1, 1, 1], limits, 6, held: [5, 4]) == [0, 0, 0, 1, 1, 1]
}

test "a cell that's too small is filled or closed" {
  expect repaired([0, 0, 1, 1, 1, 1], Limits { least: 3, most: 4 }, 6) == [0, 0, 1, 1, 1, 0]
  expect repaired([0, 0, 1, 1, 1, 2], Limits { least: 2, most: 4 }, 6) == [0, 0, 1, 1, 1, 0]
}

test "the moves that save least are given up, in pairs if the cells are full" {
  expect repaired([0, 0, 1, 1, 1, 0], Limits { least: 1, most: 4 }, 1) == [0, 0, 1, 1, 1, 1]
  expect repaired([0, 0, 1, 1, 1, 0], Limits { least: 1, most: 3 }, 1) == [0, 0, 0, 1, 1, 1]
}
