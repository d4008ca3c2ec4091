import ./plain_moves { places_at }
import ./samples { part_through, shop_of }

// Today the cells 7, 20 and 30 have three, two and one of the machines, and the first is fixed.
fn plan_for(arranged: [Size], max_moves: Int = 6) -> Plan? {
  today = Today(places_at([7, 7, 7, 20, 20, 30], fixed: [0]))
  traffic = Traffic(shop_of(6, 0, [part_through(10, [0, 1]), part_through(3, [2, 5])]))
  Plan.checked(today, arranged, traffic, Limits { least: 1, most: 3 }, max_moves)
}

test "a plan lists its moves in order, and what they save" {
  found = plan_for([0, 0, 2, 1, 0, 2])?.changeover else panic("it's allowed")
  expect found.moves
    == [ListedMove { machine: 2, from: 7, to: 30 }, ListedMove { machine: 4, from: 20, to: 7 }]
  expect (found.trips_today, found.trips_saved) == (3, 3)
  expect plan_for([0, 1, 0, 1, 1, 2])?.changeover?.trips_saved == -10
}

test "a cell that nobody stays in is new, and no closed cell's number is used again" {
  found = plan_for([0, 5, 2, 2, 4, 0]) else panic("it's allowed")
  expect found.numbers == [7, 31, 32, 33]
  expect found.cells.cell_of == [0, 1, 2, 2, 3, 0]
}

test "a plan can't move a fixed machine, have too many moves or overfill a cell" {
  expect plan_for([1, 0, 0, 1, 1, 2]) is none
  expect plan_for([0, 0, 2, 1, 0, 2], max_moves: 2) is not none
  expect plan_for([0, 0, 2, 1, 0, 2], max_moves: 1) is none
  expect plan_for([0, 0, 0, 0, 1, 2]) is none
}
