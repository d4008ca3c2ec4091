import ./plain_moves { places_at }

// The first machine is fixed.
fn allowing(max_moves: MoveLimit) -> Leeway {
  Leeway { places: places_at([10, 10, 20], fixed: [0]), numbers: [10, 20, 21], max_moves }
}

test "a fixed machine stays in today's cell" {
  expect allowing(3).allows([0, 1, 2])
  expect not allowing(3).allows([1, 0, 1])
}

test "only the machines that are out of today's cells count as moved" {
  expect allowing(0).allows([0, 0, 1, 2])
  expect not allowing(0).allows([0, 1, 1])
  expect allowing(1).allows([0, 2, 1])
  expect not allowing(1).allows([0, 2, 0])
}

test "with no limit on moves, only the fixed machines have to stay" {
  expect allowing(none).allows([0, 2, 0])
  expect not allowing(none).allows([1, 0, 1])
}

test "without today's floor, anything may move" { expect Leeway.unlimited().allows([2, 0, 1]) }
