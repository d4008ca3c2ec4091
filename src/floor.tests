import ./layout { Limits }
import ./plain_moves { places_at }
import ./samples { layout_of, part_through, parts_of, shop_of }

// Machine 1 is in cell 0. It has 30 hours of work from that cell, and some from cell 1.
fn sample(visitors: u32, capacity: Int, most: Size) -> Floor {
  parts = [part_through(30, [0, 1]), part_through(visitors, [2, 1, 3])]
  Floor(shop_of(4, capacity, parts), layout_of([0, 0, 1, 1], most))
}

fn Floor.try_adding(take self, proposal: Proposal) -> Duplicate { @add_duplicate(proposal) }

fn moving(part: Size) -> Proposal {
  Proposal { machine: 1, cell: 1, visits: [Visit { part, first: 1, end: 2 }] }
}

test "a duplicate takes over its visits, and may leave the original exactly full" {
  var after = sample(20, 30, 3)
  added = after.add_duplicate(moving(1))
  expect parts_of(after.workshop)[1].routing.map(operation => operation.machine) == [2, 4, 3]
  expect after.cells.machines_in(1) == [2, 3, 4] and added.home == 0
  expect added.trips_saved == 40 and added.trips_left == 0
  expect added.original_load == 30 and added.copy_load == 20
}

test "a harmful proposal is refused" {
  expect sample(20, 30, 2).try_adding(moving(1)) fails :no_room
  expect sample(20, 30, 3).try_adding(moving(0)) fails :saves_nothing
  expect sample(0, 30, 3).try_adding(moving(1)) fails :saves_nothing
  expect sample(20, 29, 3).try_adding(moving(1)) fails :overloads
  expect sample(31, 30, 3).try_adding(moving(1)) fails :overloads
}

test "a second copy is refused if the first could do its work" {
  parts = [part_through(20, [2, 1, 3]), part_through(10, [2, 1, 3])]
  var after = Floor(shop_of(4, 30, parts), layout_of([0, 0, 1, 1], 4))
  _ = after.add_duplicate(moving(0))
  expect after.try_adding(moving(1)) fails :not_needed
}

test "a copy takes just the listed visits, even of a part that comes back" {
  parts = [
    part_through(5, [2, 1, 1, 3, 1, 0, 2, 1]),
    part_through(7, [2, 1]),
    part_through(1, [1, 3]),
  ]
  var after = Floor(shop_of(4, 99, parts), layout_of([0, 0, 1, 1], 3))
  visits: List<Visit> = [
    Visit { part: 0, first: 7, end: 8 },
    Visit { part: 0, first: 1, end: 3 },
    Visit { part: 2, first: 0, end: 1 },
  ]
  added = after.add_duplicate(Proposal { machine: 1, cell: 1, visits })
  expect parts_of(after.workshop).map(part => part.routing.map(operation => operation.machine))
    == [[2, 4, 4, 3, 1, 0, 2, 4], [2, 1], [4, 3]]
  expect added.trips_saved == 16 and added.trips_left == 17
  expect after.workshop.loads == [5, 12, 17, 6, 16]
}

fn Floor.try_moving(
  take self,
  machine: Size,
  to: Size,
  leeway: Leeway = Leeway.unlimited(),
) -> SuggestedMove {
  @move_machine(machine, to, leeway)
}

test "a machine moves with all of its work, even the work that then costs trips" {
  var after = sample(20, 50, 3)
  moved = after.move_machine(1, 1, Leeway.unlimited())
  expect moved == SuggestedMove { machine: 1, from: 0, to: 1, trips_saved: 10, trips_left: 30 }
  expect after.cells.cell_of == [0, 1, 1, 1] and after.trips == 30
}

test "a move is refused if it saves nothing, or the machine is overloaded or a copy" {
  expect sample(15, 50, 3).try_moving(1, 1) fails :saves_nothing
  expect sample(20, 49, 3).try_moving(1, 1) fails :cannot_move

  var after = sample(20, 49, 4)
  _ = after.add_duplicate(moving(1))
  expect after.can_move(1, 1, Leeway.unlimited()) and not after.can_move(4, 0, Leeway.unlimited())
}

test "a move is refused if it breaks one of the planner's limits" {
  expect sample(20, 50, 2).try_moving(1, 1) fails :cannot_move
  pairs = Layout.checked([0, 0, 1, 1], Limits { least: 2, most: 3 }) else panic("they fit")
  expect Floor(sample(20, 50, 3).workshop, pairs).try_moving(1, 1) fails :cannot_move

  one_move = Leeway { places: places_at([7, 7, 8, 8]), numbers: [7, 8], max_moves: 1 }
  expect sample(20, 50, 3).try_moving(1, 1, one_move).trips_saved == 10
  no_moves = Leeway { ..one_move, max_moves: 0 }
  fixed = Leeway { ..one_move, places: places_at([7, 7, 8, 8], fixed: [1]) }
  expect sample(20, 50, 3).try_moving(1, 1, each(no_moves, fixed)) fails :cannot_move
}
