import ./samples { layout_of }

fn through(machines: [Size]) -> List<StoredOperation> {
  machines.map(machine => StoredOperation { bits: 0 }.on(machine))
}

const two_or_three = Limits { least: 2, most: 3 }

test "a layout has to meet its limits" {
  expect Layout.checked([1, 0, 1, 0, 1], two_or_three)?.machines_in(1) == [0, 2, 4]
  expect Layout.checked([0, 0, 1], two_or_three) is none
  expect Layout.checked([0, 0, 0, 0], two_or_three) is none
  expect Layout.checked([0, 0, 2, 2], two_or_three) is none
}

test "a cell that's left empty closes, but can't be left too small" {
  cells = Layout.checked([0, 0, 1, 1, 2, 2], two_or_three) else panic("they fit")
  expect cells.rearranged([0, 0, 0, 2, 2, 2])?.machines_in(2) == [3, 4, 5]
  expect cells.rearranged([0, 0, 0, 1, 1, 1])?.cell_count == 3
  expect cells.rearranged([0, 0, 0, 1, 2, 2]) is none
  expect cells.rearranged([0, 0, 0, 0, 2, 2]) is none
}

test "counting a move's two cells gives the same answer as counting them all" {
  cells = Layout.checked([0, 0, 1, 1, 1, 2, 2, 2], two_or_three) else panic("they fit")
  (machine, cell) = (each(0..8), each(0..3))
  var cell_of = copy cells.cell_of
  cell_of[machine] = cell
  expect cells.with_machine_in(machine, cell) == cells.rearranged(cell_of)
}

test "cells of four or five can't hold every number of machines" {
  count = each(1..20)
  expect Limits { least: 4, most: 5 }.can_hold(count) == not [1, 2, 3, 6, 7, 11].has(count)
}

test "a part's home does most of its work, and a tie goes to where it starts" {
  cells = layout_of([0, 0, 1, 1], 2)
  expect cells.home_of(through([0, 2, 3])) == 1
  expect cells.home_of(through([2, 0, 1, 3])) == 1
  expect cells.home_of(through([0, 2, 3, 1])) == 0
}

test "groups have to hold each machine once" {
  expect Layout.of_groups([[3, 1], [0, 2]], 4, two_or_three)?.cell_of == [1, 0, 1, 0]
  expect Layout.of_groups([[3, 1], [0, 1]], 4, two_or_three) is none
  expect Layout.of_groups([[3, 1], [0, 1, 2]], 4, two_or_three) is none
}

test "a guess at a part's home doesn't change it" (first: u8, rest: List<u8>) {
  cells = layout_of([0, 0, 1, 1, 2], 2)
  routing = through(([first] + rest).map(machine => Size(machine % 5)))
  expect cells.likely_home_of(routing) == cells.home_of(routing)
}

test "a cell's misfit is its distance from the limits, unless it's closed" {
  expect List.filled_by(6, size => two_or_three.misfit(size)) == [0, 1, 0, 0, 1, 2]
}
