// Why no placement has fewer moves than `fewest_moves` finds. The placement's open cells are taken
// in order, and each does no better than the first of today's cells that hasn't been counted yet.
part of today

// What the first `count` cells can keep of their own machines, are short of, and have to hold.
spec fn Today.staying(self, limits: Limits, count: Int) -> Int {
  if count <= 0 { return 0 }
  @staying(limits, count - 1) + min(size_in(@cell_of, count - 1), limits.most)
}

spec fn Today.lacking(self, limits: Limits, count: Int) -> Int {
  if count <= 0 { return 0 }
  @lacking(limits, count - 1) + max(limits.least - size_in(@cell_of, count - 1), 0)
}

spec fn Today.needed(self, limits: Limits, count: Int) -> Int {
  if count <= 0 { return 0 }
  @needed(limits, count - 1) + max(fixed_among(@places, @cell_of, count - 1), limits.least)
}

proof fn more_cells_need_more(today: Today, limits: Limits, fewer: Int, more: Int) {
  require 0 <= fewer <= more
  decreases more - fewer
  claim today.needed(limits, fewer) + more - fewer <= today.needed(limits, more)

  if fewer < more { more_cells_need_more(today, limits, fewer, more - 1) }
}

// Whether the first `count` cells can hold all of the machines, with this many moves.
spec fn Today.can_do(self, limits: Limits, count: Int, moves: Int) -> Bool {
  0 < count <= @places.size
    and @needed(limits, count) <= @places.size <= count * limits.most
    and fixed_among(@places, @cell_of, count) == 0
    and @places.size - @staying(limits, count) <= moves
    and @lacking(limits, count) <= moves
}

proof fn later_cells_are_no_better(today: Today, first: Int, later: Int) {
  require 0 <= first <= later, fixed_among(today.places, today.cell_of, first) == 0
  decreases later - first
  claim fixed_among(today.places, today.cell_of, later) == 0
  claim size_in(today.cell_of, later) <= size_in(today.cell_of, first)

  if first < later { later_cells_are_no_better(today, first, later - 1) }
}

// The same as `allows`, for an arrangement.
spec fn Today.fits(self, arranged: [Int], limits: Limits) -> Bool {
  arranged.size == @places.size and every machine, cell in arranged {
    0 <= cell
      and limits.least <= arranged.count(other => other == cell) <= limits.most
      and (cell == @cell_of[machine] or not @places[machine].is_fixed)
  }
}

// The machines in the cells before `end`, and those of them that haven't moved.
spec fn placed_before(arranged: [Int], end: Int) -> Int { arranged.count(cell => cell < end) }

spec fn stayed_before(arranged: [Int], cell_of: [Size], end: Int) -> Int {
  range_list(0, arranged.size)
    .count(machine => arranged[machine] < end and cell_of.get(machine) == arranged[machine])
}

proof fn one_cell(places: [Place], cell_of: [Size], arranged: [Int], cell: Int) {
  require arranged.size == places.size, cell_of.size == places.size
  require every machine, place in places {
    arranged[machine] == cell_of[machine] or not place.is_fixed
  }

  decreases places.size

  spec size = arranged.count(other => other == cell)
  spec stayed = stayed_before(arranged, cell_of, cell + 1) - stayed_before(arranged, cell_of, cell)
  claim placed_before(arranged, cell + 1) == placed_before(arranged, cell) + size
  claim fixed_among(places, cell_of, cell) <= stayed <= min(size, size_in(cell_of, cell))

  if places.size == 0 { return }
  last = places.size - 1
  one_cell(places[..last], cell_of[..last], arranged[..last], cell)
}

spec fn open_before(arranged: [Int], end: Int) -> Int {
  claim 0 <= result <= max(end, 0)

  if end <= 0 { 0 } else { open_before(arranged, end - 1) + Int(arranged.has(end - 1)) }
}

proof fn first_cells_are_best(today: Today, arranged: [Int], limits: Limits, end: Int) {
  require today.fits(arranged, limits), end >= 0
  decreases end

  spec count = open_before(arranged, end)
  spec placed = placed_before(arranged, end)
  spec stayed = stayed_before(arranged, today.cell_of, end)
  claim count == end or fixed_among(today.places, today.cell_of, count) == 0
  claim today.needed(limits, count) <= placed <= count * limits.most
  claim stayed <= today.staying(limits, count) and today.lacking(limits, count) <= placed - stayed

  if end == 0 { return }
  first_cells_are_best(today, arranged, limits, end - 1)
  one_cell(today.places, today.cell_of, arranged, end - 1)
  earlier = open_before(arranged, end - 1)
  if earlier < end - 1 {
    later_cells_are_no_better(today, earlier, earlier + 1)
    later_cells_are_no_better(today, earlier, end - 1)
  }
}

// A new cell's number can stand for its position, after today's cells.
spec fn Today.cell_for(self, number: Size) -> Int {
  @numbers.find(number) else (@numbers.size + number)
}

spec fn Today.arranged(self, placement: [Size]) -> [Int] {
  placement.map(number => @cell_for(number))
}

proof fn placement_fits(today: Today, placement: [Size], limits: Limits) {
  require allows(placement, today.places, limits)
  claim today.fits(today.arranged(placement), limits)
  claim every machine, place in today.places {
    (today.arranged(placement)[machine] == today.cell_of[machine])
      == (placement[machine] == place.cell)
  }
}

// The number of cells that a placement has. The last cell that this looks at is sure to be empty.
spec fn Today.end_of(self, placement: [Size]) -> Int {
  @numbers.size + placement.size + (placement.max() else 0) + 1
}

proof fn no_placement_does_better(today: Today, placement: [Size], limits: Limits) {
  require allows(placement, today.places, limits), today.places.size > 0
  claim today.can_do(
    limits,
    open_before(today.arranged(placement), today.end_of(placement)),
    machines_moved(placement, today.places),
  )
  claim every cell: Size {
    fixed_among(today.places, today.cell_of, cell) <= limits.most
  }

  (arranged, end) = (today.arranged(placement), today.end_of(placement))
  placement_fits(today, placement, limits)
  first_cells_are_best(today, arranged, limits, end)
  more_cells_need_more(today, limits, 0, open_before(arranged, end))
  prove placed_before(arranged, end) == placement.size
  prove stayed_before(arranged, today.cell_of, end)
    == placement.size - machines_moved(placement, today.places)
  prove every cell: Size {
    fixed_among(today.places, today.cell_of, cell) <= limits.most
  } by {
    one_cell(today.places, today.cell_of, arranged, cell)
  }
}
