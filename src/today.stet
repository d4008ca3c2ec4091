// Where the machines stand today, and the fewest of them that have to move.
part proofs/today

import ./layout { Limits }

// `cell` is the number that people know the machine's cell by.
pub data Place { cell: Size, is_fixed: Bool }

// An *arrangement* has a cell for each machine, as `cell_of` does. There a cell is a position in
// `numbers`, or any later position if it's new.
//
// The cells come in the order that they're worth keeping open: those with a fixed machine, and then
// the largest.
pub type Today {
  pub readonly places: List<Place>,
  pub readonly numbers: List<Size>,
  pub readonly cell_of: List<Size>,
}
  claim @cell_of.size == @places.size
  claim every machine, place in @places { @numbers.find(place.cell) == @cell_of[machine] }
  claim every cell in 0..@numbers.size { is_in_order(@places, @cell_of, cell) }

spec fn size_in(cell_of: [Size], cell: Int) -> Int { cell_of.count(other => other == cell) }

spec fn fixed_among(places: [Place], cell_of: [Size], cell: Int) -> Int {
  range_list(0, places.size)
    .count(machine => places[machine].is_fixed and cell_of.get(machine) == cell)
}

// Whether a cell belongs before the next one.
spec fn is_in_order(places: [Place], cell_of: [Size], cell: Int) -> Bool {
  fixed_among(places, cell_of, cell) > 0
    or (fixed_among(places, cell_of, cell + 1) == 0
      and size_in(cell_of, cell + 1) <= size_in(cell_of, cell))
}

pub fn Today.new(take places: List<Place>) -> Today {
  claim result.places == old places

  numbers = Set.of(places.map(place => place.cell)).keys().sorted_by(number => {
    inside = places.filter(place => place.cell == number)
    (not inside.any(place => place.is_fixed), -inside.size, number)
  })

  cell_of = places.map(place => Size(numbers.find(place.cell) else panic("it's one of them")))
  for cell in 0..numbers.size {
    (size, fixed) = census(places, cell_of, cell)
    (next_size, next_fixed) = census(places, cell_of, cell + 1)
    if fixed == 0 and (next_fixed > 0 or next_size > size) { panic("the cells were sorted") }
  }

  Today { places, numbers, cell_of }
}

// How many machines a cell has, and how many of those are fixed.
fn census(places: [Place], cell_of: [Size], cell: Size) -> (Size, Size) {
  require cell_of.size == places.size
  claim result.0 == size_in(cell_of, cell) and result.1 == fixed_among(places, cell_of, cell)

  var fixed: Size = 0
  for machine, place in places { fixed += Int(place.is_fixed and cell_of[machine] == cell) }
  (cell_of.count(other => other == cell), fixed)
}

fn Today.size_of(self, cell: Size) -> Size { census(@places, @cell_of, cell).0 }

fn Today.fixed_in(self, cell: Size) -> Size { census(@places, @cell_of, cell).1 }

// A *placement* has the number of each machine's cell. This says whether one meets the size limits,
// and has the fixed machines where they are today.
pub spec fn allows(placement: [Size], places: [Place], limits: Limits) -> Bool {
  placement.size == places.size and every machine, cell in placement {
    limits.least <= placement.count(other => other == cell) <= limits.most
      and (cell == places[machine].cell or not places[machine].is_fixed)
  }
}

pub spec fn machines_moved(placement: [Size], places: [Place]) -> Int {
  range_list(0, places.size).count(machine => placement.get(machine) != places[machine].cell)
}

// The limits can be met with the first `cell_count` cells, and this many moves.
pub data Outline { cell_count: Size, moves: Size }

// This is none if the fixed machines leave no way to meet the limits.
//
// For any number of cells, the first ones are the best to have. A machine has to move if it's in
// another cell or doesn't fit in its own, and one has to arrive for each that a cell is short of.
// One move can do both, so it takes whichever is more.
pub fn Today.fewest_moves(self, limits: Limits) -> Outline? {
  require @places.size > 0
  claim every placement: List<Size> {
    if allows(placement, @places, limits) {
      result is some(found) and found.moves <= machines_moved(placement, @places)
    }
  } by {
    no_placement_does_better(self, placement, limits)
  }

  count = @places.size
  var best: Outline? = none, staying = 0, lacking = 0, needed = 0
  for cell in 0..count {
    invariant staying == @staying(limits, cell)
      and lacking == @lacking(limits, cell)
      and needed == @needed(limits, cell)
    invariant 0 <= staying and lacking <= needed <= count
    invariant every fewer in 0..=cell {
      every moves: Size {
        if @can_do(limits, fewer, moves) { best is some(found) and found.moves <= moves }
      }
    }

    (size, fixed) = (@size_of(cell), @fixed_in(cell))
    if fixed > limits.most { return none }
    if max(fixed, limits.least) > count - needed {
      prove every more in cell + 1..=count { @needed(limits, more) > count }
      break
    }

    needed += max(fixed, limits.least)
    staying += min(size, limits.most)
    lacking += max(limits.least - size, 0)

    moves = max(count - staying, lacking)
    is_enough = cell + 1 >= limits.fewest_cells(count) and @fixed_in(cell + 1) == 0
    if is_enough and moves <= (best?.moves else count) {
      best = Outline { cell_count: cell + 1, moves }
    }
  }

  best
}

// An arrangement with the outline's cells and moves. It pays no heed to trips.
pub fn Today.arrange(self, outline: Outline, limits: Limits) -> List<Size> {
  // Each cell gets the places that it needs, then those for its own machines, then any that fit.
  var room = List.filled_by(outline.cell_count, cell => max(@fixed_in(cell), limits.least))
  var unplaced = @places.size - room.sum()
  for is_for_own in [true, false] {
    for cell, edit size in room {
      wanted = if is_for_own { min(@size_of(cell), limits.most) } else { limits.most }
      more = min(max(wanted - size, 0), unplaced)
      (size, unplaced) = (size + more, unplaced - more)
    }
  }

  var leaving = List<Size>()
  for is_fixed in [true, false] {
    for machine, cell in @cell_of {
      if @places[machine].is_fixed != is_fixed { continue }
      if cell < room.size and room[cell] > 0 { room[cell] -= 1 } else { leaving.push(machine) }
    }
  }

  var arranged = copy @cell_of
  for machine in leaving {
    arranged[machine] = room.find_where(size => size > 0) else panic("there's a place for each")
    room[arranged[machine]] -= 1
  }

  arranged
}
