// Where the machines stand today, and the fewest of them that have to move.
import ./layout { Limits }

// `cell` is the number that people know the machine's cell by.
pub data Place { cell: Size, is_fixed: Bool }

// An *arrangement* has a cell for each machine, as `cell_of` does. There a cell is a position in
// `numbers`, or any later position if it's new.
//
// The cells come in the order that they're worth keeping open: those with a fixed machine, and then
// the largest.
pub type Today {
  pub readonly places: List<Place>,
  pub readonly numbers: List<Size>,
  pub readonly cell_of: List<Size>,
}

pub fn Today.new(take places: List<Place>) -> Today {
  numbers = Set.of(places.map(place => place.cell)).keys().sorted_by(number => {
    inside = places.filter(place => place.cell == number)
    (not inside.any(place => place.is_fixed), -inside.size, number)
  })

  cell_of = places.map(place => Size(numbers.find(place.cell) else panic("it's one of them")))
  Today { places, numbers, cell_of }
}

fn Today.size_of(self, cell: Size) -> Size { @cell_of.count(other => other == cell) }

fn Today.fixed_in(self, cell: Size) -> Size {
  var count: Size = 0
  for machine, place in @places { count += Int(place.is_fixed and @cell_of[machine] == cell) }
  count
}

// The limits can be met with the first `cell_count` cells, and this many moves.
pub data Outline { cell_count: Size, moves: Size }

// This is none if the fixed machines leave no way to meet the limits.
//
// For any number of cells, the first ones are the best to have. A machine has to move if it's in
// another cell or doesn't fit in its own, and one has to arrive for each that a cell is short of.
// One move can do both, so it takes whichever is more.
pub fn Today.fewest_moves(self, limits: Limits) -> Outline? {
  count = @places.size
  var best: Outline? = none, staying = 0, lacking = 0, needed = 0
  for cell in 0..count {
    (size, fixed) = (@size_of(cell), @fixed_in(cell))
    if fixed > limits.most { return none }
    if max(fixed, limits.least) > count - needed { break }
    needed += max(fixed, limits.least)
    staying += min(size, limits.most)
    lacking += max(limits.least - size, 0)

    moves = max(count - staying, lacking)
    is_enough = cell + 1 >= limits.fewest_cells(count) and @fixed_in(cell + 1) == 0
    if is_enough and moves <= (best?.moves else count) {
      best = Outline { cell_count: cell + 1, moves }
    }
  }

  best
}

// An arrangement with the outline's cells and moves. It pays no heed to trips.
pub fn Today.arrange(self, outline: Outline, limits: Limits) -> List<Size> {
  // Each cell gets the places that it needs, then those for its own machines, then any that fit.
  var room = List.filled_by(outline.cell_count, cell => max(@fixed_in(cell), limits.least))
  var unplaced = @places.size - room.sum()
  for is_for_own in [true, false] {
    for cell, edit size in room {
      wanted = if is_for_own { min(@size_of(cell), limits.most) } else { limits.most }
      more = min(max(wanted - size, 0), unplaced)
      (size, unplaced) = (size + more, unplaced - more)
    }
  }

  var leaving = List<Size>()
  for is_fixed in [true, false] {
    for machine, cell in @cell_of {
      if @places[machine].is_fixed != is_fixed { continue }
      if cell < room.size and room[cell] > 0 { room[cell] -= 1 } else { leaving.push(machine) }
    }
  }

  var arranged = copy @cell_of
  for machine in leaving {
    arranged[machine] = room.find_where(size => size > 0) else panic("there's a place for each")
    room[arranged[machine]] -= 1
  }

  arranged
}
