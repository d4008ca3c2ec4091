// The planned cells with their numbers, and any moves that lead to them from today's floor. The
// search for moves only proposes. What the planner sees is worked out and checked here.
import ./layout { Layout, Limits }
import ./leeway { Leeway, MoveLimit, is_within }
import ./shop { Shop }
import ./today { Place, Today }
import ./transfers { Traffic, walked_trips }

// A row of "Machines to move". `from` and `to` are cells' numbers.
pub data ListedMove { machine: Size, from: Size, to: Size }

// The moves that lead from today's floor to the planned cells, and what they do to the trips.
pub data Changeover {
  moves: List<ListedMove>,
  trips_today: Int,
  trips_saved: Int,  // negative if the moves add trips
}

pub type Plan {
  pub readonly cells: Layout,
  pub readonly numbers: List<Size>,      // the number of each of the cells
  pub readonly changeover: Changeover?,  // none without today's floor
  pub readonly leeway: Leeway,           // what the steps may still move
}
  claim @cells.has_no_closed_cell()

pub fn Plan.without_today(take cells: Layout) -> Plan {
  proved require cells.has_no_closed_cell()

  numbers = cells.numbers_from_one()
  Plan { cells, numbers, changeover: none, leeway: Leeway.unlimited() }
}

// Whether these moves, and no others, take the machines from their places to the planned cells.
spec fn are_moves(moves: [ListedMove], places: [Place], planned: [Size]) -> Bool {
  planned.size == places.size
    and (every at in 1..moves.size { moves[at - 1].machine < moves[at].machine })
    and (every move in moves {
      move.machine < places.size
        and move.from == places[move.machine].cell
        and move.to == planned[move.machine]
        and move.from != move.to
    })
    and every machine, place in places {
      planned[machine] == place.cell or any move in moves { move.machine == machine }
    }
}

// The number of each machine's cell.
spec fn Plan.placement(self) -> [Size] { @cells.cell_of.map(cell => @numbers.get(cell) else 0) }

// Whether the moves lead from today's floor to the cells, and the trips are those of a walk.
pub spec fn Plan.follows_from(self, places: [Place], workshop: Shop) -> Bool {
  change = @changeover else return false
  (every cell in @cells.cell_of { cell < @numbers.size })
    and (every at in 1..@numbers.size { @numbers[at - 1] < @numbers[at] })
    and are_moves(change.moves, places, @placement())
    and change.trips_today == walked_trips(workshop, places.map(place => place.cell))
    and change.trips_today - change.trips_saved == walked_trips(workshop, @cells.cell_of)
}

// Whether each fixed machine is in today's cell, and few enough of the others aren't.
pub spec fn Plan.respects(self, places: [Place], max_moves: MoveLimit) -> Bool {
  change = @changeover else return false
  change.moves.size <= (max_moves else change.moves.size) and every machine, place in places {
    if place.is_fixed { @placement().get(machine) == place.cell }
  }
}

// Whether the steps will be held to today's floor too, by this plan's numbers.
pub spec fn Plan.holds_steps_to(self, places: [Place], max_moves: MoveLimit) -> Bool {
  @leeway.places == places and @leeway.max_moves == max_moves and @leeway.numbers == @numbers
}

// The only way to make a Plan from today's floor. It's none if the arrangement breaks the size
// limits, moves a fixed machine or has too many moves.
pub fn Plan.checked(
  today: Today,
  arranged: [Size],
  traffic: Traffic,
  limits: Limits,
  max_moves: MoveLimit,
) -> Plan? {
  require arranged.size == today.places.size
  claim if result is some(made) {
    made.follows_from(today.places, traffic.workshop)
      and made.respects(today.places, max_moves)
      and made.holds_steps_to(today.places, max_moves)
      and made.cells.cell_of.size == today.places.size
      and made.cells.limits == limits
  }

  planned = numbered(arranged, today)
  numbers = Set.of(planned).keys().sorted()
  cell_of: List<Size> = planned.map(number => numbers.find(number) else panic("it's one of them"))
  cells = try Layout.checked(cell_of, limits)
  moves = try moves_between(today.places, cell_of.map(cell => numbers[cell]))
  if not is_within(moves.size, max_moves) { return none }

  trips_today = traffic.trips(today.places.map(place => place.cell))
  trips_saved = trips_today - traffic.trips(cells.cell_of)
  Plan {
    cells,
    numbers,
    changeover: Changeover { moves, trips_today, trips_saved },
    leeway: Leeway { places: today.places, numbers, max_moves },
  }
}

// The number of each machine's cell. A cell keeps its number if a machine stays in it. The others
// are numbered on from today's highest, as their first machines come up.
fn numbered(arranged: [Size], today: Today) -> List<Size> {
  var numbers = Map<Size, Size>(), highest = today.numbers.max() else 0
  for machine, cell in arranged {
    if cell == today.cell_of[machine] { numbers[cell] = today.numbers[cell] }
  }

  var planned = List<Size>()
  for cell in arranged {
    if not numbers.has(cell) {
      highest += 1
      numbers[cell] = highest
    }

    planned.push(numbers.get(cell) else panic("it's been numbered"))
  }

  planned
}

// This is none if a fixed machine would have to move.
fn moves_between(places: [Place], planned: [Size]) -> List<ListedMove>? {
  require planned.size == places.size
  claim if result is some(moves) {
    are_moves(moves, places, planned) and every machine, place in places {
      if place.is_fixed { planned[machine] == place.cell }
    }
  }

  var moves = List<ListedMove>()
  for machine, place in places {
    if planned[machine] == place.cell { continue }
    if place.is_fixed { return none }
    moves.push(ListedMove { machine, from: place.cell, to: planned[machine] })
  }

  moves
}
