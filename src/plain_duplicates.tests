// A plain search for duplicates, which starts afresh for each one.
import ./duplicates { Obstacle }
import ./floor { Floor, Proposal }
import ./knapsack
import ./leeway { Leeway }
import ./ruled_out { RuledOut }
import ./shop { Hours, Visit }
import ./today { Place }
import ./transfers { total_trips }

// A copy of a machine in another cell, and the trips that it would save if there were no limits.
type Opening { machine: Size, cell: Size, potential: Int, obstacle: Obstacle? }

// Lists every copy that has an obstacle, the most promising first.
pub fn all_ruled_out(shop_floor: Floor) -> List<RuledOut> {
  openings_among(shop_floor, stops_of(shop_floor)).filter_map(opening => {
    Opening { machine, cell, potential, obstacle } = opening
    RuledOut { machine, cell, potential, obstacle: try obstacle }
  })
}

// A visit, with the cells that its pieces come from and go on to.
type Stop { visit: Visit, quantity: Int, load: Hours, before: Size?, after: Size? }

fn Stop.trips_if_in(self, cell: Size) -> Int {
  arrives = @before is some(from) and from != cell
  leaves = @after is some(to) and to != cell
  @quantity * (Int(arrives) + Int(leaves))
}

// Two stops at one machine are never adjacent, so their savings add up.
fn Stop.saving(self, home: Size, cell: Size) -> Int { @trips_if_in(home) - @trips_if_in(cell) }

// The stops at each machine.
fn stops_of(shop_floor: Floor) -> List<List<Stop>> {
  cell_of = shop_floor.cells.cell_of
  var stops = List.filled(cell_of.size, List<Stop>())
  for position, part in shop_floor.workshop.parts {
    var first: Size = 0
    routing =
      shop_floor.workshop.routing(part).map(stored => shop_floor.workshop.operation(part, stored))
    for run in routing.chunks_by(operation => operation.machine) {
      end = first + run.size
      stops[run[0].machine].push(Stop {
        visit: Visit { part: position, first, end },
        quantity: part.quantity,
        load: run.sum(operation => operation.load),
        before: routing.get(first - 1).map(operation => cell_of[operation.machine]),
        after: routing.get(end).map(operation => cell_of[operation.machine]),
      })

      first = end
    }
  }

  stops
}

// Whether two copies can do these stops, by listing every load that one of them could have.
fn can_share(stops: [Stop], capacity: Hours) -> Bool {
  var loads = Set.of([0])
  for stop in stops {
    loads.extend(loads.keys().map(load => load + stop.load.units))
  }

  total = stops.sum(stop => stop.load.units)
  loads.any(load => max(load, total - load) <= capacity.units)
}

// The most that any choice saves, from a table of the best saving for each total load.
pub fn most_saved(items: [knapsack.Item], least: Int, most: Int) -> Int? {
  var by_load: List<Int?> = List.filled(most + 1, none)
  by_load[0] = 0
  for item in items {
    for load in reverse item.load..most + 1 {
      without = by_load[load - item.load] else continue
      by_load[load] = max(without + item.saving, by_load[load] else Int.min_value())
    }
  }

  by_load[least..].filter_map(saving => saving).filter(saving => saving > 0).max()
}

fn openings_among(shop_floor: Floor, stops: [List<Stop>]) -> List<Opening> {
  cells = shop_floor.cells
  is_full =
    List.filled_by(cells.cell_count, cell => cells.machines_in(cell).size == cells.limits.most)

  var found = List<Opening>()
  for machine, its_stops in stops {
    capacity = shop_floor.workshop.machines[machine].capacity
    is_swamped = not can_share(its_stops, capacity)
    for cell, potential in potentials(its_stops, cells.cell_of[machine], cells.cell_count) {
      if potential == 0 { continue }
      work = its_stops
        .filter(stop => stop.saving(cells.cell_of[machine], cell) > 0)
        .sum(stop => stop.load)
      is_needless = cells.machines_in(cell).any(other => {
        shop_floor.workshop.machines[other].name == shop_floor.workshop.machines[machine].name
          and stops[other].sum(stop => stop.load) + work <= capacity
      })

      obstacle: Obstacle? = if is_swamped {
        :too_much_work
      } else if is_needless {
        :not_needed
      } else if is_full[cell] {
        :cell_is_full
      } else {
        none
      }

      found.push(Opening { machine, cell, potential, obstacle })
    }
  }

  found.sort_by_int(opening => -opening.potential)
  found
}

// For each cell, what a copy there would save by taking every stop that gains from it.
fn potentials(stops: [Stop], home: Size, cell_count: Size) -> List<Int> {
  var by_cell = List.filled(cell_count, 0)
  for stop in stops {
    if stop.before is some(cell) { by_cell[cell] += max(stop.saving(home, cell), 0) }
    if stop.after is some(cell) and stop.after != stop.before {
      by_cell[cell] += max(stop.saving(home, cell), 0)
    }
  }

  by_cell
}

pub fn best_proposal(shop_floor: Floor) -> Proposal? {
  stops = stops_of(shop_floor)
  var best: Proposal? = none, best_saving = 0
  for opening in openings_among(shop_floor, stops) {
    if opening.potential <= best_saving { break }
    if opening.obstacle is not none { continue }

    Opening { machine, cell, .. } = opening
    home = shop_floor.cells.cell_of[machine]
    items = stops[machine].map(stop => {
      knapsack.Item { saving: stop.saving(home, cell), load: stop.load.units }
    })

    capacity = shop_floor.workshop.machines[machine].capacity.units
    overload = items.sum(item => item.load) - capacity
    chosen = knapsack.search_for(items, overload, capacity, best_saving) else continue
    best_saving = chosen.sum(at => items[at].saving)
    best = Proposal { machine, cell, visits: chosen.map(at => stops[machine][at].visit) }
  }

  best
}

// Every allowed move, as the trips that it leaves, its machine and its cell.
pub fn allowed_moves(
  shop_floor: Floor,
  own_count: Size,
  leeway: Leeway,
) -> List<(Int, Size, Size)> {
  var moves = List<(Int, Size, Size)>()
  for machine in 0..own_count {
    for cell in 0..shop_floor.cells.cell_count {
      moves.push((trips_if_moved(shop_floor, machine, cell, leeway) else continue, machine, cell))
    }
  }

  moves
}

// It's none if the machine is overloaded, or if the move breaks one of the planner's limits.
fn trips_if_moved(shop_floor: Floor, machine: Size, to: Size, leeway: Leeway) -> Int? {
  (workshop, limits) = (shop_floor.workshop, shop_floor.cells.limits)
  if workshop.loads[machine] > workshop.machines[machine].capacity { return none }

  var cell_of = copy shop_floor.cells.cell_of
  cell_of[machine] = to
  for cell in cell_of {
    if not limits.least <= cell_of.count(other => other == cell) <= limits.most { return none }
  }

  var left = List<Place>()
  for at, place in leeway.places {
    if leeway.numbers[cell_of[at]] != place.cell { left.push(place) }
  }

  if left.any(place => place.is_fixed) { return none }
  if leeway.max_moves is some(most) and left.size > most { return none }
  total_trips(workshop, cell_of)
}
