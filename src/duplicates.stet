// Searches for the duplicate machine that saves the most trips.
import ./floor { Floor, Proposal }
import ./knapsack { GaveUp }
import ./largest { Largest }
import ./prospects { Prospects }
import ./shop { Hours }

// A copy of a machine in another cell, and the trips that it would save if there were no limits.
type Opening { machine: Size, cell: Size, potential: Int }

pub type Obstacle = too_much_work | not_needed | cell_is_full | gave_up

// What keeps a copy out of this cell, as far as can be told without searching for its work.
pub fn obstacle_to(
  machine: Size,
  cell: Size,
  shop_floor: Floor,
  prospects: Prospects,
  room: [Int],
) -> Obstacle? {
  match prospects.sharing[machine] {
    :impossible => :too_much_work
    :unknown => :gave_up
    :possible if is_needless(machine, cell, shop_floor, prospects) => :not_needed
    :possible if room[cell] == 0 => :cell_is_full
    :possible => none
  }
}

// Lists up to `limit` of the openings that have no obstacle, the most promising first.
fn openings(shop_floor: Floor, prospects: Prospects, limit: Size) -> List<Opening> {
  room = shop_floor.cells.free_places()
  var found = Largest<Opening>(limit)
  for machine in 0..shop_floor.workshop.machines.size {
    for cell, potential in prospects.of_machine(machine) {
      if potential > found.bar and obstacle_to(machine, cell, shop_floor, prospects, room) is none {
        found.add(potential, Opening { machine, cell, potential })
      }
    }
  }

  found.into_list()
}

// Whether another copy that's already in the cell could do all of the work that's worth moving. A
// machine with a copy isn't overloaded, so a new one would take just that work.
fn is_needless(machine: Size, cell: Size, shop_floor: Floor, prospects: Prospects) -> Bool {
  if not shop_floor.has_hours_in(cell, machine, 0) { return false }
  home = shop_floor.cells.cell_of[machine]
  stops = prospects.stops_at(shop_floor, machine, shop_floor.cells.machines_in(cell)[..])
  load = stops.sum(stop => if stop.saving(home, cell) > 0 { stop.load } else { 0 })
  shop_floor.has_hours_in(cell, machine, Hours.units(load))
}

// `given_up` has the machine and the cell of each copy that may or may not beat `best`.
pub data Search { best: Proposal? = none, given_up: List<(Size, Size)> = [] }

// The first opening usually saves all that it promises, so more are only listed as they're needed.
pub fn search_for_copy(shop_floor: Floor, prospects: Prospects) -> Search {
  var search = Search {}, best_saving = 0, tried: Size = 0
  var ceilings = Map<Size, List<Int>>()
  loop {
    listed = openings(shop_floor, prospects, 16 * tried + 2)
    if listed.size == tried { return search }
    for opening in listed[tried..] {
      if opening.potential <= best_saving { return search }
      Opening { machine, cell, .. } = opening
      if shop_floor.workshop.is_overloaded(machine) {
        by_cell =
          ceilings.get_or_insert_by(machine, () => ceilings_for(machine, shop_floor, prospects))
        if by_cell[cell] <= best_saving { continue }
      }

      found = proposal_for(machine, cell, shop_floor, prospects, best_saving) catch GaveUp(_) {
        search.given_up.push((machine, cell))
        continue
      }

      (search.best, best_saving) = found else continue
    }

    tried = listed.size
  }
}

// For each cell, the most that a copy of an overloaded machine could save there. That can be far
// below its potential, since the copy may have to take work that costs trips.
//
// Suppose that a copy earned a price for each hour that it took, and paid that for each hour of the
// overload. It takes at least those hours, so it can't lose by this. It then does best with just
// the stops that pay, which is a plain sum. Any price gives a bound, and the closest comes from the
// last stop that it has to take. Few stops depend on the copy's cell, so one price does for them
// all.
fn ceilings_for(machine: Size, shop_floor: Floor, prospects: Prospects) -> List<Int> {
  (home, cell_count) = (shop_floor.cells.cell_of[machine], shop_floor.cells.cell_count)
  overload = shop_floor.workshop.overload_of(machine)
  stops = prospects.stops_at(shop_floor, machine, none)

  // These are the savings in a cell that no stop comes from or goes on to.
  items =
    stops.map(stop => knapsack.Item { saving: stop.saving(home, cell_count + 1), load: stop.load })
  last = knapsack.last_needed(items, overload)

  var anywhere = i128(last.saving) * i128(overload), nearby = List.filled(cell_count + 1, i128(0))
  for at, stop in stops {
    usual = items[at].worth_beyond(last)
    anywhere += usual
    for side, cell in [stop.before, stop.after] {
      if side == 1 and cell == stop.before { continue }
      there = knapsack.Item { saving: stop.saving(home, cell), load: stop.load }
      nearby[cell] += there.worth_beyond(last) - usual
    }
  }

  nearby[..cell_count].map(more => Int((anywhere + more) / i128(last.load)))
}

// The best work for a copy to take, and what that saves, if it's more than `to_beat`. It fails if
// the search can't tell whether there's any such work.
pub fn proposal_for(
  machine: Size,
  cell: Size,
  shop_floor: Floor,
  prospects: Prospects,
  to_beat: Int,
) -> (Proposal, Int)? fails GaveUp {
  capacity = shop_floor.workshop.machines[machine].capacity.units
  overload = shop_floor.workshop.overload_of(machine)

  // Unless it has to end an overload, a copy only takes work from parts that visit its cell.
  partners = shop_floor.cells.machines_in(cell)
  ends_overload = shop_floor.workshop.is_overloaded(machine)
  stops = prospects.stops_at(shop_floor, machine, if ends_overload { none } else { partners[..] })
  home = shop_floor.cells.cell_of[machine]
  items = stops.map(stop => knapsack.Item { saving: stop.saving(home, cell), load: stop.load })
  chosen = try knapsack.choose(items, overload, capacity, to_beat)
  (
    Proposal { machine, cell, visits: chosen.map(at => stops[at].visit) },
    chosen.sum(at => items[at].saving),
  )
}
