// Lists the most promising copies that can't be suggested, and says why.
import ./duplicates { Obstacle, obstacle_to, proposal_for }
import ./floor { Floor }
import ./knapsack { GaveUp }
import ./largest { Largest }
import ./prospects { Prospects }

// `potential` is the trips that the copy would save if there were no limits.
pub data RuledOut { machine: Size, cell: Size, potential: Int, obstacle: Obstacle }

const max_listed = 3

// `given_up` has the machine and the cell of each copy that the search for a step gave up on.
pub fn list_ruled_out(
  shop_floor: Floor,
  prospects: Prospects,
  given_up: Set<(Size, Size)>,
  limit: Size = max_listed,
) -> List<RuledOut> {
  room = shop_floor.cells.free_places()
  var found = Largest<RuledOut>(limit)
  for machine in 0..shop_floor.workshop.machines.size {
    for cell, potential in prospects.of_machine(machine) {
      if potential <= found.bar { continue }
      if obstacle_to(machine, cell, shop_floor, prospects, room) is some(obstacle) {
        found.add(potential, RuledOut { machine, cell, potential, obstacle })
      } else if given_up.has((machine, cell))
          and still_gives_up(machine, cell, shop_floor, prospects) {
        found.add(potential, RuledOut { machine, cell, potential, obstacle: :gave_up })
      }
    }
  }

  found.into_list()
}

// A search that gave up may have been for a copy that beats another, and on an earlier floor. This
// one is for any copy that saves trips.
fn still_gives_up(machine: Size, cell: Size, shop_floor: Floor, prospects: Prospects) -> Bool {
  _ = proposal_for(machine, cell, shop_floor, prospects, 0) catch GaveUp(_) { return true }
  false
}
