// Counts trips between cells. A trip is one piece going from one cell to another.
import ./shop { Entry, Shop, Step }

// The yearly trips from one machine to another in a different cell.
pub data Transfer { from: Size, to: Size, trips: Int }

// How often one piece changes cells as it follows a routing.
pub spec fn cell_changes(routing: [Step], cell_of: [Size]) -> Int {
  range_list(1, routing.size).count(step => {
    cell_of.get(routing[step - 1].machine()) != cell_of.get(routing[step].machine())
  })
}

pub spec fn walked_trips(workshop: Shop, cell_of: [Size]) -> Int {
  workshop.parts.sum(part => part.quantity * cell_changes(workshop.routing(part), cell_of))
}

pub fn trips_of(workshop: Shop, part: Entry, cell_of: [Size]) -> Int {
  claim result == part.quantity * cell_changes(workshop.routing(part), cell_of)

  var changes = 0
  for step in 1..workshop.routing(part).size {
    if cell_of[workshop.routing(part)[step - 1].machine()]
        != cell_of[workshop.routing(part)[step].machine()] {
      changes += 1
    }
  }

  Int(part.quantity) * changes
}

pub fn total_trips(workshop: Shop, cell_of: [Size]) -> Int {
  claim result == walked_trips(workshop, cell_of)

  workshop.parts.sum(part => trips_of(workshop, part, cell_of))
}

// Lists the busiest first.
pub fn remaining(workshop: Shop, cell_of: [Size]) -> List<Transfer> {
  // No trip is left out or counted twice, and no move inside a cell is listed.
  claim result.sum(transfer => transfer.trips) == walked_trips(workshop, cell_of)
  claim every transfer in result { cell_of.get(transfer.from) != cell_of.get(transfer.to) }

  var by_pair = Map<(Size, Size), Int>()
  for at, part in workshop.parts {
    invariant by_pair.values().sum() == workshop.parts[..at].sum(
      done => done.quantity * cell_changes(workshop.routing(done), cell_of)
    )
    invariant every pair, _ in by_pair { cell_of.get(pair.0) != cell_of.get(pair.1) }

    add_trips(edit by_pair, workshop, part, cell_of)
  }

  var listed = by_pair.map(((from, to), trips) => Transfer { from, to, trips })
  listed.sort_by(transfer => (-transfer.trips, transfer.from, transfer.to))
  listed
}

fn add_trips(edit by_pair: Map<(Size, Size), Int>, workshop: Shop, part: Entry, cell_of: [Size]) {
  claim by_pair.values().sum()
    == (old by_pair).values().sum() + part.quantity * cell_changes(workshop.routing(part), cell_of)
  claim every pair, _ in by_pair {
    (old by_pair).has(pair) or cell_of.get(pair.0) != cell_of.get(pair.1)
  }

  if part.quantity == 0 { return }
  for step in 1..workshop.routing(part).size {
    invariant by_pair.values().sum()
      == (old by_pair).values().sum()
        + part.quantity * cell_changes(workshop.routing(part)[..step], cell_of)

    (from, to) =
      (workshop.routing(part)[step - 1].machine(), workshop.routing(part)[step].machine())
    if cell_of[from] != cell_of[to] { by_pair.get_or_insert((from, to), 0) += part.quantity }
  }
}
