// Counts trips between cells. A trip is one piece going from one cell to another.
import ./shop { Operation, Part }

// The yearly trips from one machine to another in a different cell.
pub data Transfer { from: Size, to: Size, trips: Int }

// How often one piece changes cells as it follows a routing.
pub spec fn cell_changes(routing: [Operation], cell_of: [Size]) -> Int {
  range_list(1, routing.size).count(step => {
    cell_of.get(routing[step - 1].machine) != cell_of.get(routing[step].machine)
  })
}

pub spec fn walked_trips(parts: [Part], cell_of: [Size]) -> Int {
  parts.sum(part => part.quantity * cell_changes(part.routing, cell_of))
}

pub fn trips_of(part: Part, cell_of: [Size]) -> Int {
  claim result == part.quantity * cell_changes(part.routing, cell_of)

  var changes = 0
  for step in 1..part.routing.size {
    if cell_of[part.routing[step - 1].machine] != cell_of[part.routing[step].machine] {
      changes += 1
    }
  }

  Int(part.quantity) * changes
}

pub fn total_trips(parts: [Part], cell_of: [Size]) -> Int {
  claim result == walked_trips(parts, cell_of)

  parts.sum(part => trips_of(part, cell_of))
}

// Lists the busiest first.
pub fn remaining(parts: [Part], cell_of: [Size]) -> List<Transfer> {
  // No trip is left out or counted twice, and no move inside a cell is listed.
  claim result.sum(transfer => transfer.trips) == walked_trips(parts, cell_of)
  claim every transfer in result { cell_of.get(transfer.from) != cell_of.get(transfer.to) }

  var by_pair = Map<(Size, Size), Int>()
  for at, part in parts {
    invariant by_pair.values().sum() == walked_trips(parts[..at], cell_of)
    invariant every pair, _ in by_pair { cell_of.get(pair.0) != cell_of.get(pair.1) }

    add_trips(edit by_pair, part, cell_of)
  }

  var listed = by_pair.map(((from, to), trips) => Transfer { from, to, trips })
  listed.sort_by(transfer => (-transfer.trips, transfer.from, transfer.to))
  listed
}

fn add_trips(edit by_pair: Map<(Size, Size), Int>, part: Part, cell_of: [Size]) {
  claim by_pair.values().sum()
    == (old by_pair).values().sum() + part.quantity * cell_changes(part.routing, cell_of)
  claim every pair, _ in by_pair {
    (old by_pair).has(pair) or cell_of.get(pair.0) != cell_of.get(pair.1)
  }

  if part.quantity == 0 { return }
  for step in 1..part.routing.size {
    invariant by_pair.values().sum()
      == (old by_pair).values().sum() + part.quantity * cell_changes(part.routing[..step], cell_of)

    (from, to) = (part.routing[step - 1].machine, part.routing[step].machine)
    if cell_of[from] != cell_of[to] { by_pair.get_or_insert((from, to), 0) += part.quantity }
  }
}
