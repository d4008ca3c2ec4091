// Why a table of the pieces between machines adds up to a walk through the routings.
part of transfers

// Each pair of machines has its own place in a table.
proof fn place_of_pair(from: Int, to: Int, count: Int) {
  require 0 <= from, 0 <= to < count
  claim (from * count + to) / count == from and (from * count + to) % count == to
  claim every at: Size {
    if at / count == from and at % count == to { at == from * count + to }
  }
}

proof fn one_more_hop(routing: [StoredOperation], size: Int) {
  require 0 < size < routing.size
  claim every from: Size {
    every to: Size {
      hops_along(routing[..size + 1], from, to)
        == hops_along(routing[..size], from, to)
          + Int(routing[size - 1].machine() == from and routing[size].machine() == to)
    }
  }
}

// A piece's hops from one machine to those in other cells.
spec fn hops_from(routing: [StoredOperation], cell_of: [Size], from: Int) -> Int {
  range_list(0, cell_of.size).sum(to => {
    if cell_of.get(from) != cell_of.get(to) { hops_along(routing, from, to) } else { 0 }
  })
}

spec fn hops_across(routing: [StoredOperation], cell_of: [Size]) -> Int {
  range_list(0, cell_of.size).sum(from => hops_from(routing, cell_of, from))
}

// Each change of cell is a hop between just one pair of machines.
proof fn hops_add_up(routing: [StoredOperation], cell_of: [Size]) {
  require every stored in routing { stored.machine() < cell_of.size }
  decreases routing.size
  claim hops_across(routing, cell_of) == cell_changes(routing, cell_of)

  machines = range_list(0, cell_of.size)
  if routing.size <= 1 {
    prove every from in machines { hops_from(routing, cell_of, from) == 0 }
    return
  }

  earlier = routing[..routing.size - 1]
  (a, b) = (routing[routing.size - 2].machine(), routing[routing.size - 1].machine())
  hops_add_up(earlier, cell_of)
  one_more_hop(routing, routing.size - 1)
  prove every from in 0..cell_of.size {
    hops_from(routing, cell_of, from)
      == hops_from(earlier, cell_of, from) + Int(from == a and cell_of.get(a) != cell_of.get(b))
  } by {
    sum_differs_at(
      machines,
      b,
      to => if cell_of.get(from) != cell_of.get(to) { hops_along(routing, from, to) } else { 0 },
      to => if cell_of.get(from) != cell_of.get(to) { hops_along(earlier, from, to) } else { 0 },
    )
  }

  sum_differs_at(
    machines,
    a,
    from => hops_from(routing, cell_of, from),
    from => hops_from(earlier, cell_of, from),
  )
}

// A part's trips from one machine.
spec fn part_trips_from(workshop: Shop, part: Entry, cell_of: [Size], from: Int) -> Int {
  part.quantity * hops_from(part.operations_in(workshop.operations), cell_of, from)
}

proof fn row_adds_up(workshop: Shop, cell_of: [Size], from: Int) {
  claim trips_leaving(workshop, cell_of, from, cell_of.size)
    == workshop.parts.sum(part => part_trips_from(workshop, part, cell_of, from))

  machines = range_list(0, cell_of.size)
  prove every part in workshop.parts {
    part_trips_from(workshop, part, cell_of, from)
      == machines.sum(to => part_trips(workshop, part, cell_of, from, to))
  } by {
    sum_scaled(
      machines,
      part.quantity,
      to => if cell_of.get(from) != cell_of.get(to) {
        hops_along(part.operations_in(workshop.operations), from, to)
      } else {
        0
      },
      to => part_trips(workshop, part, cell_of, from, to),
    )
  }

  sum_by_rows_or_columns(
    workshop.parts,
    machines,
    (part, to) => part_trips(workshop, part, cell_of, from, to),
    part => part_trips_from(workshop, part, cell_of, from),
    to => trips_from_to(workshop, cell_of, from, to),
  )
}

spec fn part_trips(workshop: Shop, part: Entry, cell_of: [Size], from: Int, to: Int) -> Int {
  if cell_of.get(from) != cell_of.get(to) {
    part.quantity * hops_along(part.operations_in(workshop.operations), from, to)
  } else {
    0
  }
}

proof fn pairs_add_up(workshop: Shop, cell_of: [Size]) {
  require cell_of.size == workshop.machines.size
  claim trips_leaving_all(workshop, cell_of, cell_of.size) == walked_trips(workshop, cell_of)

  machines = range_list(0, cell_of.size)
  prove every from in machines {
    trips_leaving(workshop, cell_of, from, cell_of.size)
      == workshop.parts.sum(part => part_trips_from(workshop, part, cell_of, from))
  } by {
    row_adds_up(workshop, cell_of, from)
  }

  prove every part in workshop.parts {
    part.quantity * cell_changes(part.operations_in(workshop.operations), cell_of)
      == machines.sum(from => part_trips_from(workshop, part, cell_of, from))
  } by {
    routing = part.operations_in(workshop.operations)
    hops_add_up(routing, cell_of)
    sum_scaled(
      machines,
      part.quantity,
      from => hops_from(routing, cell_of, from),
      from => part_trips_from(workshop, part, cell_of, from),
    )
  }

  sum_by_rows_or_columns(
    workshop.parts,
    machines,
    (part, from) => part_trips_from(workshop, part, cell_of, from),
    part => part.quantity * cell_changes(part.operations_in(workshop.operations), cell_of),
    from => trips_leaving(workshop, cell_of, from, cell_of.size),
  )
}
