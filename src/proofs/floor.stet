// Why a walk of just the parts that move measures the whole shop.
part of floor

// A part with no listed visit saves nothing, and gives the copy no work.
proof fn untouched_part(
  workshop: Shop,
  position: Int,
  cell_of: [Size],
  visits: [Visit],
  to: MachineId,
) {
  require to == workshop.machines.size, every visit in visits { visit.part != position }
  claim saving_of(workshop, position, cell_of, visits, to) == 0
  claim share_of(workshop, position, visits, to) == 0

  routing = workshop.routing_at(position)
  prove rerouted(routing, position, visits, to) == routing
  prove every stored in routing { stored.machine() != to }
}

// The visits `first..end` are all of one part's so far, so they change just its term.
proof fn one_more_part(
  workshop: Shop,
  cell_of: [Size],
  visits: [Visit],
  first: Int,
  end: Int,
  to: MachineId,
) {
  require to == workshop.machines.size,
    0 <= first < end <= visits.size,
    visits[first].part < workshop.parts.size
  require every visit in visits[..first] { visit.part < visits[first].part }
  require every at in first..end { visits[at].part == visits[first].part }
  claim total_saving(workshop, cell_of, visits[..end], to)
    == total_saving(workshop, cell_of, visits[..first], to)
      + saving_of(workshop, visits[first].part, cell_of, visits[first..end], to)
  claim total_share(workshop, visits[..end], to)
    == total_share(workshop, visits[..first], to)
      + share_of(workshop, visits[first].part, visits[first..end], to)

  position = visits[first].part
  (earlier, own, both) = (visits[..first], visits[first..end], visits[..end])
  untouched_part(workshop, position, cell_of, earlier, to)
  prove every other in 0..workshop.parts.size {
    routing = workshop.routing_at(other)
    rerouted(routing, other, both, to)
      == rerouted(routing, other, if other == position { own } else { earlier }, to)
  }

  positions = range_list(0, workshop.parts.size)
  sum_differs_at(
    positions,
    position,
    at => saving_of(workshop, at, cell_of, both, to),
    at => saving_of(workshop, at, cell_of, earlier, to),
  )
  sum_differs_at(
    positions,
    position,
    at => share_of(workshop, at, both, to),
    at => share_of(workshop, at, earlier, to),
  )
}

// Giving a cell to a machine that no routing has yet changes no trip.
proof fn spare_cell_is_unused(workshop: Shop, cell_of: [Size], cell: Size) {
  require cell_of.size == workshop.machines.size
  claim walked_trips(workshop, cell_of + [cell]) == walked_trips(workshop, cell_of)

  prove every part in workshop.parts {
    cell_changes(part.operations_in(workshop.operations), cell_of + [cell])
      == cell_changes(part.operations_in(workshop.operations), cell_of)
  }
}

proof fn measure_is_right(
  before: Shop,
  after: Shop,
  cell_of: [Size],
  machine: Size,
  visits: [Visit],
) {
  require after.is_with_copy(before, machine, visits)
  claim walked_trips(before, cell_of) - walked_trips(after, cell_of)
    == total_saving(before, cell_of, visits, before.machines.size)
  claim after.loads[before.machines.size].units == total_share(before, visits, before.machines.size)

  to = before.machines.size
  prove every position, part in before.parts {
    saving_of(before, position, cell_of, visits, to)
      == part.quantity * cell_changes(part.operations_in(before.operations), cell_of)
        - part.quantity * cell_changes(part.operations_in(after.operations), cell_of)
  }

  prove every position, part in before.parts {
    share_of(before, position, visits, to)
      == load_on(to, part.operations_in(after.operations), part.quantity, after.details)
  }
}
