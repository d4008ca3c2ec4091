// The only change that can be made to a shop, which is to give some of a machine's work to a copy.
part of shop

// The operations `first..end` of a part's routing, which are all on one machine.
pub data Visit { part: Size, first: Size, end: Size }

pub spec fn is_listed(visits: [Visit], position: Int, at: Int) -> Bool {
  any visit in visits { visit.part == position and visit.first <= at < visit.end }
}

// The routing of the part at `position`, once its operations among `visits` are on the machine
// `to`.
pub spec fn rerouted(
  routing: [StoredOperation],
  position: Int,
  visits: [Visit],
  to: MachineId,
) -> [StoredOperation] {
  range_list(0, routing.size).map(at => {
    if is_listed(visits, position, at) { routing[at].on(to) } else { routing[at] }
  })
}

pub spec fn Shop.routing_at(self, position: Int) -> [StoredOperation] {
  if @parts.get(position) is some(part) { part.operations_in(@operations) } else { [] }
}

// Whether two shops have the same parts, with the same names and quantities.
pub spec fn Shop.has_parts_of(self, other: Shop) -> Bool {
  @parts == other.parts and @details == other.details and @names == other.names
}

// Whether this is the shop `before`, with a copy of `machine` that does just these of its visits.
pub spec fn Shop.is_with_copy(self, before: Shop, machine: Size, visits: [Visit]) -> Bool {
  machine < before.machines.size < 1 << 22
    and @machines == before.machines + [before.machines[machine]]
    and @has_parts_of(before)
    and every position in 0..@parts.size {
      routing = before.routing_at(position)
      @routing_at(position) == rerouted(routing, position, visits, before.machines.size)
        and every at, stored in routing {
          if is_listed(visits, position, at) { stored.machine() == machine }
        }
    }
}

// The copy becomes the last machine.
pub fn Shop.add_copy(edit self, machine: Size, visits: [Visit]) {
  require machine < @machines.size < 1 << 22
  claim @is_with_copy(old self, machine, visits)

  // No work is lost or made up, and no other machine's changes.
  claim @loads[machine].units + @loads[@loads.size - 1].units == (old @loads)[machine].units
  claim every other, load in old @loads { other == machine or @loads[other] == load }

  spec before = self
  copy_id = @machines.size
  prove every part in @parts {
    load_on(copy_id, part.operations_in(@operations), part.quantity, @details) == 0
  }

  @machines.push(@machines[machine])
  @loads.push(0)
  for done, visit in visits {
    invariant every position, part in @parts {
      every at in 0..part.size {
        (was, stored) = (before.operations[part.first + at], @operations[part.first + at])
        if is_listed(visits[..done], position, at) {
          was.machine() == machine and stored == was.on(copy_id)
        } else {
          stored == was
        }
      }
    }

    invariant @loads[machine].units + @loads[copy_id].units == before.loads[machine].units

    @move_visit(visit, machine, copy_id)
  }
}

fn Shop.move_visit(edit self, visit: Visit, from: Size, to: MachineId) {
  require from < to < @machines.size
  claim @machines == old @machines
    and @has_parts_of(old self)
    and @operations.size == old @operations.size
  claim every position, part in @parts {
    every at in 0..part.size {
      (was, stored) = ((old @operations)[part.first + at], @operations[part.first + at])
      if position == visit.part and visit.first <= at < visit.end {
        was.machine() == from and stored == was.on(to)
      } else {
        stored == was
      }
    }
  }

  claim @loads[from].units + @loads[to].units == (old @loads)[from].units + (old @loads)[to].units
  claim every other, load in old @loads { other == from or other == to or @loads[other] == load }

  part = @parts[visit.part]
  if not visit.first <= visit.end <= part.size { panic("a visit is inside its routing") }
  for at in part.first + visit.first..part.first + visit.end {
    @move_operation(visit.part, at, from, to)
  }
}

inline fn Shop.move_operation(edit self, position: Size, at: Size, from: Size, to: MachineId) {
  proved require position < @parts.size
    and @parts[position].first <= at < @parts[position].first + @parts[position].size
  proved require from < to < @machines.size
  claim @machines == old @machines and @parts == old @parts
  claim @details == old @details and @names == old @names
  claim (old @operations)[at].machine() == from
  claim @operations == (old @operations).with_item_at(at, (old @operations)[at].on(to))
  claim @loads[from].units + @loads[to].units == (old @loads)[from].units + (old @loads)[to].units
  claim every other, load in old @loads { other == from or other == to or @loads[other] == load }

  (part, stored) = (@parts[position], @operations[at])
  if stored.machine() != from { panic("a copy takes only its original's work") }
  load = @operation(part, stored).load
  proof one_operation_changes(@parts, @operations, @details, position, at, stored.on(to))
  @operations[at] = stored.on(to)
  @loads[from] -= load
  @loads[to] += load
}
