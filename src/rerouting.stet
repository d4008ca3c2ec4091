// The only change that can be made to a shop, which is to give some of a machine's work to a copy.
part of shop

// The operations `first..end` of a part's routing, which are all on one machine.
pub data Visit { part: Size, first: Size, end: Size }

pub spec fn is_listed(visits: [Visit], position: Int, at: Int) -> Bool {
  any visit in visits { visit.part == position and visit.first <= at < visit.end }
}

// The routing of the part at `position`, once its steps among `visits` are on the machine `to`.
pub spec fn rerouted(routing: [Step], position: Int, visits: [Visit], to: MachineId) -> [Step] {
  range_list(0, routing.size).map(at => {
    if is_listed(visits, position, at) { routing[at].on(to) } else { routing[at] }
  })
}

pub spec fn Shop.routing_at(self, position: Int) -> [Step] {
  if @parts.get(position) is some(part) { part.steps_in(@steps) } else { [] }
}

// Whether two shops have the same parts, with the same names and quantities.
pub spec fn Shop.has_parts_of(self, other: Shop) -> Bool {
  @parts == other.parts and @details == other.details and @names == other.names
}

// Whether this is the shop `before`, with a copy of `machine` that does just these of its visits.
pub spec fn Shop.is_with_copy(self, before: Shop, machine: Size, visits: [Visit]) -> Bool {
  machine < before.machines.size < 1 << 22
    and @machines == before.machines + [before.machines[machine]]
    and @has_parts_of(before)
    and every position in 0..@parts.size {
      routing = before.routing_at(position)
      @routing_at(position) == rerouted(routing, position, visits, before.machines.size)
        and every at, step in routing {
          if is_listed(visits, position, at) { step.machine() == machine }
        }
    }
}

// The copy becomes the last machine.
pub fn Shop.add_copy(edit self, machine: Size, visits: [Visit]) {
  require machine < @machines.size < 1 << 22
  claim @is_with_copy(old self, machine, visits)

  // No work is lost or made up, and no other machine's changes.
  claim @loads[machine].units + @loads[@loads.size - 1].units == (old @loads)[machine].units
  claim every other, load in old @loads { other == machine or @loads[other] == load }

  spec before = self
  copy_id = @machines.size
  prove every part in @parts {
    load_on(copy_id, part.steps_in(@steps), part.quantity, @details) == 0
  }

  @machines.push(@machines[machine])
  @loads.push(0)
  for done, visit in visits {
    invariant every position, part in @parts {
      every at in 0..part.size {
        (was, step) = (before.steps[part.first + at], @steps[part.first + at])
        if is_listed(visits[..done], position, at) {
          was.machine() == machine and step == was.on(copy_id)
        } else {
          step == was
        }
      }
    }

    invariant @loads[machine].units + @loads[copy_id].units == before.loads[machine].units

    @move_visit(visit, machine, copy_id)
  }
}

fn Shop.move_visit(edit self, visit: Visit, from: Size, to: MachineId) {
  require from < to < @machines.size
  claim @machines == old @machines and @has_parts_of(old self) and @steps.size == old @steps.size
  claim every position, part in @parts {
    every at in 0..part.size {
      (was, step) = ((old @steps)[part.first + at], @steps[part.first + at])
      if position == visit.part and visit.first <= at < visit.end {
        was.machine() == from and step == was.on(to)
      } else {
        step == was
      }
    }
  }

  claim @loads[from].units + @loads[to].units == (old @loads)[from].units + (old @loads)[to].units
  claim every other, load in old @loads { other == from or other == to or @loads[other] == load }

  part = @parts[visit.part]
  if not visit.first <= visit.end <= part.size { panic("a visit is inside its routing") }
  for at in part.first + visit.first..part.first + visit.end {
    @move_step(visit.part, at, from, to)
  }
}

inline fn Shop.move_step(edit self, position: Size, at: Size, from: Size, to: MachineId) {
  proved require position < @parts.size
    and @parts[position].first <= at < @parts[position].first + @parts[position].size
  proved require from < to < @machines.size
  claim @machines == old @machines and @parts == old @parts
  claim @details == old @details and @names == old @names
  claim (old @steps)[at].machine() == from
  claim @steps == (old @steps).with_item_at(at, (old @steps)[at].on(to))
  claim @loads[from].units + @loads[to].units == (old @loads)[from].units + (old @loads)[to].units
  claim every other, load in old @loads { other == from or other == to or @loads[other] == load }

  (part, step) = (@parts[position], @steps[at])
  if step.machine() != from { panic("a copy takes only its original's work") }
  load = @operation(part, step).load
  proof one_step_changes(@parts, @steps, @details, position, at, step.on(to))
  @steps[at] = step.on(to)
  @loads[from] -= load
  @loads[to] += load
}
