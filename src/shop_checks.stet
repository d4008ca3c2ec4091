// The walks that turn what a reader packed into a Shop. They take nothing on trust from the reader.
part of shop

fn has_parts_apart(parts: [Entry], step_count: Size) -> Bool {
  claim if result { are_apart(parts) }

  var is_taken = List.filled(step_count, false)
  for done, part in parts {
    invariant are_apart(parts[..done])
    invariant every earlier in parts[..done] {
      earlier.first + earlier.size <= is_taken.size
        and every at in earlier.first..earlier.first + earlier.size { is_taken[at] }
    }

    if is_taken[part.first..part.first + part.size].has(true) { return false }
    prove every earlier in parts[..done] {
      earlier.first + earlier.size <= part.first or part.first + part.size <= earlier.first
    } by {
      spec shared = max(earlier.first, part.first)
      prove if shared < earlier.first + earlier.size { is_taken[shared] }
      prove if shared < part.first + part.size {
        not is_taken[part.first..part.first + part.size][shared - part.first]
      }
    }

    is_taken[part.first..part.first + part.size].fill(true)
  }

  true
}

// Whether the parts `first..end` are on the shop's machines, and put these loads on them.
spec fn are_loads(loads: [Hours], packed: Packed, first: Int, end: Int) -> Bool {
  0 <= first <= end <= packed.parts.size
    and loads.size == packed.machines.size
    and (every at in first..end { fits(packed.parts[at], packed.steps, loads.size) })
    and every machine, load in loads {
      load.units == walked_load(machine, packed.parts[first..end], packed.steps, packed.details)
    }
}

const load_batches = 8

fn loads_of(packed: Packed) -> List<Hours>? {
  claim if result is some(loads) { are_loads(loads, packed, 0, packed.parts.size) }

  count = packed.parts.size
  by_batch = parallel.filled_by(load_batches, batch => {
    loads_between(packed, batch * count / load_batches, (batch + 1) * count / load_batches)
  })

  var loads = List.filled(packed.machines.size, Hours.units(0))
  for batch, found in by_batch {
    invariant are_loads(loads, packed, 0, batch * count / load_batches)

    more = try found
    prove are_loads(more, packed, batch * count / load_batches, (batch + 1) * count / load_batches)
    spec before = loads
    for machine, load in more {
      invariant loads.size == before.size
      invariant every other, total in loads {
        total.units == before[other].units + if other < machine { more[other].units } else { 0 }
      }

      loads[machine] = Hours.units(try loads[machine].units.checked_add(load.units))
    }
  }

  loads
}

fn loads_between(packed: Packed, first: Size, end: Size) -> List<Hours>? {
  require first <= end <= packed.parts.size
  claim if result is some(loads) { are_loads(loads, packed, first, end) }

  var loads = List.filled(packed.machines.size, Hours.units(0))
  for at in first..end {
    invariant are_loads(loads, packed, first, at)

    prefetch(packed.parts, packed.steps, at + lookahead)
    part = packed.parts[at]
    if not add_loads(edit loads, packed.routing(part), part.quantity, packed.details) {
      return none
    }
  }

  loads
}

// Returns false if a load is too large.
inline fn add_loads(
  edit loads: [Hours],
  routing: [Step],
  quantity: u32,
  details: [Detail],
) -> Bool {
  claim if result {
    every step in routing { step.machine() < loads.size }
  }

  claim if result {
    every machine, load in loads {
      load.units == (old loads)[machine].units + load_on(machine, routing, quantity, details)
    }
  }

  for done, step in routing {
    invariant every machine, load in loads {
      load.units
        == (old loads)[machine].units + load_on(machine, routing[..done], quantity, details)
    }

    load = step.load_in(quantity, details) else return false
    edit total = loads[step.machine()]
    total = Hours.units(total.units.checked_add(load.units) else return false)
  }

  true
}
