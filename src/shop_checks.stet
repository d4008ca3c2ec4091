// The walks that turn what a reader packed into a Shop. They take nothing on trust from the reader.
part of shop

// `taken` has a bit for each stored operation.
spec fn is_taken(taken: [u64], at: Int) -> Bool {
  0 <= at and at / 64 < taken.size and ((taken[at / 64] >> (at % 64)) & 1) == 1
}

// Sets the bits `low..high`, and returns whether they were all clear.
inline fn take_bits(edit word: u64, low: Size, high: Size) -> Bool {
  require low < high <= 64
  claim every k in 0..64 {
    (((word >> k) & 1) == 1) == ((((old word) >> k) & 1) == 1 or low <= k < high)
  }

  claim every k in 0..64 {
    if result and low <= k < high { (((old word) >> k) & 1) == 0 }
  }

  mask = (u64.max_value() <<% low) & (u64.max_value() >> (64 - high))
  were_clear = (word & mask) == 0
  word |= mask
  were_clear
}

// Takes the operations `first..end`, and returns whether they were all free.
inline fn take_operations(edit taken: [u64], first: Size, end: Size) -> Bool {
  claim if result {
    every at: Size {
      if first <= at < end {
        is_taken(taken, at) and not is_taken(old taken, at)
      } else {
        is_taken(taken, at) == is_taken(old taken, at)
      }
    }
  }

  var next = first
  while next < end {
    invariant first <= next and (next <= end or next == first)

    start = next / 64 * 64
    stop = min(end, start + 64)
    if not take_bits(edit taken[next / 64], next - start, stop - start) { return false }
    next = stop
  }

  true
}

fn has_parts_apart(parts: [Entry], operation_count: Size) -> Bool {
  claim if result { are_apart(parts) }

  var taken = List.filled(operation_count.ceil_div(64), u64(0))
  for done, part in parts {
    invariant every earlier in parts[..done] {
      every at: Size {
        if earlier.first <= at < earlier.first + earlier.size { is_taken(taken, at) }
      }
    }

    spec before = taken
    if not take_operations(edit taken, part.first, part.first + part.size) { return false }
    prove every earlier in parts[..done] {
      earlier.first + earlier.size <= part.first or part.first + part.size <= earlier.first
    } by {
      spec shared = max(earlier.first, part.first)
      prove if shared < earlier.first + earlier.size { is_taken(before, shared) }
    }
  }

  true
}

// Whether the parts `first..end` are on the shop's machines, and put these loads on them.
spec fn are_loads(loads: [Hours], packed: Packed, first: Int, end: Int) -> Bool {
  0 <= first <= end <= packed.parts.size
    and loads.size == packed.machines.size
    and (every at in first..end { fits(packed.parts[at], packed.operations, loads.size) })
    and every machine, load in loads {
      load.units
        == walked_load(machine, packed.parts[first..end], packed.operations, packed.details)
    }
}

const load_batches = 8

fn loads_of(packed: Packed) -> List<Hours>? {
  claim if result is some(loads) { are_loads(loads, packed, 0, packed.parts.size) }

  count = packed.parts.size
  by_batch = parallel.filled_by(load_batches, batch => {
    loads_between(packed, batch * count / load_batches, (batch + 1) * count / load_batches)
  })

  var loads = List.filled(packed.machines.size, Hours.units(0))
  for batch, found in by_batch {
    invariant are_loads(loads, packed, 0, batch * count / load_batches)

    more = try found
    for machine, load in more {
      loads[machine] = Hours.units(try loads[machine].units.checked_add(load.units))
    }
  }

  loads
}

fn loads_between(packed: Packed, first: Size, end: Size) -> List<Hours>? {
  require first <= end <= packed.parts.size
  claim if result is some(loads) { are_loads(loads, packed, first, end) }

  var loads = List.filled(packed.machines.size, Hours.units(0))
  for at in first..end {
    prefetch(packed.parts, packed.operations, at + lookahead)
    part = packed.parts[at]
    if not add_loads(edit loads, packed.routing(part), part.quantity, packed.details) {
      return none
    }
  }

  loads
}

// Returns false if a load is too large.
inline fn add_loads(
  edit loads: [Hours],
  routing: [StoredOperation],
  quantity: u32,
  details: [Detail],
) -> Bool {
  claim if result {
    every stored in routing { stored.machine() < loads.size }
  }

  claim if result {
    every machine, load in loads {
      load.units == (old loads)[machine].units + load_on(machine, routing, quantity, details)
    }
  }

  for stored in routing {
    load = stored.load_in(quantity, details) else return false
    edit total = loads[stored.machine()]
    total = Hours.units(total.units.checked_add(load.units) else return false)
  }

  true
}
