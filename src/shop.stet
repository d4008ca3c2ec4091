// The workshop as the planner describes it. Other modules refer to a machine or a part by its
// position in the shop's list.
part rerouting, shop_checks, proofs/shop

import parallel

// Spreadsheets export nine places, as in 0.083333333 for five minutes.
pub type Hours = Decimal(9)

// `capacity` is the hours that the machine can work in a year.
pub data Machine { name: Text, capacity: Hours }

// `load` is the hours that this operation takes for a whole year's quantity.
pub data Operation { number: Int, machine: Size, load: Hours }

// The load of an operation that takes `hours` for each piece, or none if that's too large.
pub inline fn yearly_load(hours: Hours, quantity: u32) -> Hours? {
  spec exact = hours.units * quantity
  claim if result is some(load) {
    load.units == exact
  } else {
    not Int.min_value() <= exact <= Int.max_value()
  }

  Hours.units(try hours.units.checked_mul(quantity))
}

// `quantity` is in pieces a year.
pub data Part { name: Text, quantity: u32, routing: List<Operation> } where routing.size > 0

// A catalog has millions of operations, so a shop packs each into a word. From the top, that holds
// the machine, a flag, the number, and the millionths of an hour for one piece. If those two don't
// fit, the flag is set, and their bits hold a position in the shop's `details`.
pub data StoredOperation { bits: u64 }

pub data Detail { number: Int, load: Hours }

const time_bits = 27
const detail_bits = time_bits + 14
const has_detail: u64 = 1 << detail_bits
const machine_shift = detail_bits + 1
const units_per_millionth = 1000

// The 22 bits are no limit, since a table of that many machines by as many would take 128 TB.
pub type MachineId = Size where it < 1 << (64 - machine_shift)

pub inline fn StoredOperation.machine(self) -> Size { Size(@bits >> machine_shift) }

// All that a stored operation says apart from its machine.
pub spec fn StoredOperation.work(self) -> Int { Int(@bits) % (1 << machine_shift) }

// The position of its detail, if it has one.
pub spec fn StoredOperation.detail_at(self) -> Int? {
  if @work() >= has_detail { @work() - has_detail } else { none }
}

pub spec fn StoredOperation.number(self, details: [Detail]) -> Int {
  at = @detail_at() else return @work() / (1 << time_bits)
  details.get(at)?.number else 0
}

// Its load, in the units of Hours.
pub spec fn StoredOperation.units(self, quantity: u32, details: [Detail]) -> Int {
  at = @detail_at() else return @work() % (1 << time_bits) * units_per_millionth * quantity
  details.get(at)?.load.units else 0
}

pub inline fn StoredOperation.on(self, machine: MachineId) -> StoredOperation {
  claim result.machine() == machine and result.work() == @work()

  StoredOperation { bits: (u64(machine) << machine_shift) | (@bits & (2 * has_detail - 1)) }
}

// The same operation, for when this many other details come before those of its own list.
pub inline fn StoredOperation.after(self, detail_count: Size) -> StoredOperation {
  claim match @detail_at() {
    none => result == self
    some(at) => if at + detail_count < has_detail {
      result.machine() == @machine() and result.detail_at() == at + detail_count
    }
  }

  if (@bits & has_detail) == 0 { self } else { StoredOperation { bits: @bits + u64(detail_count) } }
}

pub const max_number = (1 << (detail_bits - time_bits)) - 1

// The caller sees that they fit, as vector code does for a row of them at once.
pub inline fn StoredOperation.of_fields(
  machine: u64,
  number: u64,
  millionths: u64,
) -> StoredOperation {
  claim if number <= max_number and millionths < 1 << time_bits {
    (result.machine() == machine or machine >= 1 << (64 - machine_shift))
      and result.detail_at() is none
      and result.number([]) == number
      and every quantity: u32 { result.units(quantity, []) == quantity * millionths * 1000 }
  }

  stored = StoredOperation {
    bits: (machine <<% machine_shift) | (number <<% time_bits) | millionths,
  }

  proof if number <= max_number and millionths < 1 << time_bits {
    prove stored.bits & (2 * has_detail - 1) == (number << time_bits) + millionths by bits
  }

  stored
}

// Adds to `details` if the operation needs it.
pub fn StoredOperation.of(
  operation: Operation,
  quantity: u32,
  edit details: List<Detail>,
) -> StoredOperation {
  claim result.machine() == operation.machine
  claim result.number(details) == operation.number
  claim result.units(quantity, details) == operation.load.units

  // The earlier operations keep their details.
  claim (old details).is_prefix_of(details)
  claim if result.detail_at() is some(at) { at < details.size }

  Operation { number, machine, load } = operation
  millionths = load.units / max(Int(quantity) * units_per_millionth, 1)
  is_exact = millionths * Int(quantity) * units_per_millionth == load.units
  if is_exact and 0 <= number <= max_number and 0 <= millionths < 1 << time_bits {
    return StoredOperation.of_fields(0, u64(number), u64(millionths)).on(machine)
  }

  if details.size >= has_detail { panic("that many details would take 32 TB") }
  details.push(Detail { number, load })
  StoredOperation { bits: has_detail | u64(details.size - 1) }.on(machine)
}

inline fn StoredOperation.rest(self) -> Int { Int(@bits & (has_detail - 1)) }

pub inline fn StoredOperation.number_in(self, details: [Detail]) -> Int {
  claim result == @number(details)

  if (@bits & has_detail) != 0 { details[@rest()].number } else { @rest() >> time_bits }
}

// This is none if the load is too large for Hours.
inline fn StoredOperation.load_in(self, quantity: u32, details: [Detail]) -> Hours? {
  claim if result is some(load) { load.units == @units(quantity, details) }

  if (@bits & has_detail) != 0 { return details[@rest()].load }
  millionths = @rest() & ((1 << time_bits) - 1)
  Hours.units(try millionths.checked_mul(units_per_millionth * Int(quantity)))
}

// A part in a shop. Its routing is `size` of the shop's operations, from `first` on.
pub data Entry { first: Size, name_at: Size, size: u32, quantity: u32 } where size > 0

pub spec fn Entry.operations_in(self, operations: [StoredOperation]) -> [StoredOperation] {
  if @first + @size <= operations.size { operations[@first..@first + @size] } else { [] }
}

// The load that a part's routing puts on a machine.
pub spec fn load_on(
  machine: Int,
  routing: [StoredOperation],
  quantity: u32,
  details: [Detail],
) -> Int {
  routing.sum(stored => if stored.machine() == machine {
    stored.units(quantity, details)
  } else {
    0
  })
}

pub spec fn walked_load(
  machine: Int,
  parts: [Entry],
  operations: [StoredOperation],
  details: [Detail],
) -> Int {
  parts.sum(part => load_on(machine, part.operations_in(operations), part.quantity, details))
}

spec fn are_apart(parts: [Entry]) -> Bool {
  every i, a in parts {
    every j, b in parts {
      i == j or a.first + a.size <= b.first or b.first + b.size <= a.first
    }
  }
}

spec fn fits(part: Entry, operations: [StoredOperation], machine_count: Int) -> Bool {
  part.first + part.size <= operations.size
    and every at in part.first..part.first + part.size { operations[at].machine() < machine_count }
}

// What a reader fills in to make a Shop. In `names`, a newline ends each part's name.
pub data Packed {
  machines: List<Machine> = [],
  parts: List<Entry> = [],
  operations: List<StoredOperation> = [],
  details: List<Detail> = [],
  names: List<u8> = [],
}

pub inline fn Packed.routing(self, part: Entry) -> [StoredOperation] {
  @operations[part.first..part.first + part.size]
}

// `loads` has each machine's hours of work in a year.
pub type Shop {
  pub readonly machines: List<Machine>,
  pub readonly loads: List<Hours>,
  pub readonly parts: List<Entry>,
  pub readonly operations: List<StoredOperation>,
  pub readonly details: List<Detail>,
  pub readonly names: List<u8>,
}
  claim @loads.size == @machines.size
  claim every machine, load in @loads {
    load.units == walked_load(machine, @parts, @operations, @details)
  }

  // Every operation is on one of the machines.
  claim every part in @parts { fits(part, @operations, @machines.size) }

  // No two parts share a stored operation, so one can be rerouted in place.
  claim are_apart(@parts)

// The only way to make a Shop. It's none if a machine's load is too large for Hours.
pub fn Shop.checked(take packed: Packed) -> Shop? {
  claim if result is some(workshop) {
    workshop.machines == old packed.machines
      and workshop.parts == old packed.parts
      and workshop.operations == old packed.operations
      and workshop.details == old packed.details
      and workshop.names == old packed.names
  }

  if not has_parts_apart(packed.parts, packed.operations.size) {
    panic("no two parts share a stored operation")
  }

  loads = try loads_of(packed)
  Packed { machines, parts, operations, details, names } = take packed
  Shop { machines, loads, parts, operations, details, names }
}

spec fn is_packed(
  operation: Operation,
  stored: StoredOperation,
  quantity: u32,
  details: [Detail],
) -> Bool {
  stored.machine() == operation.machine
    and stored.number(details) == operation.number
    and stored.units(quantity, details) == operation.load.units
    and (stored.detail_at() else -1) < details.size
}

// Whether an entry has this part's quantity and operations.
spec fn Entry.holds(self, part: Part, operations: [StoredOperation], details: [Detail]) -> Bool {
  @quantity == part.quantity
    and @size == part.routing.size
    and @first + @size <= operations.size
    and every at, operation in part.routing {
      is_packed(operation, operations[@first + at], @quantity, details)
    }
}

// The caller sees that no machine's load is too large for Hours.
pub fn Shop.of(take machines: List<Machine>, parts: [Part]) -> Shop {
  claim result.machines == old machines and result.parts.size == parts.size
  claim every at, part in parts {
    result.parts[at].holds(part, result.operations, result.details)
  }

  var packed = Packed { machines }
  for done, part in parts {
    invariant packed.parts.size == done

    spec first = packed.operations.size
    packed.parts.push(Entry {
      first: packed.operations.size,
      name_at: packed.names.size,
      size: u32(part.routing.size),
      quantity: part.quantity,
    })

    packed.names.extend("{part.name}\n")
    for count, operation in part.routing {
      invariant packed.operations.size == first + count
      invariant every at in 0..done {
        packed.parts[at].holds(parts[at], packed.operations, packed.details)
      }

      invariant every at in 0..count {
        is_packed(part.routing[at], packed.operations[first + at], part.quantity, packed.details)
      }

      packed.operations.push(StoredOperation.of(operation, part.quantity, edit packed.details))
    }
  }

  Shop.checked(packed) else panic("the loads fit")
}

pub inline fn Shop.routing(self, part: Entry) -> [StoredOperation] {
  claim result == part.operations_in(@operations) and result.size > 0

  @operations[part.first..part.first + part.size]
}

pub inline fn Shop.name_bytes(self, part: Entry) -> [u8] { @names[part.name_at..].cut('\n').0 }

pub fn Shop.name_of(self, part: Entry) -> Str {
  @name_bytes(part).utf8() else panic("names are text")
}

pub inline fn Shop.operation(self, part: Entry, stored: StoredOperation) -> Operation {
  claim result.machine == stored.machine() and result.number == stored.number(@details)
  claim result.load.units == stored.units(part.quantity, @details)

  load = stored.load_in(part.quantity, @details) else panic("a shop's loads fit")
  Operation { number: stored.number_in(@details), machine: stored.machine(), load }
}

// The work that a machine has beyond its capacity, in the units of Hours. It may be negative.
pub fn Shop.overload_of(self, machine: Size) -> Int {
  @loads[machine].units - @machines[machine].capacity.units
}

pub fn Shop.is_overloaded(self, machine: Size) -> Bool { @overload_of(machine) > 0 }

pub const lookahead = 12

// The routings needn't be stored in the parts' order, so a walk asks for each a little before it
// gets there.
inline fn prefetch(parts: [Entry], operations: [StoredOperation], position: Int) {
  part = parts.get(position) else return
  operations.prefetch(part.first)
  operations.prefetch(part.first + part.size / 2)
  operations.prefetch(part.first + part.size - 1)
}

pub inline fn Shop.prefetch(self, position: Int) { prefetch(@parts, @operations, position) }
