// The workshop as the planner describes it. Other modules refer to a machine or a part by its
// position in the shop's list.

// Spreadsheets export nine places, as in 0.083333333 for five minutes.
pub type Hours = Decimal(9)

// `capacity` is the hours that the machine can work in a year.
pub data Machine { name: Text, capacity: Hours }

// `load` is the hours that this operation takes for a whole year's quantity.
pub data Operation { number: Int, machine: Size, load: Hours }

// `quantity` is in pieces a year.
pub data Part { name: Text, quantity: u32, routing: List<Operation> } where routing.size > 0

// A catalog has millions of operations, so a shop packs each into a word. From the top, that holds
// the machine, a flag, the number, and the millionths of an hour for one piece. If those two don't
// fit, the flag is set, and their bits hold a position in the shop's `details`.
pub data Step { bits: u64 }

pub data Detail { number: Int, load: Hours }

const time_bits = 27
const detail_bits = time_bits + 14
const has_detail: u64 = 1 << detail_bits
const machine_shift = detail_bits + 1
const units_per_millionth = 1000

// The 22 bits are no limit, since a table of that many machines by as many would take 128 TB.
pub inline fn Step.machine(self) -> Size { Size(@bits >> machine_shift) }

// All that a step says apart from its machine.
pub spec fn Step.work(self) -> Int { Int(@bits) % (1 << machine_shift) }

// The position of a step's detail, if it has one.
pub spec fn Step.detail_at(self) -> Int? {
  if @work() >= has_detail { @work() - has_detail } else { none }
}

pub spec fn Step.number(self, details: [Detail]) -> Int {
  at = @detail_at() else return @work() / (1 << time_bits)
  details.get(at)?.number else 0
}

// A step's load, in the units of Hours.
pub spec fn Step.units(self, quantity: u32, details: [Detail]) -> Int {
  at = @detail_at() else return @work() % (1 << time_bits) * units_per_millionth * quantity
  details.get(at)?.load.units else 0
}

pub inline fn Step.on(self, machine: Size) -> Step {
  claim result.machine() == machine and result.work() == @work()

  Step { bits: (u64(machine) << machine_shift) | (@bits & (2 * has_detail - 1)) }
}

// The same step, for when this many other details come before those of its own list.
pub inline fn Step.after(self, detail_count: Size) -> Step {
  claim match @detail_at() {
    none => result == self
    some(at) => if at + detail_count < has_detail {
      result.machine() == @machine() and result.detail_at() == at + detail_count
    }
  }

  if (@bits & has_detail) == 0 { self } else { Step { bits: @bits + u64(detail_count) } }
}

pub const max_number = (1 << (detail_bits - time_bits)) - 1

// The caller sees that they fit, as vector code does for a row of them at once.
pub inline fn Step.of_fields(machine: u64, number: u64, millionths: u64) -> Step {
  claim if machine < 1 << (64 - machine_shift)
      and number <= max_number
      and millionths < 1 << time_bits {
    result.machine() == machine
      and result.detail_at() is none
      and result.number([]) == number
      and every quantity: u32 { result.units(quantity, []) == quantity * millionths * 1000 }
  }

  Step { bits: (machine <<% machine_shift) | (number <<% time_bits) | millionths }
}

// Adds to `details` if the operation needs it.
pub fn Step.of(operation: Operation, quantity: u32, edit details: List<Detail>) -> Step {
  claim result.machine() == operation.machine
  claim result.number(details) == operation.number
  claim result.units(quantity, details) == operation.load.units

  // The earlier steps keep their details.
  claim (old details).is_prefix_of(details)
  claim if result.detail_at() is some(at) { at < details.size }

  Operation { number, machine, load } = operation
  millionths = load.units / max(Int(quantity) * units_per_millionth, 1)
  is_exact = millionths * Int(quantity) * units_per_millionth == load.units
  if is_exact and 0 <= number <= max_number and 0 <= millionths < 1 << time_bits {
    return Step.of_fields(0, u64(number), u64(millionths)).on(machine)
  }

  if details.size >= has_detail { panic("that many details would take 32 TB") }
  details.push(Detail { number, load })
  Step { bits: has_detail | u64(details.size - 1) }.on(machine)
}

inline fn Step.detail(self, quantity: u32, details: [Detail]) -> Detail {
  claim result.number == @number(details) and result.load.units == @units(quantity, details)

  rest = Int(@bits & (has_detail - 1))
  if (@bits & has_detail) != 0 { return details[rest] }
  units = (rest & ((1 << time_bits) - 1)) * units_per_millionth * Int(quantity)
  Detail { number: rest >> time_bits, load: Hours.units(units) }
}

// A part in a shop. Its routing is `size` of the shop's steps, from `first` on.
pub data Entry { first: Size, name_at: Size, size: u32, quantity: u32 } where size > 0

// `loads` has each machine's hours of work in a year. In `names`, a newline ends each part's name.
pub data Shop {
  machines: List<Machine>,
  loads: List<Hours>,
  parts: List<Entry> = [],
  steps: List<Step> = [],
  details: List<Detail> = [],
  names: List<u8> = [],
}

pub fn Shop.of(take machines: List<Machine>, parts: [Part]) -> Shop {
  var workshop = Shop { loads: List.filled(machines.size, Hours.units(0)), machines }
  for part in parts {
    workshop.parts.push(Entry {
      first: workshop.steps.size,
      name_at: workshop.names.size,
      size: u32(part.routing.size),
      quantity: part.quantity,
    })

    workshop.names.extend("{part.name}\n")
    for operation in part.routing {
      workshop.steps.push(Step.of(operation, part.quantity, edit workshop.details))
      workshop.loads[operation.machine] += operation.load
    }
  }

  workshop
}

pub inline fn Shop.routing(self, part: Entry) -> [Step] {
  claim result.size > 0

  @steps[part.first..part.first + part.size]
}

pub inline fn Shop.name_bytes(self, part: Entry) -> [u8] { @names[part.name_at..].cut('\n').0 }

pub fn Shop.name_of(self, part: Entry) -> Str {
  @name_bytes(part).utf8() else panic("names are text")
}

pub inline fn Shop.operation(self, part: Entry, step: Step) -> Operation {
  claim result.machine == step.machine() and result.number == step.number(@details)
  claim result.load.units == step.units(part.quantity, @details)

  Detail { number, load } = step.detail(part.quantity, @details)
  Operation { number, machine: step.machine(), load }
}

// The routings needn't be stored in the parts' order, so a walk asks for each a little before it
// gets there.
pub inline fn Shop.prefetch(self, position: Int) {
  part = @parts.get(position) else return
  @steps.prefetch(part.first)
  @steps.prefetch(part.first + part.size / 2)
  @steps.prefetch(part.first + part.size - 1)
}

pub const lookahead = 12
