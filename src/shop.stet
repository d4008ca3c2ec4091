// The workshop as the planner describes it. Other modules refer to a machine or a part by its
// position in the shop's list.

// Spreadsheets export nine places, as in 0.083333333 for five minutes.
pub type Hours = Decimal(9)

// `capacity` is the hours that the machine can work in a year.
pub data Machine { name: Text, capacity: Hours }

// `load` is the hours that this operation takes for a whole year's quantity.
pub data Operation { number: Int, machine: Size, load: Hours }

// `quantity` is in pieces a year. It fills one lane of a vector when parts are compared.
pub data Part { name: Text, quantity: u32, routing: List<Operation> } where routing.size > 0

// The machines that a part visits, each once and in the shop's order.
pub fn Part.machines(self) -> List<Size> {
  var machines = @routing.map(operation => operation.machine)
  machines.sort()
  machines.dedup()
  machines
}

pub data Shop { machines: List<Machine>, parts: List<Part> }

spec fn load_on(machine: Int, routing: [Operation]) -> Int {
  routing.sum(operation => if operation.machine == machine { operation.load.units } else { 0 })
}

// The hours of work that each machine has in a year.
pub fn Shop.loads(self) -> List<Hours> {
  claim result.size == @machines.size
  claim every machine, load in result {
    load.units == @parts.sum(part => load_on(machine, part.routing))
  }

  var loads = List.filled(@machines.size, Hours.units(0))
  for part in @parts {
    for operation in part.routing { loads[operation.machine] += operation.load }
  }

  loads
}
