import ./samples { parts_of }

test "any operation comes back as it went in" (number: Int, units: Int, quantity: u32) {
  routing: List<Operation> = [Operation { number, machine: 1, load: Hours.units(units) }]
  parts: List<Part> = [Part { name: "Träger", quantity, routing }]
  expect parts_of(Shop.of(List.filled(2, Machine { name: "M", capacity: 0 }), parts)) == parts
}

test "only what doesn't fit in a step needs a detail" {
  number = each(-1, 0, 16_383, 16_384)
  units = each(0, 1, 1000, 134_217_727_000, 134_217_728_000)
  operation = Operation { number, machine: (1 << 22) - 1, load: Hours.units(3 * units) }

  var details = List<Detail>()
  step = Step.of(operation, 3, edit details)
  expect step.machine() == operation.machine
  expect step.on(5).detail(3, details) == Detail { number, load: operation.load }
  expect details.is_empty() == (0 <= number < 16_384 and units != 1 and units < 134_217_728_000)
}
