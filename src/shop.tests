import ./samples { parts_of }

test "any operation comes back as it went in" (number: Int, units: Int, quantity: u32) {
  routing: List<Operation> = [Operation { number, machine: 1, load: Hours.units(units) }]
  parts: List<Part> = [Part { name: "Träger", quantity, routing }]
  expect parts_of(Shop.of(List.filled(2, Machine { name: "M", capacity: 0 }), parts)) == parts
}

test "only what doesn't fit in a stored operation needs a detail" {
  number = each(-1, 0, 16_383, 16_384)
  units = each(0, 1, 1000, 134_217_727_000, 134_217_728_000)
  operation = Operation { number, machine: (1 << 22) - 1, load: Hours.units(3 * units) }

  var details = List<Detail>()
  stored = StoredOperation.of(operation, 3, edit details)
  expect stored.machine() == operation.machine
  expect stored.on(5).number_in(details) == number
    and stored.on(5).load_in(3, details) == operation.load
  expect details.is_empty() == (0 <= number < 16_384 and units != 1 and units < 134_217_728_000)
}

test "parts may be stored in any order, but can't share a stored operation" {
  (first, size) =
    (each(0, 1, 58, 59, 60, 63, 64, 100, 128, 129, 130, 191), each(1, 2, 59, 60, 61, 64, 200))
  parts = [(60, 70), (first, size)].map(((at, count)) => Entry {
    first: at,
    name_at: 0,
    size: u32(count),
    quantity: 1,
  })

  expect has_parts_apart(parts, 391) == (first + size <= 60 or first >= 130)
}

test "a machine's load may be the most that Hours holds, and no more" {
  extra = each(0, 1)

  // With idle parts after them, the three are added up in the same batch.
  idle = List.filled(each(0, 3 * load_batches), 0)
  var packed = Packed { machines: [Machine { name: "M", capacity: 0 }] }
  for units in [Int.max_value() - 2, 1, 1 + extra] + idle {
    operation = Operation { number: 1, machine: 0, load: Hours.units(units) }
    packed.parts.push(Entry { first: packed.operations.size, name_at: 0, size: 1, quantity: 1 })
    packed.operations.push(StoredOperation.of(operation, 1, edit packed.details))
  }

  expect Shop.checked(packed)?.loads[0].units == if extra == 0 { Int.max_value() } else { none }
}
