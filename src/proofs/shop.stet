// Why moving a stored operation changes just its own part's routing and loads.
part of shop

pub proof fn one_more_visit(visits: [Visit], done: Int) {
  require 0 <= done < visits.size
  claim every position: Size {
    every at: Size {
      is_listed(visits[..done + 1], position, at)
        == (is_listed(visits[..done], position, at)
          or (visits[done].part == position and visits[done].first <= at < visits[done].end))
    }
  }
}

proof fn one_operation_changes(
  parts: [Entry],
  operations: [StoredOperation],
  details: [Detail],
  position: Int,
  at: Int,
  moved: StoredOperation,
) {
  require are_apart(parts), every part in parts { part.first + part.size <= operations.size }
  require 0 <= position < parts.size,
    parts[position].first <= at < parts[position].first + parts[position].size
  claim every machine: Size {
    walked_load(machine, parts, operations.with_item_at(at, moved), details)
      == walked_load(machine, parts, operations, details)
        - load_on(machine, [operations[at]], parts[position].quantity, details)
        + load_on(machine, [moved], parts[position].quantity, details)
  } by {
    after = operations.with_item_at(at, moved)

    sum_differs_at(
      parts,
      position,
      part => load_on(machine, part.operations_in(after), part.quantity, details),
      part => load_on(machine, part.operations_in(operations), part.quantity, details),
    )
  }
}
