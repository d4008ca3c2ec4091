import ./samples { parts_of, random_shop }
import ./shop { Machine, Operation, Part }
import ./transfers { total_trips }

// Two cells have two and three busy machines. The idle ones come after the first of those.
fn sizes_with(idle: Size, least: Int, most: Int) -> List<Int> {
  cells = Layout.checked([0, 1, 0, 1, 1], Limits { least, most }) else panic("they fit")
  cell_of = with_idle(cells, [true] + List.filled(idle, false) + [true, true, true, true])
  expect cell_of[..1] + cell_of[1 + idle..] == cells.cell_of
  List.filled_by((cell_of.max() else 0) + 1, cell => Int(cell_of.count(other => other == cell)))
}

test sizes_with {
  1, 1, 3               => [2, 3, 1]
  1, 2, 3               => [3, 3]
  4, 2, 3               => [2, 3, 2, 2]
  1, 2, Int.max_value() => [3, 3]
}

test "idle machines don't change the cells of the busy ones" (seed: u32) {
  drawn = random_shop(seed, 30, 1 + seed % 20, 50)
  used = Set.of(drawn.operations.map(stored => stored.machine())).keys().sorted()
  busy = Shop.of(
    used.map(machine => drawn.machines[machine]),
    parts_of(drawn).map(part => Part {
      ..part,
      routing: part.routing.map(operation => Operation {
        ..operation,
        machine: used.find(operation.machine) else 0,
      }),
    }),
  )

  limits = Limits { least: 1, most: 4 }
  found = fresh_cells(drawn, Traffic(drawn), limits, false)
  expect used.map(machine => found[machine]) == form_cells(busy, Traffic(busy), limits).cell_of
  expect fresh_cells(drawn, Traffic(drawn), limits, true)
    == form_cells(drawn, Traffic(drawn), limits).cell_of
}
