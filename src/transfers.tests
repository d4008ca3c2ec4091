import ./samples { part_through, parts_of, random_shop, shop_of }

test "each change of cell is a trip for every piece, and so is each return" {
  parts = [part_through(10, [0, 1, 2, 2, 1]), part_through(5, [1, 2]), part_through(0, [0, 2])]
  workshop = shop_of(3, 0, parts)
  expect total_trips(workshop, [0, 0, 1]) == 25
  expect remaining(Traffic(workshop), [0, 0, 1], 9)
    == [Transfer { from: 1, to: 2, trips: 15 }, Transfer { from: 2, to: 1, trips: 10 }]
  expect remaining(Traffic(workshop), [0, 0, 0], 9).is_empty()
}

test "the counts are those of carrying each piece by hand" (seed: u32, labels: [u8; 5]) {
  workshop = random_shop(seed, 5, 6, 4)
  cell_of = labels.map(label => Size(label % 3))
  var carried = List<(Size, Size)>()
  for part in parts_of(workshop) {
    for _ in 0..part.quantity {
      var at = part.routing[0].machine
      for operation in part.routing {
        if cell_of[operation.machine] != cell_of[at] { carried.push((at, operation.machine)) }
        at = operation.machine
      }
    }
  }

  traffic = Traffic(workshop)
  listed = remaining(traffic, cell_of, 25)
  expect traffic.trips(cell_of) == carried.size
  expect listed.is_sorted_by(transfer => (-transfer.trips, transfer.from, transfer.to))
  expect remaining(traffic, cell_of, 3) == listed.first_items(3)
  expect total_trips(workshop, cell_of) == carried.size
  expect listed.size == Set.of(carried).size
  for transfer in listed {
    expect transfer.trips == carried.count(pair => pair == (Size(transfer.from), Size(transfer.to)))
  }
}

test "several batches and several tables add up" {
  parts = List.filled_by(parts_per_batch + 1, at => part_through(1 + u32(at % 2), [0, 1, 2]))
  workshop = shop_of(3, 0, parts)
  pieces = parts.sum(part => Int(part.quantity))
  expect total_trips(workshop, [0, 1, 1]) == pieces
  expect remaining(Traffic(workshop), [0, 1, 1], 9) == [Transfer { from: 0, to: 1, trips: pieces }]
}
