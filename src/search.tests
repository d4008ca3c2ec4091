import ./layout { Layout }
import ./plain_search
import ./samples { flows_in, part_through, random_shop, shop_of }
import ./transfers { total_trips }

test "flow counts both directions, and not a stay on one machine" {
  workshop = shop_of(3, 0, [part_through(5, [0, 1, 1, 0]), part_through(2, [2, 1])])
  expect flows_in(workshop) == [[0, 10, 0], [10, 0, 2], [0, 2, 0]]
}

// Every layout that's one move, swap or merge away.
fn neighbors(cell_of: [Size]) -> List<List<Size>> {
  var found = List<List<Size>>()
  for a in 0..cell_of.size {
    for b in 0..cell_of.size {
      var moved = copy cell_of, swapped = copy cell_of
      moved[a] = cell_of[b]
      swapped.swap(a, b)
      merged = cell_of.map(cell => if cell == cell_of[a] { cell_of[b] } else { cell })
      found.extend([moved, swapped, merged])
    }
  }

  found
}

test "the result meets the limits, is no worse, and has no better neighbor" (
  seed: u32,
  sizes: [u8; 3],
) {
  (size, cell_count) = (1 + Int(sizes[0] % 3), 1 + Int(sizes[1] % 4))
  limits = Limits { least: 1 + Int(seed) % size, most: size + sizes[2] % 3 }
  count = size * cell_count
  workshop = random_shop(seed, count, 8, 20)
  draft = List.filled_by(cell_count, cell => List.filled_by(size, at => Size(cell * size + at)))

  groups = improve(draft, flows_in(workshop), limits, each(0, 5), seed)
  found = Layout.of_groups(groups, count, limits) else panic("the search broke the limits")
  trips = total_trips(workshop, found.cell_of)
  expect trips <= total_trips(workshop, List.filled_by(count, machine => Size(machine / size)))
  for other in neighbors(found.cell_of) {
    if other.all(cell => limits.least <= other.count(same => same == cell) <= limits.most) {
      expect total_trips(workshop, other) >= trips
    }
  }
}

test "reshuffling reaches cells that no change leads to" {
  parts = [part_through(9, [0, 1, 2, 0]), part_through(9, [3, 4, 5, 3])]
  flows = flows_in(shop_of(6, 0, parts))
  pairs: List<Group> = [[0, 1], [2, 3], [4, 5]]
  limits = Limits { least: 2, most: 3 }
  expect improve(pairs, flows, limits, 0, 1).size == 3
  expect improve(pairs, flows, limits, 20, 1).map(cell => cell.sorted()).sorted()
    == [[0, 1, 2], [3, 4, 5]]
}

// Small quantities make many ties, which both searches have to break in the same way.
test "it makes the plain search's changes" (seed: u32, sizes: [u8; 4]) {
  (size, cell_count) = (1 + Int(sizes[0] % 4), 1 + Int(sizes[1] % 20))
  limits = Limits { least: 1 + Int(seed) % size, most: size + sizes[2] % 4 }
  workshop = random_shop(seed, size * cell_count, sizes[3] % 60, each(1, u32.max_value()))
  flows = flows_in(workshop)
  draft = List.filled_by(cell_count, cell => List.filled_by(size, at => Size(cell * size + at)))
  expect improve(draft, flows, limits, 12, seed)
    == plain_search.improve(draft, flows, limits, 12, seed)
}
