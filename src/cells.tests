import random
import ./samples { part_through, random_shop, shop_of }
import ./transfers { total_trips }

fn cells_for(workshop: Shop, limits: Limits) -> Layout {
  form_cells(workshop, Traffic(workshop), limits)
}

// Tries every way to put the remaining machines in cells.
fn fewest_trips(workshop: Shop, limits: Limits, cell_of: [Size], cell_count: Size) -> Int? {
  if cell_of.size == workshop.machines.size {
    fits = cell_of.all(cell => cell_of.count(other => other == cell) >= limits.least)
    return if fits { total_trips(workshop, cell_of) } else { none }
  }

  var found = List<Int>()
  for cell in 0..=cell_count {
    if cell_of.count(other => other == cell) == limits.most { continue }
    trips =
      fewest_trips(workshop, limits, cell_of + [cell], max(cell_count, cell + 1)) else continue
    found.push(trips)
  }

  found.min()
}

// The search isn't sure to find the best cells, so this is a benchmark of fixed shops.
test "small shops get the best cells that there are" {
  workshop = random_shop(each(0..20), 8, 10, 50)
  (least, most) = each((1, 3), (2, 4), (3, 5))
  limits = Limits { least, most }
  expect total_trips(workshop, cells_for(workshop, limits).cell_of)
    == fewest_trips(workshop, limits, [], 0)
}

test "families that are hidden among stray parts are found" {
  var rng = random.new(each(0..3))
  parts = List.filled_by(240, at => {
    if at >= 160 {
      part_through(3, List.filled_by(4, _ => Size(rng.below(40))))
    } else {
      part_through(20, List.filled_by(4, _ => Size(at % 8 + 8 * rng.below(5))))
    }
  })

  found = cells_for(shop_of(40, 0, parts), Limits { least: 1, most: 6 })
  expect found.cell_of == List.filled_by(40, machine => Size(machine % 8))
}

test "every machine gets a cell, even with no traffic" (seed: u32, sizes: [u8; 3]) {
  count = 1 + Int(sizes[0] % 10)
  least = 1 + Int(sizes[1] % 3)
  limits = Limits { least, most: least + sizes[2] % 4 }
  if not limits.can_hold(count) { return }
  expect cells_for(random_shop(seed, count, 5, seed % 3), limits).cell_of.size == count
}

test "only large cells in a large shop shorten the search" {
  expect rounds_for(1000, Limits { least: 1, most: 6 }) == 5000
  expect rounds_for(50, Limits { least: 1, most: 100 }) == 250
  expect rounds_for(1000, Limits { least: 1, most: 100 }) == 100
}
