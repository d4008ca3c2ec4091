import ./samples { part_through, random_shop, shop_of }

fn machine_sets(workshop: Shop) -> List<Set<Size>> {
  workshop.parts.map(part => Set.of(workshop.routing(part).map(step => step.machine())))
}

fn plain_support(workshop: Shop, sets: [Set<Size>], own: Set<Size>) -> Int {
  var support = 0
  for position, other in sets {
    shared = own.intersection(other).size
    if 2 * shared >= own.union(other).size { support += shared * workshop.parts[position].quantity }
  }

  support
}

test "parts look alike when they share half of their machines" {
  parts = [part_through(1, [0, 1, 2, 3]), part_through(10, [1, 0, 1]), part_through(100, [3, 4])]
  expect compare_parts(shop_of(5, 0, parts)) == [4 + 20, 2 + 20, 200]
}

type PartCount = Size where it <= 70

test "the vectors give the plain version's answers" (
  seed: u32,
  machines: u8,
  parts: PartCount,
  max_quantity: u32,
) {
  workshop = random_shop(seed, 1 + Int(machines), parts, max_quantity)
  sets = machine_sets(workshop)
  expect compare_parts(workshop) == sets.map(own => plain_support(workshop, sets, own))
}

test "every batch meets every tile, with the largest quantities" {
  workshop = random_shop(1, each(3, 33), 2100, u32.max_value())
  sets = machine_sets(workshop)
  supports = compare_parts(workshop)
  for position in [0, 31, 32, 255, 256, 2047, 2048, 2099] {
    expect supports[position] == plain_support(workshop, sets, sets[position])
  }
}
