import random
import ./samples { part_through, random_shop, shop_of, supports_in }
import ./shop { Part, Shop }

fn machine_sets(workshop: Shop) -> List<Set<Size>> {
  workshop.parts.map(part => Set.of(workshop.routing(part).map(stored => stored.machine())))
}

fn plain_support(workshop: Shop, sets: [Set<Size>], own: Set<Size>) -> Int {
  var support = 0
  for position, other in sets {
    shared = own.intersection(other).size
    if 2 * shared >= own.union(other).size { support += shared * workshop.parts[position].quantity }
  }

  support
}

test "parts look alike when they share half of their machines" {
  parts = [part_through(1, [0, 1, 2, 3]), part_through(10, [1, 0, 1]), part_through(100, [3, 4])]
  expect supports_in(shop_of(5, 0, parts), each(0..4)) == [4 + 20, 2 + 20, 200]
}

type PartCount = Size where it <= 70

test "the vectors give the plain version's answers" (
  seed: u32,
  machines: u8,
  parts: PartCount,
  max_quantity: u32,
) {
  workshop = random_shop(seed, 1 + Int(machines), parts, max_quantity)
  sets = machine_sets(workshop)
  expect supports_in(workshop, seed % 5) == sets.map(own => plain_support(workshop, sets, own))
}

test "every batch meets every tile, with the largest quantities" {
  workshop = random_shop(1, each(3, 33), 2100, u32.max_value())
  sets = machine_sets(workshop)
  supports = supports_in(workshop, each(0, 4))
  for position in [0, 31, 32, 255, 256, 2047, 2048, 2099] {
    expect supports[position] == plain_support(workshop, sets, sets[position])
  }
}

test "a part may use more machines than a byte can count" {
  var rng = random.new(1)
  parts = [20, 21, 42, 42, 43, 84, 85, 86, 127, 128, 254, 255, 256, 300].map(count => {
    part = part_through(1, List.filled_by(count, machine => Size(machine)))
    Part { ..part, quantity: u32(rng.below(1 << 32)) }
  })

  workshop = shop_of(300, 0, parts)
  sets = machine_sets(workshop)
  expect supports_in(workshop, each(0, 1, 7)) == sets.map(own => plain_support(workshop, sets, own))
}

test "there may be more look-alikes than one table holds" {
  count = entrants_per_table + 1
  usage = Usage(shop_of(2, 0, List.filled(count, part_through(3, [0, 1]))))
  entrants =
    List.filled_by(count, part => Entrant { lot: Lot { part: u32(part), quantity: 3 }, gap: 0 })
  expect compare(usage, entrants, [Seeker { part: 7, span: 0 }], [[]]) == [(7, 2 * 3 * count)]
}

test "parts with the same machines all count, however many lots they fill" {
  workshop = random_shop(1, 4, 90, each(9, 30_000))
  sets = machine_sets(workshop)
  expect supports_in(workshop, each(0..3)) == sets.map(own => plain_support(workshop, sets, own))
}
