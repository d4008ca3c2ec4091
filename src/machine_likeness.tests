import ./samples { likeness_in, part_through, parts_of, random_shop, shop_of }
import ./shop { Part, Shop }

fn plain_likeness(parts: [Part], a: Size, b: Size) -> F64 {
  var both = 0, either = 0
  for part in parts {
    visits_a = part.routing.any(operation => operation.machine == a)
    visits_b = part.routing.any(operation => operation.machine == b)
    if visits_a and visits_b { both += part.quantity }
    if visits_a or visits_b { either += part.quantity }
  }

  if either == 0 { 0.0 } else { F64(both) / F64(either) }
}

fn plain_comparison(workshop: Shop) -> List<List<F64>> {
  (count, parts) = (workshop.machines.size, parts_of(workshop))
  List.filled_by(count, a => List.filled_by(count, b => plain_likeness(parts, a, b)))
}

test "likeness goes by pieces, and a second visit adds nothing" {
  workshop = shop_of(3, 0, [part_through(30, [0, 1, 0]), part_through(10, [1])])
  expect likeness_in(workshop, each(0..3)) == [[1.0, 0.75, 0.0], [0.75, 1.0, 0.0], [0.0, 0.0, 0.0]]
}

test "the masks give the plain version's answers" (seed: u32, parts: u8, max_quantity: u32) {
  workshop = random_shop(seed, 1 + seed % 7, parts, max_quantity)
  expect likeness_in(workshop, seed % 3) == plain_comparison(workshop)
}

test "the ends of words and vectors are counted, with the largest quantities" {
  workshop = random_shop(1, 4, each(31, 32, 33, 511, 512, 513, 4200), u32.max_value())
  expect likeness_in(workshop, each(0..3)) == plain_comparison(workshop)
}

test "rare machines are counted, with each other and with busy ones" {
  workshop = random_shop(each(0..2), 100, 100, u32.max_value())
  expect likeness_in(workshop, each(0..3)) == plain_comparison(workshop)
}
