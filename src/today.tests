import ./plain_moves { allowed_placements, is_allowed, moves_to, places_at, random_places }

fn fewest(cells: [Size], fixed: [Size], least: Int, most: Int) -> Size? {
  Today(places_at(cells, fixed)).fewest_moves(Limits { least, most })?.moves
}

test fewest {
  [1, 1, 2, 2], [], 2, 2                    => 0
  [1, 1, 1, 1, 1, 1], [], 1, 3              => 3
  [1, 1, 1, 1, 1], [], 2, 4                 => 2
  [1, 2, 3, 4], [], 2, 4                    => 2
  [1, 1, 1, 2], [], 3, 4                    => 1
  [1, 1, 1, 2], [3], 3, 4                   => 3
  [1, 1, 1, 2], [0, 3], 3, 4                => none
  [1, 1, 1, 2], [0, 1, 2], 1, 2             => none
  [1, 1, 1, 2], [0, 1, 2], 2, 3             => none
  [1, 2], [], 1, Int.max_value()            => 0
  [1], [], Int.max_value(), Int.max_value() => none
}

test "the fewest moves are those of trying every placement" (seed: u32) {
  places = random_places(seed, 1 + seed % 6)
  least = each(1..=3)
  limits = Limits { least, most: least + each(0..3) }
  expect Today(places).fewest_moves(limits)?.moves
    == allowed_placements(places, limits).map(planned => moves_to(planned, places)).min()
}

test "an outline can always be carried out" (seed: u32, sizes: [u8; 3]) {
  today = Today(random_places(seed, 1 + sizes[0] % 40))
  least = 1 + Int(sizes[1] % 6)
  limits = Limits { least, most: least + sizes[2] % 4 }
  outline = today.fewest_moves(limits) else return
  planned: List<Size> =
    today.arrange(outline, limits).map(cell => today.numbers.get(cell) else (1000 + cell))
  expect is_allowed(planned, today.places, limits)
  expect moves_to(planned, today.places) == outline.moves
}
