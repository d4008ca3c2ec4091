import random
import ./plain_duplicates { most_saved }

fn items_of(pairs: [(Int, Int)]) -> List<Item> {
  pairs.map(((saving, load)) => Item { saving, load })
}

test "it does better than the greedy choice" {
  expect choose(items_of([(7, 6), (5, 5), (5, 5)]), 0, 10, 0) == [1, 2]
}

test "work that costs trips is taken only to reach the minimum" {
  items = items_of([(9, 2), (-1, 3), (-4, 3), (0, 1)])
  expect choose(items, 0, 10, 0) == [0]
  expect choose(items, 6, 10, 0) == [0, 1, 3]
  expect choose(items, 10, 10, 0) is none
}

test "a hard case ends, with a choice that fits" {
  // Every load is even and the room is odd, so the bound is never reached.
  items = List.filled(60, Item { saving: 2, load: 2 })
  expect choose(items, 0, 61, 0)?.size == 30
}

type Drawn = List<(u8, u8)> where it.size <= 8

test "it saves as much as the best of all choices" (drawn: Drawn, minimum: u8, room: u8, bar: u8) {
  items = drawn.map(((saving, load)) => Item { saving: Int(saving % 15) - 5, load: load % 9 })
  (least, most, to_beat) = (Int(minimum % 20) - 5, Int(room % 25), Int(bar % 4))

  var savings = List<Int>(), has_fit = false
  for subset in 0..1 << items.size {
    var saving = 0, load = 0
    for position, item in items {
      if ((subset >> position) & 1) == 1 {
        (saving, load) = (saving + item.saving, load + item.load)
      }
    }

    if least <= load <= most { has_fit = true }
    if least <= load <= most and saving > to_beat { savings.push(saving) }
  }

  expect has_choice(items.map(item => item.load), least, most) == has_fit
  found = choose(items, least, most, to_beat)
  expect found == search_for(items, least, most, to_beat)
  expect found.map(chosen => chosen.sum(position => items[position].saving)) == savings.max()
  if found is some(chosen) {
    expect Set.of(chosen).size == chosen.size
    expect least <= chosen.sum(position => items[position].load) <= most
  }
}

// The search isn't sure to find the best choice among this many, so this is a benchmark of fixed
// cases. Each is a machine with up to twice its capacity in work, most of it from a few parts.
test "a few heavy items among many light ones are shared in the best way" {
  var rng = random.new(each(0..100))
  heavy_count = rng.between(3, 7)
  items = List.filled_by(40, at => {
    load = if at < heavy_count { rng.between(100, 900) } else { rng.between(1, 6) }
    Item { saving: rng.between(-load, 2 * load), load }
  })

  total = items.sum(item => item.load)
  most = total * 100 / rng.between(150, 198)
  expect choose(items, total - most, most, 0).map(chosen => chosen.sum(at => items[at].saving))
    == most_saved(items, total - most, most)
}

test "a search by totals finds the best choice, with any room between minimum and maximum" (
  seed: u32,
) {
  var rng = random.new(seed)
  (top_saving, top_load) = (rng.between(1, 20), rng.between(1, 60))
  items = List
    .filled_by(1 + rng.below(30), _ => {
      Item { saving: rng.between(-top_saving / 2, top_saving), load: rng.below(top_load) }
    })
    .filter(item => item.saving > 0 or item.load > 0)

  least = 1 + rng.below(1 + items.sum(item => item.load))
  (most, to_beat) = (least + rng.below(top_load), rng.below(2 * top_saving))
  var order = List.filled_by(items.size, at => Size(at))
  order.sort_with((a, b) => saves_more_per_load(items[a], items[b]))
  found = Knapsack(items, order, least, most).search_by_totals(to_beat)
  best = most_saved(items, least, most) else 0
  if found is some(chosen) {
    expect Set.of(chosen).size == chosen.size and least <= chosen.sum(at => items[at].load) <= most
    expect chosen.sum(at => items[at].saving) == best > to_beat
  } else {
    expect best <= to_beat
  }
}

test "with no items, a search by totals doesn't reach a minimum" {
  expect Knapsack([], [], 1, 5).search_by_totals(0) is none
}

test "jobs of about one size are settled, though no two are the same" {
  var rng = random.new(each(0..3))
  about = List.filled_by(41, _ => 100_000_000 + rng.below(100_000))
  capacity = 2_080_000_000
  expect not has_choice(about, about.sum() - capacity, capacity)

  // Each side has to take one of the two large ones.
  mixed = about[..30] + [150_000_000, 150_000_001]
  expect has_choice(mixed, mixed.sum() - 1_660_000_000, 1_660_000_000)
}
