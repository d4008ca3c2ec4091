import ./layout { Layout }
import ./machine_likeness { compare_machines }
import ./part_likeness { compare_parts }
import ./samples { part_through, random_clusters, random_shop, shop_of }
import ./usage { Usage }

fn supports_in(workshop: Shop) -> List<Int> {
  usage = Usage(workshop)
  compare_parts(usage, random_clusters(0, usage, 2))
}

fn two_families() -> Shop {
  shop_of(6, 0, [part_through(1, [0, 1]), part_through(50, [0, 2, 4]), part_through(90, [3, 1])])
}

test "the busiest families found groups first" {
  supports = supports_in(two_families())
  expect family_groups(two_families(), supports, Limits { least: 1, most: 3 })
    == [[1, 3], [0, 2, 4], [5]]
}

test "alike machines are joined, and an idle one only if the limits need it" {
  likeness = compare_machines(two_families())
  expect draft_cells(lone_machines(6), likeness, Limits { least: 1, most: 3 })
    == [[0, 2, 4], [1, 3], [5]]
  expect draft_cells(lone_machines(6), likeness, Limits { least: 2, most: 3 })
    == [[0, 2, 4], [1, 3, 5]]
}

test "a draft meets any limits that can be met" (seed: u32) {
  count = 1 + Int(seed % 12)
  workshop = random_shop(seed, count, 1 + seed % 11, 9)
  likeness = compare_machines(workshop)
  supports = supports_in(workshop)
  for most in 1..=count + 1 {
    for least in 1..=most {
      limits = Limits { least, most }
      if not limits.can_hold(count) { continue }
      for start in [lone_machines(count), family_groups(workshop, supports, limits)] {
        expect Layout.of_groups(draft_cells(start, likeness, limits), count, limits) is not none
      }
    }
  }
}
