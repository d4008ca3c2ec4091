import ./layout { Layout }
import ./samples { likeness_in, part_through, random_shop, shop_of, supports_in }
import ./shop { Shop }

fn two_families() -> Shop {
  shop_of(6, 0, [part_through(1, [0, 1]), part_through(50, [0, 2, 4]), part_through(90, [3, 1])])
}

test "the busiest families found groups first" {
  supports = supports_in(two_families(), 2)
  expect family_groups(Usage(two_families()), supports, Limits { least: 1, most: 3 })
    == [[1, 3], [0, 2, 4], [5]]
}

test "alike machines are joined, and an idle one only if the limits need it" {
  likeness = likeness_in(two_families(), 2)
  expect draft_cells(lone_machines(6), likeness, Limits { least: 1, most: 3 })
    == [[0, 2, 4], [1, 3], [5]]
  expect draft_cells(lone_machines(6), likeness, Limits { least: 2, most: 3 })
    == [[0, 2, 4], [1, 3, 5]]
}

test "a draft meets any limits that can be met" (seed: u32) {
  count = 1 + Int(seed % 12)
  workshop = random_shop(seed, count, 1 + seed % 11, 9)
  likeness = likeness_in(workshop, 2)
  supports = supports_in(workshop, 2)
  for most in 1..=count + 1 {
    for least in 1..=most {
      limits = Limits { least, most }
      if not limits.can_hold(count) { continue }
      for start in [lone_machines(count), family_groups(Usage(workshop), supports, limits)] {
        expect Layout.of_groups(draft_cells(start, likeness, limits), count, limits) is not none
      }
    }
  }
}

fn plain_family_groups(workshop: Shop, supports: [Int], limits: Limits) -> List<Group> {
  var is_free = List.filled(workshop.machines.size, true), groups = List<Group>()
  for position in List.filled_by(supports.size, at => at).sorted_by(at => -supports[at]) {
    used = Set.of(workshop.routing(workshop.parts[position]).map(stored => stored.machine()))
      .keys()
      .sorted()
    free = used.filter(machine => is_free[machine])
    if 2 * free.size <= used.size or not 2 <= free.size <= limits.most { continue }
    for machine in free { is_free[machine] = false }
    groups.push(free)
  }

  groups + lone_machines(is_free.size).filter(group => is_free[group[0]])
}

test "the groups are those of trying every part in turn" (seed: u32, parts: u16) {
  workshop = random_shop(seed, 1 + seed % 60, parts % 400, 3)
  supports = workshop.parts.map(part => Int(part.quantity * part.size))
  limits = Limits { least: 1, most: 1 + seed % 7 }
  expect family_groups(Usage(workshop), supports, limits)
    == plain_family_groups(workshop, supports, limits)
}
