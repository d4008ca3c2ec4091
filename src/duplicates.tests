import random
import ./floor { Duplicate }
import ./plain_duplicates
import ./ruled_out { RuledOut, list_ruled_out }
import ./samples {
  all_fixed, hours, layout_of, part_through, parts_of, random_shop, shop_of, with_machines,
}
import ./shop { Part, Shop }
import ./steps { Advice, suggest }
import ./transfers { total_trips }

fn two_cells(capacity: Int, most: Size, parts: [Part]) -> Floor {
  Floor(shop_of(4, capacity, parts), layout_of([0, 0, 1, 1], most))
}

fn bought(advice: Advice) -> List<Duplicate> {
  advice.steps.map(step => if step is :buy(added) { added } else { panic("nothing may move") })
}

// The advice if no machine may move.
fn buy(edit shop_floor: Floor, max_steps: Int) -> Advice {
  suggest(edit shop_floor, max_steps, all_fixed(shop_floor.cells))
}

fn suggested(take shop_floor: Floor) -> List<Duplicate> { bought(buy(edit shop_floor, 10)) }

fn ruled_out_on(take shop_floor: Floor) -> List<RuledOut> { buy(edit shop_floor, 0).ruled_out }

test "a trip that either of two copies would save is saved once" {
  expect suggested(two_cells(99, 3, [part_through(7, [1, 2])])).map(added => added.trips_saved)
    == [7]
}

test "a copy takes only the work that fits" {
  parts = [part_through(6, [2, 1, 3]), part_through(5, [2, 1, 3]), part_through(5, [2, 1, 3])]
  first = suggested(two_cells(10, 3, parts))[0]
  expect first.proposal.visits.map(visit => visit.part) == [1, 2]
  expect first.trips_saved == 20 and first.original_load == 6 and first.copy_load == 10
}

test "a full cell and more work than two copies can do are obstacles" {
  parts = [part_through(7, [2, 1, 3])]
  expect suggested(two_cells(99, 2, parts)).is_empty()
  expect ruled_out_on(two_cells(99, 2, parts))[0]
    == RuledOut { machine: 1, cell: 1, potential: 14, obstacle: :cell_is_full }
  expect suggested(two_cells(3, 3, parts)).is_empty()
  expect ruled_out_on(two_cells(3, 3, parts))[0].obstacle == :too_much_work
}

test "a job that's too large for one copy is too much work, whether or not the cell has room" {
  workshop = shop_of(4, 5, [part_through(7, [2, 1, 3])])
  shop_floor = Floor(workshop, layout_of([0, 0, 1, 1], each(2, 3)))
  expect ruled_out_on(shop_floor).first()
    == RuledOut { machine: 1, cell: 1, potential: 14, obstacle: :too_much_work }
}

test "a second copy isn't bought for a cell where the first has the hours" {
  // Once machine 1 has a copy in the last cell, the second part could stay there for machine 0 too.
  parts = [part_through(10, [2, 0, 3]), part_through(5, [0, 1, 2]), part_through(3, [2, 1, 3])]
  cells = layout_of([0, 1, 2, 2], 5)
  var just_enough = Floor(shop_of(4, 15, parts), cells)
  advice = buy(edit just_enough, 10)
  expect bought(advice).map(added => (added.proposal.machine, added.proposal.cell))
    == [(0, 2), (1, 2)]
  expect advice.ruled_out[0]
    == RuledOut { machine: 0, cell: 2, potential: 5, obstacle: :not_needed }

  // With an hour less, it takes another.
  expect suggested(Floor(shop_of(4, 14, parts), cells)).map(added => added.proposal.machine)
    == [0, 1, 0]
}

// The model: moves the machine's operations that have a bit in `subset` to a copy. It's none if
// that overloads either one, or parts two operations that follow each other on the machine.
fn plainly_moved(shop_floor: Floor, machine: Size, subset: Int) -> List<Part>? {
  var parts = parts_of(shop_floor.workshop), bits = subset, kept = hours(0), moved = hours(0)
  for edit part in parts {
    var previous_moved: Bool? = none
    for edit operation in part.routing {
      if operation.machine != machine {
        previous_moved = none
        continue
      }

      moves = bits % 2 == 1
      if previous_moved == (not moves) { return none }
      (bits, previous_moved) = (bits / 2, moves)
      if moves { moved += operation.load } else { kept += operation.load }
      if moves { operation.machine = shop_floor.workshop.machines.size }
    }
  }

  if max(kept, moved) <= shop_floor.workshop.machines[machine].capacity { parts } else { none }
}

fn operations_on(shop_floor: Floor, machine: Size) -> Size {
  parts_of(shop_floor.workshop)
    .flat_map(part => part.routing)
    .count(operation => operation.machine == machine)
}

test "a full cell is blamed just when there's a way to share the work" (seed: u32) {
  shop_floor = Floor(random_shop(seed, 6, 5, 12), layout_of([0, 0, 1, 1, 2, 2], 2))
  for RuledOut { machine, obstacle, .. } in ruled_out_on(shop_floor) {
    subsets = List.filled_by(1 << operations_on(shop_floor, machine), subset => subset)
    can_share = subsets.any(subset => plainly_moved(shop_floor, machine, subset) is not none)
    expect obstacle == if can_share { :cell_is_full } else { :too_much_work }
  }
}

// The fewest trips with at most one duplicate, by trying every machine, cell and share of the work.
// A copy doesn't count if one that's in the cell could do its best share.
fn fewest_trips(shop_floor: Floor) -> Int {
  (workshop, cells) = (shop_floor.workshop, shop_floor.cells)
  count = workshop.machines.size
  var fewest = total_trips(workshop, cells.cell_of)
  for machine, original in workshop.machines {
    var shares = List<Shop>()
    for subset in 0..1 << operations_on(shop_floor, machine) {
      shares.push(shop_of(count + 1, 0, plainly_moved(shop_floor, machine, subset) else continue))
    }

    for cell in 0..cells.cell_count {
      present = cells.machines_in(cell)
      if present.size == cells.limits.most { continue }
      outcomes =
        shares.map(share => (total_trips(share, cells.cell_of + [cell]), share.loads[count]))
      (trips, load) = outcomes.min() else continue
      has_hours = present.any(
        other => workshop.machines[other] == original
          and workshop.loads[other] + load <= original.capacity
      )
      if not has_hours { fewest = min(fewest, trips) }
    }
  }

  fewest
}

test "each step is the best there is, until none is left" (seed: u32) {
  cells = layout_of([0, 0, 0, 1, 1, 2], 3 + seed % 2)
  var shop_floor = Floor(random_shop(seed, 6, 5, 12), cells)
  loop {
    before = total_trips(shop_floor.workshop, shop_floor.cells.cell_of)
    fewest = fewest_trips(shop_floor)
    [added] = bought(buy(edit shop_floor, 1)) else {
      expect fewest == before
      return
    }

    expect added.trips_left == fewest and added.trips_saved == before - fewest
  }
}

test "no copy of an overloaded machine saves more than its ceiling" (seed: u32, parts: u8) {
  shop_floor = Floor(random_shop(seed, 6, 1 + parts % 12, 20), layout_of([0, 0, 0, 1, 1, 2], 4))
  prospects = Prospects(shop_floor)
  for machine in 0..6 {
    if not shop_floor.workshop.is_overloaded(machine) { continue }
    for cell, ceiling in ceilings_for(machine, shop_floor, prospects) {
      if proposal_for(machine, cell, shop_floor, prospects, -1000) is some((_, saving)) {
        expect saving <= ceiling
      }
    }
  }
}

test "a ceiling counts the trips that it costs to end the overload" {
  parts = [part_through(2, [2, 1, 3])] + List.filled(4, part_through(3, [0, 1]))
  shop_floor = two_cells(9, 3, parts)
  expect ceilings_for(1, shop_floor, Prospects(shop_floor))[1] == 2 * 2 - 3
}

test "many small jobs don't hide the way to share a few large ones" {
  // The two jobs that save most can't both move, since no other large one would then fit.
  large = [part_through(600, [3, 1, 4]), part_through(500, [3, 1, 4])]
  unrelated = [part_through(1400, [1]), part_through(1300, [1])]
  parts = large[..] + unrelated + List.filled(30, part_through(2, [3, 1]))
  shop_floor = Floor(shop_of(5, 2000, parts), layout_of([0, 0, 0, 1, 1], 3))
  expect suggested(shop_floor).map(added => added.trips_saved) == [2 * 600 + 30 * 2]
}

// The advice for a machine with these jobs and this capacity, in the units of Hours. Each job saves
// its trips on a copy in cell 1, and no other step is possible.
fn advice_for(jobs: [knapsack.Item], capacity: Int) -> Advice {
  parts = jobs.map(job => {
    var part = part_through(u32(job.saving.abs()), [if job.saving < 0 { 2 } else { 1 }, 0])
    (part.routing[0].load, part.routing[1].load) = (0, Hours.units(job.load))
    part
  })

  workshop = shop_of(3, 0, parts)
  var machines = copy workshop.machines
  machines[0].capacity = Hours.units(capacity)
  var shop_floor = Floor(with_machines(workshop, machines), layout_of([0, 1, 0], 2))
  var advice = buy(edit shop_floor, 1)
  advice.ruled_out.retain(listed => listed.machine == 0)
  advice
}

// There are too many jobs to try every choice, and little to spare on either copy.
test "a copy is found for many jobs of a few sizes, just if there is one" (seed: u32) {
  var rng = random.new(seed), jobs: List<knapsack.Item> = [knapsack.Item { saving: 1, load: 0 }]
  for (count, size) in [(rng.between(1, 30), rng.between(40, 90)), (22, rng.between(2, 50))] {
    saving = rng.between(-2, 9)
    for _ in 0..count {
      jobs.push(knapsack.Item { saving, load: 2 * size + rng.below(20) / 19 })
    }
  }

  total = jobs.sum(job => job.load)
  capacity = total.ceil_div(2) + rng.below(20)
  advice = advice_for(jobs, capacity)
  if plain_duplicates.most_saved(jobs, total - capacity, capacity) is not none {
    expect advice.steps.size == 1
  } else {
    all_alike = jobs.map(job => knapsack.Item { ..job, saving: 1 })
    can_share = plain_duplicates.most_saved(all_alike, total - capacity, capacity) is not none
    expect advice.steps.is_empty()
    expect advice.ruled_out.map(listed => listed.obstacle)
      == if can_share { [] } else { [:too_much_work] }
  }
}

// The jobs are made by cutting up two machines' hours, so two copies can do them, however hard it
// is to see how.
test "a copy that exists is never denied, or passed over in silence" (seed: u32) {
  var rng = random.new(seed), jobs = List<knapsack.Item>()
  capacity = 1 << rng.between(8, 44)
  for _ in 0..2 {
    cuts = (List.filled_by(rng.below(30), _ => rng.below(capacity)) + [0, capacity]).sorted()
    for at in 1..cuts.size {
      jobs.push(knapsack.Item { saving: rng.between(1, 9), load: cuts[at] - cuts[at - 1] })
    }
  }

  advice = advice_for(jobs, capacity)
  expect not advice.steps.is_empty() or not advice.ruled_out.is_empty()
  expect advice.ruled_out.all(listed => listed.obstacle != :too_much_work)
}

test "a copy is listed if its work can be shared, but the search for one that saves gives up" {
  // The heaviest jobs just fill one copy, but those that save most are a mix of all sizes.
  var rng = random.new(1), loads = List<Int>()
  for _ in 0..20 {
    (load, part) = (rng.between(3 << 40, 4 << 40), rng.between(1 << 40, 2 << 40))
    loads.extend([load, part, load - part])
  }

  jobs = loads.map(load => knapsack.Item { saving: 1 + load % 9, load })
  advice = advice_for(jobs, loads.sum() / 2)
  expect advice.steps.is_empty()
  expect advice.ruled_out.map(listed => (listed.cell, listed.obstacle)) == [(1, :gave_up)]
}

test "a copy isn't listed just because the search gave up on beating another" {
  // Machine 0 saves as much in either cell. Its loads are even and its capacity is odd, so the
  // search can't tell that the first copy is the best.
  var rng = random.new(1)
  parts = List.filled_by(60, _ => part_through(u32(2 * rng.between(1 << 20, 1 << 21)), [1, 0, 2]))
  workshop = shop_of(4, (parts.sum(part => Int(part.quantity)) * 2 / 3) | 1, parts)
  var shop_floor = Floor(workshop, layout_of([0, 1, 2, 0], 2))
  prospects = Prospects(shop_floor)
  search = search_for_copy(shop_floor, prospects)
  expect search.best?.cell == 1
  expect search.given_up == [(0, 2)]
  expect list_ruled_out(shop_floor, prospects, Set.of(search.given_up), limit: 9)
    .all(listed => listed.machine != 0)
}
