import random
import ./layout { Layout, Limits }
import ./plain_duplicates
import ./samples {
  all_fixed, hours, layout_of, part_through, parts_of, random_shop, shop_of, with_machines,
}
import ./shop { Visit }
import ./today { Place }
import ./transfers { total_trips }

fn expect_plain_advice(take shop_floor: Floor, leeway: Leeway) {
  var plain_floor = copy shop_floor
  own_count = shop_floor.workshop.machines.size
  advice = suggest(edit shop_floor, 6, leeway)
  for step in advice.steps {
    proposal = plain_duplicates.best_proposal(plain_floor) else panic("a step needs a duplicate")
    var if_bought = copy plain_floor
    added = if_bought.add_duplicate(proposal)
    as_good = plain_duplicates.allowed_moves(plain_floor, own_count, leeway)
      .filter(move => move.0 <= added.trips_left)
    its_own = as_good.filter(move => move.1 == proposal.machine and move.2 == proposal.cell)
    ends_overload = plain_floor.workshop.loads[proposal.machine] > added.capacity
    if not ends_overload and (its_own.min() else as_good.min()) is some((_, machine, cell)) {
      expect step == :move(plain_floor.move_machine(machine, cell, leeway))
    } else {
      expect step == :buy(added)
      plain_floor = if_bought
    }
  }

  expect shop_floor.trips == total_trips(shop_floor.workshop, shop_floor.cells.cell_of)
  expect advice.steps.size == 6 or plain_duplicates.best_proposal(plain_floor) is none
  expect advice.ruled_out == plain_duplicates.all_ruled_out(plain_floor).first_items(3)
}

test "the advice is that of starting afresh for each duplicate" (seed: u32, parts: u8) {
  workshop = random_shop(seed, 8, 1 + parts % 12, 9)
  cells = layout_of([0, 0, 0, 1, 1, 2, 3, 3], 3 + seed % 3)
  expect_plain_advice(Floor(workshop, cells), each(all_fixed(cells), Leeway.unlimited()))
}

test "a machine moves just when that saves as much and keeps to the limits" (seed: u32, parts: u8) {
  var rng = random.new(seed)
  least = 1 + rng.below(2)
  cell_of: List<Size> = if least == 1 { [0, 1, 1, 2, 3, 3, 3, 4] } else { [0, 0, 1, 1, 1, 2, 2, 2] }
  cells = Layout.checked(cell_of, Limits { least, most: 3 + rng.below(3) }) else panic("they fit")

  // The plan has moved two machines already.
  places = List.filled_by(8, machine => {
    is_moved = machine < 2
    cell = if is_moved { 1 + Size(rng.below(3)) } else { cell_of[machine] + 1 }
    Place { cell, is_fixed: not is_moved and rng.below(6) == 0 }
  })

  leeway = Leeway { places, numbers: cells.numbers_from_one(), max_moves: 2 + rng.below(3) }
  expect_plain_advice(Floor(random_shop(seed, 8, 1 + parts % 6, 9), cells), leeway)
}

test "so it is with several pages of parts, and machines that are just overloaded" {
  (drawn, spare) = (random_shop(each(0..2), 8, 150, 9), hours(each(-9, 0)))
  var machines = copy drawn.machines
  for at, load in drawn.loads { machines[at].capacity = load + spare }

  workshop = with_machines(drawn, machines)
  expect_plain_advice(Floor(workshop, layout_of([0, 0, 0, 1, 1, 2, 3, 3], 4)), Leeway.unlimited())
}

test "a move is seen by the parts on every page, and a loss on any page prevents it" {
  drawn = parts_of(random_shop(each(0..2), 4, 500, 9))
  workshop = shop_of(5, 9999, drawn + [part_through(1, each([4], [0, 4], [1, 4], [2, 4], [3, 4]))])
  expect_plain_advice(Floor(workshop, layout_of([0, 1, 2, 3, each(0..4)], 3)), Leeway.unlimited())
}

// Short routings and small quantities make for ties, and for moves into a copy's cell.
test "nothing is bought if any allowed move saves as much, unless it ends an overload" (seed: u32) {
  var rng = random.new(seed)
  for _ in 0..20 {
    parts = List.filled_by(2 + rng.below(8), _ => {
      machines = List.filled_by(2 + rng.below(3), _ => Size(rng.below(6)))
      part_through(u32(1 + rng.below(3)), machines)
    })

    cells = layout_of([0, 0, 1, 2, 2, 3], 3 + rng.below(4))
    expect_plain_advice(Floor(shop_of(6, 4 + rng.below(20), parts), cells), Leeway.unlimited())
  }
}

test "the move that saves most comes first, even if it joins the machine's own copy" {
  // Machine 3 has a copy in cell 2 already, so the best purchase is the one that saves a trip.
  parts = [part_through(20, [2, 3, 2]), part_through(5, [2, 3, 2]), part_through(1, [0, 1])]
  var shop_floor = Floor(shop_of(6, 99, parts), layout_of([0, 1, 2, 3, 3, 3], 3))
  visits: List<Visit> = [Visit { part: 0, first: 1, end: 2 }]
  _ = shop_floor.add_duplicate(Proposal { machine: 3, cell: 2, visits })

  var leeway = Leeway { ..all_fixed(layout_of([0, 1, 2, 3, 3, 3], 3)), max_moves: 1 }
  (leeway.places[1].is_fixed, leeway.places[3].is_fixed) = (false, false)
  expect suggest(edit shop_floor, 1, leeway).steps
    is [:move(SuggestedMove { machine: 3, to: 2, trips_saved: 10, .. })]
}
