// Shops, layouts and helpers that the tests share.
import random
import ./clusters { Cluster, sort_parts }
import ./layout { Layout, Limits }
import ./leeway { Leeway }
import ./machine_likeness { compare_machines }
import ./part_likeness { compare_parts }
import ./search { flows_of }
import ./shop { Hours, Machine, Operation, Part, Shop }
import ./today { Place }
import ./transfers { Traffic }
import ./usage { Usage }

pub const header = "part,quantity,operation,machine,hours\n"

pub fn hours(count: Int) -> Hours { Hours.units(count * 1_000_000_000) }

// A part that takes an hour a piece on each of these machines.
pub fn part_through(quantity: u32, machines: [Size]) -> Part {
  routing = List.filled_by(machines.size, at => {
    Operation { number: 10 * (at + 1), machine: machines[at], load: hours(quantity) }
  })

  Part { name: "P", quantity, routing }
}

pub fn shop_of(machine_count: Size, capacity: Int, parts: [Part]) -> Shop {
  Shop.of(
    List.filled_by(machine_count, i => Machine { name: "M{i}", capacity: hours(capacity) }),
    List.filled_by(parts.size, i => Part { ..parts[i], name: "P{i}" }),
  )
}

// The same routings on other machines.
pub fn with_machines(workshop: Shop, machines: [Machine]) -> Shop {
  Shop.of(machines, parts_of(workshop))
}

// A shop's parts, unpacked.
pub fn parts_of(workshop: Shop) -> List<Part> {
  workshop.parts.map(part => Part {
    name: workshop.name_of(part),
    quantity: part.quantity,
    routing: workshop.routing(part).map(stored => workshop.operation(part, stored)),
  })
}

// Routings may repeat a machine, quantities may be zero, and a machine may be idle.
pub fn random_shop(seed: Int, machine_count: Size, part_count: Size, max_quantity: u32) -> Shop {
  var rng = random.new(seed)
  parts = List.filled_by(part_count, _ => {
    machines = List.filled_by(1 + rng.below(6), _ => Size(rng.below(machine_count)))
    quantity = u32(rng.below(Int(max_quantity) + 1))
    Part { ..part_through(quantity % 100, machines), quantity }
  })

  shop_of(machine_count, rng.below(40), parts)
}

pub fn layout_of(cell_of: [Size], most: Size) -> Layout {
  Layout.checked(cell_of, Limits { least: 1, most }) else panic("the test's cells fit its limits")
}

// Every machine is fixed in its cell, so each step is a purchase.
pub fn all_fixed(cells: Layout) -> Leeway {
  places = cells.cell_of.map(cell => Place { cell: cell + 1, is_fixed: true })
  Leeway { places, numbers: cells.numbers_from_one(), max_moves: 0 }
}

// Puts each machine in any of `count` clusters, or in none.
fn random_clusters(seed: Int, usage: Usage, count: Size) -> List<Cluster> {
  var rng = random.new(seed), machines = List.filled(count + 1, List<u32>())
  for machine in 0..usage.machine_count { machines[rng.below(count + 1)].push(u32(machine)) }
  sort_parts(usage, machines[..count])
}

// The comparisons have to give the same answers for any clusters, so these two draw them.
pub fn likeness_in(workshop: Shop, cluster_count: Size) -> List<List<F64>> {
  usage = Usage(workshop)
  compare_machines(usage, random_clusters(workshop.operations.size, usage, cluster_count))
}

pub fn supports_in(workshop: Shop, cluster_count: Size) -> List<Int> {
  usage = Usage(workshop)
  compare_parts(usage, random_clusters(workshop.operations.size, usage, cluster_count))
}

pub fn flows_in(workshop: Shop) -> List<List<Int>> {
  flows_of(Traffic(workshop), List.filled_by(workshop.machines.size, at => Size(at)))
}
