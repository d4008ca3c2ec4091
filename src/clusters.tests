import ./samples { flows_in, part_through, shop_of }

test "families are clusters, and a machine that they all share is in none" {
  var parts =
    List.filled_by(12, family => part_through(50, [Size(2 * family), Size(2 * family + 1)]))
  parts.append(List.filled_by(12, family => part_through(5, [Size(2 * family), 24])))
  expect close_machines(flows_in(shop_of(26, 0, parts)))
    == List.filled_by(12, family => [u32(2 * family), u32(2 * family + 1)].list())
}

test "a part is a member of the cluster that has most of its machines, with any twins" {
  parts = [part_through(1, [2, 0, 1, 0, 4]), part_through(2, [4]), part_through(4, [4, 2, 1, 0])]
  found = sort_parts(Usage(shop_of(5, 0, parts)), [[0, 1], [2, 3]])
  expect found[0].members
    == [User { lot: Lot { part: 0, quantity: 5 }, machine_count: 4, inside: 2, elsewhere: 1 }]
  expect found[0].twins == [(2, 0)] and found[0].visitors.is_empty()
  expect found[1].visitors.map(user => (user.lot.part, user.inside)) == [(0, 1), (2, 1)]
  expect found[2].members
    == [User { lot: Lot { part: 1, quantity: 2 }, machine_count: 1, inside: 0, elsewhere: 0 }]
}

test "parts whose hashes collide are twins only if they use the same machines" {
  routings: List<List<Size>> = [[0, 1], [0, 1, 2], [0, 1], [0, 2], [2, 0, 2]]
  usage = Usage(shop_of(3, 0, routings.map(machines => part_through(1, machines))))
  members = List.filled_by(routings.size, part => {
    count = u32(usage.machines_of(part).size)
    (
      User {
        lot: Lot { part: u32(part), quantity: 1 },
        machine_count: count,
        inside: 0,
        elsewhere: 0,
      },
      u32(7),
    )
  })

  var cluster = Cluster { machines: [] }
  cluster.add_members(usage, [members[..]])
  expect cluster.twins == [(4, 3)]
}
