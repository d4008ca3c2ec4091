import ./samples { part_through, shop_of }
import ./search { flows_of }
import ./transfers { Traffic }

test "families are clusters, and a machine that they all share is in none" {
  var parts =
    List.filled_by(12, family => part_through(50, [Size(2 * family), Size(2 * family + 1)]))
  parts.append(List.filled_by(12, family => part_through(5, [Size(2 * family), 24])))
  expect close_machines(flows_of(Traffic(shop_of(26, 0, parts))))
    == List.filled_by(12, family => [u32(2 * family), u32(2 * family + 1)].list())
}

test "a part is a member of the cluster that has most of its machines" {
  usage = Usage(shop_of(5, 0, [part_through(1, [2, 0, 1, 0, 4]), part_through(1, [4])]))
  found = Clusters(usage, [[0, 1], [2, 3]])
  expect found.standing(0) == Standing { machine_count: 4, inside: 2, elsewhere: 1, cluster: 0 }
  expect found.users_of(0) == [User { part: 0, inside: 2, machine_count: 4, is_member: true }]
  expect found.users_of(1) == [User { part: 0, inside: 1, machine_count: 4, is_member: false }]
  expect found.users_of(2) == [User { part: 1, inside: 0, machine_count: 1, is_member: true }]
}
