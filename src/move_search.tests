import ./layout { Limits }
import ./plain_moves { places_at }
import ./samples { flows_in, part_through, shop_of }
import ./today { Today }

test "shaking reaches cells that no shift leads to, unless its effort is spent" {
  flows = flows_in(shop_of(6, 0, [part_through(9, [0, 1, 2, 0]), part_through(9, [3, 4, 5, 3])]))
  today = Today(places_at([1, 1, 2, 2, 3, 3]))
  problem = Problem { today, flows, limits: Limits { least: 2, most: 3 }, max_moves: 2 }
  expect improve(problem, today.cell_of, 50, 1_000_000, 1).score() == (0, 0, 2)
  expect improve(problem, today.cell_of, 50, 0, 1).score() == (0, 36, 0)
}
