import ./plain_moves { places_at }

test "the largest share of a cell doesn't always keep its number" {
  today = Today(places_at([1, 1, 1, 1, 1, 2, 2]))
  expect renumbered([0, 0, 0, 1, 1, 0, 0], today) == [1, 1, 1, 0, 0, 1, 1]
}

test "a fixed machine keeps its number whatever that costs, and a group of strangers is new" {
  today = Today(places_at([1, 1, 1, 1, 2], fixed: [3, 4]))
  expect renumbered([0, 0, 0, 5, 1], today) == [2, 2, 2, 0, 1]
}
