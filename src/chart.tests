import ./samples { layout_of, part_through, shop_of }
import ./shop { Part }

test "parts and machines are drawn in blocks, and a cell may have no family" {
  parts = [part_through(1, [1]), part_through(1, [2]), part_through(1, [0, 1, 2])]
  expect block_chart(shop_of(4, 0, parts), layout_of([0, 1, 0, 2], 2)) == """
    Block chart (# is work in the part's own cell, and x is work in another)
       | M M | M | M |
       | 0 2 | 1 | 3 |
    ---+-----+---+---+
    P2 | # # | x | . |
    P1 | . # | . | . |
    ---+-----+---+---+
    P0 | . . | # | . |
    ---+-----+---+---+

    """
}

test "wide letters and accents keep the columns straight" {
  var workshop = Shop.of(shop_of(2, 0, []).machines, [
    Part { ..part_through(1, [0]), name: "部品" },
    part_through(1, [1]),
  ])
  workshop.machines[0].name = "旋盤"
  workshop.machines[1].name = "Fra\u{308}se"
  for line in block_chart(workshop, layout_of([0, 1], 1)).lines()[1..] {
    expect unicode.display_width(line) == 14
  }
}
