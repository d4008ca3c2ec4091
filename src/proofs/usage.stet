// Facts about a table's places, and about four lanes of a dot product.
part of usage

proof fn own_place(block: Int, machine: Int, other_block: Int, other: Int, count: Int) {
  require 0 <= machine < count
  claim if 0 <= other < count and other_block * count + other == block * count + machine {
    other_block == block and other == machine
  }

  scaling_keeps_order(block, other_block, count)
}

proof fn four_more(weights: [u8; lanes], low: [u8; lanes], high: [u8; lanes], k: Int) {
  claim if 0 <= k < 16 {
    weighted(weights, low, high, 4 * k + 4)
      == weighted(weights, low, high, 4 * k)
        + dot_at(weights, low, k)
        + 256 * dot_at(weights, high, k)
  }

  if 0 <= k < 16 {
    prove every at in 4 * k..4 * k + 4 {
      weighted(weights, low, high, at + 1)
        == weighted(weights, low, high, at) + weights[at] * low[at] + 256 * (weights[at] * high[at])
    }

    prove weighted(weights, low, high, 4 * k + 2)
      == weighted(weights, low, high, 4 * k + 1)
        + weights[4 * k + 1] * low[4 * k + 1]
        + 256 * (weights[4 * k + 1] * high[4 * k + 1])
  }
}
