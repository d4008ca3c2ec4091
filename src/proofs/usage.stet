// Why a dot product of four lanes at a time adds up to that of a whole row.
part of usage

proof fn four_more(weights: [u8; lanes], low: [u8; lanes], high: [u8; lanes], k: Int) {
  claim if 0 <= k < 16 {
    weighted(weights, low, high, 4 * k + 4)
      == weighted(weights, low, high, 4 * k)
        + dot_at(weights, low, k)
        + 256 * dot_at(weights, high, k)
  }

  if 0 <= k < 16 {
    prove every at in 4 * k..4 * k + 4 {
      weighted(weights, low, high, at + 1)
        == weighted(weights, low, high, at) + weights[at] * low[at] + 256 * (weights[at] * high[at])
    }
  }
}
