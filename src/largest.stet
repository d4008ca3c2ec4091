// Keeps the items with the highest positive scores, without sorting them all.

// An item is only worth adding if its score is above `bar`.
pub type Largest<T: Plain + Key> {
  pub readonly limit: Size,
  pub readonly bar: Int = 0,
  pub readonly kept: List<(Int, T)> = [],
}
  claim every entry in @kept { entry.0 >= @bar }
  claim @bar == 0 or (@bar > 0 and @kept.size >= @limit)

pub fn Largest.new<T: Plain + Key>(limit: Size) -> Largest<T> { Largest { limit } }

pub spec fn has_no_repeats<T: Exact>(items: [T]) -> Bool {
  every j in 0..items.size {
    every i in 0..j { not identical(items[i], items[j]) }
  }
}

// Whether this keeps some of the `offered` entries, and all of those that are above its bar.
pub spec fn Largest.keeps_best_of<T: Plain + Key>(self, offered: [(Int, T)]) -> Bool {
  (every entry in @kept { offered.has(entry) })
    and (every entry in offered { entry.0 <= @bar or @kept.has(entry) })
    and (has_no_repeats(@kept) or not has_no_repeats(offered))
}

pub fn Largest.add<T: Plain + Key>(edit self, score: Int, item: T) {
  require score > @bar
  claim @limit == old @limit and @bar >= old @bar
  claim @keeps_best_of(old @kept + [(score, item)])

  @kept.push((score, item))
  if @kept.size > 2 * @limit { @trim() }
}

// The highest comes first, and a tie goes to the one that was added first.
pub fn Largest.trim<T: Plain + Key>(edit self) {
  claim @limit == old @limit and @bar >= old @bar
  claim @keeps_best_of(old @kept)
  claim @kept.size <= @limit and every at in 1..@kept.size { @kept[at - 1].0 >= @kept[at].0 }

  @kept.sort_by_int(entry => -entry.0)
  if @kept.get(@limit) is some((score, _)) { @bar = score }
  @kept.truncate(@limit)
}

pub fn Largest.into_list<T: Plain + Key>(take self) -> List<T> {
  @trim()
  @kept.map(entry => entry.1)
}
