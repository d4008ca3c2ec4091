// Keeps the items with the highest positive scores, without sorting them all.

// An item is only worth adding if its score is above `bar`.
pub type Largest<T: Plain> { limit: Size, pub readonly bar: Int = 0, kept: List<(Int, T)> = [] }

pub fn Largest.new<T: Plain>(limit: Size) -> Largest<T> { Largest { limit } }

pub fn Largest.add<T: Plain>(edit self, score: Int, item: T) {
  @kept.push((score, item))
  if @kept.size > 2 * @limit { @trim() }
}

fn Largest.trim<T: Plain>(edit self) {
  @kept.sort_by_int(entry => -entry.0)
  if @kept.get(@limit) is some((score, _)) { @bar = score }
  @kept.truncate(@limit)
}

// The highest comes first, and a tie goes to the one that was added first.
pub fn Largest.into_list<T: Plain>(take self) -> List<T> {
  @trim()
  @kept.map(entry => entry.1)
}
