// Chooses the work that a duplicate takes over. This is a knapsack problem with a minimum as well
// as a maximum: the copy mustn't take too much, and mustn't leave too much to the original.

// A saving may be negative, since an item that costs trips may be needed to reach the minimum.
pub data Item { saving: Int, load: Int } where load >= 0

// The search stopped early with no choice, so there may or may not be one.
pub data GaveUp {}

// That's enough to try every choice among 19 items, and bounds usually settle far more. After that
// many tries, the best choice so far stands.
const max_tries = 1 << 20

// A search spends its tries on its last items, and may never come back to a heavy one that's in the
// way. So if a short search doesn't settle it, each choice of the heaviest gets a short one too.
const heavy_count = 8
const few_tries = max_tries >> heavy_count

// Returns the positions of the items that save most, with a total load from `least` to `most`. It's
// none if no such choice saves more than `to_beat`. It fails with GaveUp if it can't tell.
pub fn choose(items: [Item], least: Int, most: Int, to_beat: Int) -> List<Size>? fails GaveUp {
  require most >= 0

  every_gain(items, least, most, to_beat) else search_for(items, least, most, to_beat)
}

// Usually all of the items that save trips fit, and those that cost none are enough to reach the
// minimum. Nothing can beat that choice, and it's the search's first, so there's no need to sort.
fn every_gain(items: [Item], least: Int, most: Int, to_beat: Int) -> List<Size>? {
  var saving = 0, load = 0
  for item in items {
    saving += max(item.saving, 0)
    load += if item.saving > 0 { item.load } else { 0 }
  }

  if load > most or not 0 <= to_beat < saving { return none }
  var chosen = List<Size>()
  for position, item in items {
    if item.saving > 0 {
      chosen.push(position)
    } else if load < least and item.saving == 0 and 0 < item.load <= most - load {
      chosen.push(position)
      load += item.load
    }
  }

  if load >= least { chosen } else { none }
}

// The same as `choose`, with no short cut.
pub fn search_for(items: [Item], least: Int, most: Int, to_beat: Int) -> List<Size>? fails GaveUp {
  require most >= 0

  var order = List<Size>()
  for position, item in items {
    if item.saving > 0 or (least > 0 and item.load > 0) { order.push(position) }
  }

  order.sort_with((a, b) => saves_more_per_load(items[a], items[b]))
  var best = Best { saving: to_beat }
  whole = Knapsack(items, order, least, most)
  is_settled = whole.search([], few_tries, edit best)
    or whole.search_by_heaviest(edit best)
    or whole.search([], max_tries, edit best)
  if not is_settled and best.positions is none { return whole.search_by_totals(to_beat) }
  (try best.positions).sorted()
}

// Whether any choice has a total load from `least` to `most`, whatever it saves. It fails with
// GaveUp if it can't tell.
pub fn has_choice(loads: [Int], least: Int, most: Int) -> Bool fails GaveUp {
  require most >= 0

  items = loads.map(load => Item { saving: 0, load })
  var order = List.filled_by(items.size, at => Size(at)), best = Best { saving: -1 }
  order.sort_by_int(position => -loads[position])
  whole = Knapsack(items, order, least, most)
  is_settled = whole.search([], max_tries, edit best)
  best.positions is not none or (not is_settled and whole.search_by_totals(-1) is not none)
}

// The best choice so far, if any, and what another has to beat.
type Best { saving: Int, positions: List<Size>? = none }

fn saves_more_per_load(a: Item, b: Item) -> Bool {
  i128(a.saving) * i128(b.load) > i128(b.saving) * i128(a.load)
}

// What an item saves beyond the other's rate, if anything, times the other's load.
pub fn Item.worth_beyond(self, other: Item) -> i128 {
  max(i128(@saving) * i128(other.load) - i128(other.saving) * i128(@load), 0)
}

// The item at which the best ones reach a minimum that's above zero.
pub fn last_needed(items: [Item], least: Int) -> Item {
  require 0 < least <= items.sum(item => item.load)

  var loaded = items.filter(item => item.load > 0), load = 0
  loaded.sort_with(saves_more_per_load)
  for item in loaded {
    load += item.load
    if load >= least { return item }
  }

  panic("the loads add up to the minimum")
}

// Some of `all` the items, from best to worst, and their positions there. `ahead[at]` totals the
// loads and the positive savings from `at` on.
type Knapsack {
  all: [Item],
  positions: List<Size>,
  items: List<Item>,
  ahead: List<Item>,
  least: Int,
  most: Int,
}

fn Knapsack.new(all: [Item], take positions: List<Size>, least: Int, most: Int) -> Knapsack {
  items = positions.map(position => all[position])
  var ahead = List.filled(items.size + 1, Item { saving: 0, load: 0 })
  for at, item in reverse items {
    next = ahead[at + 1]
    ahead[at] = Item { saving: next.saving + max(item.saving, 0), load: next.load + item.load }
  }

  Knapsack { all, positions, items, ahead, least, most }
}

// Whether adding items from `at` on might give a choice that beats `best`. None of them saves more
// for its load than the first does, which gives the bounds.
fn Knapsack.is_promising(self, at: Size, saving: Int, load: Int, best: Int) -> Bool {
  next = @items.get(at) else return false
  if load + @ahead[at].load < @least or saving + @ahead[at].saving <= best { return false }
  if next.saving <= 0 and load >= @least { return false }

  further_load = if next.saving > 0 { @most - load } else { @least - load }
  i128(further_load) * i128(next.saving) >= i128(best + 1 - saving) * i128(next.load)
}

// Depth-first branch and bound, for what to add to the items at the `given` positions. It tries
// taking an item before leaving it, so its first choice is the greedy one. Returns false if it ran
// out of tries.
fn Knapsack.search(self, given: [Size], tries: Size, edit best: Best) -> Bool {
  var saving = given.sum(position => @all[position].saving)
  var load = given.sum(position => @all[position].load)
  if load > @most { return true }

  var taken = List<Size>(), at: Size = 0
  for _ in 0..@items.size + tries {
    if @is_promising(at, saving, load, best.saving) {
      if @items[at].load <= @most - load {
        taken.push(at)
        saving += @items[at].saving
        load += @items[at].load
      }

      at += 1
      continue
    }

    if load >= @least and saving > best.saving {
      best = Best { saving, positions: given + taken.map(rank => @positions[rank]) }
    }

    dropped = taken.pop() else return true
    saving -= @items[dropped].saving
    load -= @items[dropped].load
    at = dropped + 1
  }

  false
}

// Returns false if any of its searches ran out of tries.
fn Knapsack.search_by_heaviest(self, edit best: Best) -> Bool {
  heavy = @positions.sorted_by(position => -@all[position].load)[..heavy_count]
  light = Knapsack(@all, @positions.filter(position => not heavy.has(position)), @least, @most)
  var is_settled = true
  for subset in 0..1 << heavy_count {
    var given = List<Size>()
    for bit, position in heavy {
      if ((subset >> bit) & 1) == 1 { given.push(position) }
    }

    if not light.search(given, few_tries, edit best) { is_settled = false }
  }

  is_settled
}

// Choices with the same totals are as good as each other, so this lists just the totals, an item at
// a time. It's exact, and many jobs of one size don't slow it. It gives up if the totals are too
// many.
fn Knapsack.search_by_totals(self, to_beat: Int) -> List<Size>? fails GaveUp {
  var rows: List<List<Item>> = [[Item { saving: 0, load: 0 }]]
  for at in 0..@items.size {
    rows.push(@totals_with(at, rows[at], to_beat))
    if rows[at + 1].size > max_tries / @items.size { fail GaveUp {} }
  }

  answers = rows[@items.size].filter(found => @is_answer(found, to_beat))
  var total = try answers.max_by(found => found.saving), chosen = List<Size>()
  for at, item in reverse @items {
    if rows[at].has(total) { continue }
    chosen.push(@positions[at])
    total = Item { saving: total.saving - item.saving, load: total.load - item.load }
  }

  chosen.sorted()
}

fn Knapsack.is_answer(self, total: Item, to_beat: Int) -> Bool {
  @least <= total.load <= @most and total.saving > to_beat
}

// The totals that are worth keeping, with or without the item at `at`. Both lists are in order of
// load.
fn Knapsack.totals_with(self, at: Size, totals: [Item], to_beat: Int) -> List<Item> {
  item = @items[at]
  var both = copy totals, kept = List<Item>()
  for total in totals {
    both.push(Item { saving: total.saving + item.saving, load: total.load + item.load })
  }

  both.sort_by_int(total => total.load)
  for total in both {
    Item { saving, load } = total
    if load > @most { break }
    if not @is_answer(total, to_beat) and not @is_promising(at + 1, saving, load, to_beat) {
      continue
    }

    if kept.last() is some(last) and last.load == load {
      if last.saving >= saving { continue }
      _ = kept.pop()
    }

    while kept.last_items(2) is [lighter, between] and @is_covered(between, lighter, total) {
      _ = kept.pop()
    }

    kept.push(total)
  }

  kept
}

// If two totals are no further apart than the minimum and the maximum, whatever completes one
// that's between them also completes one of the two. So that one is needless, unless it saves more.
fn Knapsack.is_covered(self, between: Item, lighter: Item, heavier: Item) -> Bool {
  heavier.load - lighter.load <= @most - max(@least, 0)
    and between.saving <= min(lighter.saving, heavier.saving)
}
