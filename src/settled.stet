// The best cells that a search has found so far, with the flow between each machine and each cell.
// A cell is known by its *slot*, which it keeps for as long as its machines stay the same.
import masks
import ./layout { Group, Limits }

// `inside` is the flow between the machine and the rest of its cell.
pub data Member { machine: Size, inside: Int }

pub type Settled {
  flows: [List<Int>],
  limits: Limits,
  pub readonly order: List<Size> = [],            // ties go to the earlier cell
  pub readonly members: List<List<Member>> = [],  // empty for a free slot
  pub readonly ranks: List<Size> = [],            // each cell's position in `order`
  pub readonly strongest: List<Int>,              // no other cell has more flow with each machine
  slot_of: List<Size>,

  // Vector code reads these, for `lanes` slots at a time. A size is zero too while a trial has
  // withdrawn that cell. `pull[machine]` has the flow between that machine and each cell.
  sizes: List<Row> = [],
  loosest: List<Row> = [],
  pull: List<List<Row>>,
}

const lanes = 16

type Row = [Int; lanes]

inline fn lane(rows: [Row], slot: Size) -> Int { rows[slot / lanes][slot % lanes] }

pub fn Settled.new(flows: [List<Int>], limits: Limits) -> Settled {
  Settled {
    flows,
    limits,
    strongest: List.filled(flows.size, 0),
    slot_of: List.filled(flows.size, 0),
    pull: List.filled(flows.size, []),
  }
}

pub fn Settled.groups(self) -> List<Group> {
  @order.map(slot => @members[slot].map(member => member.machine))
}

pub fn Settled.withdraw(edit self, slot: Size) { @sizes[slot / lanes][slot % lanes] = 0 }

pub fn Settled.restore(edit self, slot: Size) {
  @sizes[slot / lanes][slot % lanes] = @members[slot].size
}

// The flow between these machines and each cell in order, or zero if it's been withdrawn.
pub inline fn Settled.traffic_with(self, machines: [Size]) -> List<F64> {
  var totals = List<Row>()
  totals.reserve(@sizes.size)
  for row, sizes in @sizes {
    var total: Row = [0; lanes]
    for machine in machines {
      pull = @pull[machine][row]
      for k in 0..lanes { total[k] +%= pull[k] }
    }

    for k in 0..lanes {
      total[k] = if sizes[k] > 0 { total[k] } else { 0 }
    }

    totals.push(total)
  }

  @order.map(slot => F64(lane(totals, slot)))
}

// The other cell in the best step so far. It's one of the trial's own if `is_open`.
pub data Offer { saving: Int = 0, rank: Size = 0, other: Size = 0, is_open: Bool = false }

// What a step with the cell of this rank has to save more than.
pub inline fn Offer.bar_for(self, rank: Size) -> Int { @saving - Int(rank < @rank) }

// Raises `best` if a step between `ours` and one of these cells beats it. Vector code bounds the
// steps with every cell, and few are left to try. A sum is at most 2^32 for each operation in the
// shop, so nothing wraps.
pub inline fn Settled.raise(self, ours: [Member], edit best: Offer) {
  (least, most) = (@limits.least, @limits.most)
  room = most - ours.size
  send_below = if ours.size > least { most } else { 0 }
  fetch_above = if room > 0 { least } else { most }
  for row, sizes in @sizes {
    var between: Row = [0; lanes], by_sending: Row = [Int.min_value(); lanes]
    for sent in ours {
      pull = @pull[sent.machine][row]
      for k in 0..lanes { between[k] +%= pull[k] }
      for k in 0..lanes { by_sending[k] = max(by_sending[k], pull[k] -% sent.inside) }
    }

    loosest = @loosest[row]
    var bounds: Row = [0; lanes]
    for k in 0..lanes {
      by_fetching = between[k] -% loosest[k]
      sending = if sizes[k] < send_below { by_sending[k] } else { 0 }
      fetching = if sizes[k] > fetch_above { by_fetching } else { 0 }
      trading = max(max(sending, fetching), by_sending[k] +% by_fetching)
      bound = if sizes[k] <= room { between[k] } else { trading }
      bounds[k] = if sizes[k] > 0 { bound } else { 0 }
    }

    enough = max(best.saving, 1)
    var promising = u64(masks.bitmask_x16(k => bounds[k] >= enough))
    while promising != 0 {
      k = masks.first_set_bit(promising)
      promising = masks.clear_first_set_bit(promising)
      slot = row * lanes + k
      bar = best.bar_for(@ranks[slot])
      if bounds[k] <= bar { continue }
      saving = @best_saving(ours, slot, between[k], by_sending[k], bar)
      if saving > bar { best = Offer { saving, rank: @ranks[slot], other: slot } }
    }
  }
}

// The most that a step between two cells saves, if that's above `bar`.
fn Settled.best_saving(
  self,
  ours: [Member],
  slot: Size,
  between: Int,
  by_sending: Int,
  bar: Int,
) -> Int {
  theirs = @members[slot]
  if ours.size + theirs.size <= @limits.most { return between }

  can_fetch = @limits.can_pass(theirs.size, ours.size)
  var best = if @limits.can_pass(ours.size, theirs.size) { max(by_sending, bar) } else { bar }
  most_gained = between + if can_fetch { max(by_sending, 0) } else { by_sending }
  for fetched in theirs {
    if most_gained - fetched.inside <= best { continue }
    row = @flows[fetched.machine]
    var by_fetching = -fetched.inside, in_exchange = if can_fetch { 0 } else { Int.min_value() }
    for sent in ours {
      flow = row[sent.machine]
      by_fetching += flow
      in_exchange = max(in_exchange, lane(@pull[sent.machine], slot) - sent.inside - 2 * flow)
    }

    best = max(best, by_fetching + in_exchange)
  }

  best
}

// A trial's cell, and where it comes in the order. A new one comes after all of these.
pub data Ranked { rank: Size, members: List<Member> }

// Puts a trial's cells in place of those that it withdrew. Most trials come back to the same ones.
pub fn Settled.accept(edit self, take cells: List<Ranked>, withdrawn: [Size]) {
  var ranked = List<(Size, Size)>(), changed = List<Ranked>()
  for cell in take cells {
    slot = @slot_of[cell.members[0].machine]
    is_as_before = not @order.is_empty()
      and @members[slot].size == cell.members.size
      and cell.members.all(member => @slot_of[member.machine] == slot)
    if is_as_before {
      ranked.push((cell.rank, slot))
      @members[slot] = cell.members
    } else {
      changed.push(cell)
    }
  }

  for slot in withdrawn {
    if not ranked.any(kept => kept.1 == slot) { @members[slot].clear() }
  }

  has_changed = not changed.is_empty()
  for cell in take changed { ranked.push((cell.rank, @add(cell.members))) }

  ranked.sort()
  var order = List<Size>(), next: Size = 0
  order.reserve(@order.size + ranked.size)
  for rank, slot in @order {
    if ranked.get(next)?.0 == rank {
      order.push(ranked[next].1)
      next += 1
    } else if lane(@sizes, slot) > 0 {
      order.push(slot)
    }
  }

  for (_, slot) in ranked[next..] { order.push(slot) }
  for (_, slot) in ranked { @restore(slot) }
  for rank, slot in order { @ranks[slot] = rank }
  @order = order
  if has_changed { @find_strongest() }
}

simd fn Settled.find_strongest(edit self) {
  for machine, rows in @pull {
    var strongest: Row = [0; lanes]
    for row, pull in rows {
      (sizes, own) = (@sizes[row], @slot_of[machine] - row * lanes)
      for k in 0..lanes {
        strongest[k] = max(strongest[k], if (sizes[k] > 0) & (k != own) { pull[k] } else { 0 })
      }
    }

    var found = 0
    for k in 0..lanes { found = max(found, strongest[k]) }
    @strongest[machine] = found
  }
}

// Puts a cell in a free slot, and returns that.
fn Settled.add(edit self, take members: List<Member>) -> Size {
  slot = @members.find_where(others => others.is_empty()) else @members.size
  if slot == @members.size {
    @members.grow_by(lanes, [])
    @ranks.grow_by(lanes, 0)
    @sizes.push([0; lanes])
    @loosest.push([0; lanes])
    for edit rows in @pull { rows.push([0; lanes]) }
  }

  var pull = List.filled(@flows.size, 0)
  for member in members {
    @slot_of[member.machine] = slot
    for machine, flow in @flows[member.machine] { pull[machine] += flow }
  }

  (row, k) = (slot / lanes, slot % lanes)
  for machine, flow in pull { @pull[machine][row][k] = flow }
  @loosest[row][k] = members.map(member => member.inside).min() else panic("a cell has machines")
  @members[slot] = members
  slot
}
