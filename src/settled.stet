// The best cells that a search has found so far, with the flow between each machine and each cell.
// A cell is known by its *slot*, which it keeps for as long as its machines stay the same.
import masks
import ./layout { Group, Limits }

// `inside` is the flow between the machine and the rest of its cell.
pub data Member { machine: Size, inside: Int }

pub type Settled {
  flows: [List<Int>],
  limits: Limits,
  pub readonly order: List<Size> = [],  // ties go to the earlier cell
  pub readonly members: List<List<Member>> = [],  // empty for a free slot
  pub readonly ranks: List<Size> = [],  // each cell's position in `order`
  pub readonly strongest: List<Int>,  // no other cell has more flow with each machine
  pub is_stable: Bool = false,  // no change between two of these cells saves a trip
  slot_of: List<Size>,

  // Vector code reads these, for `lanes` slots at a time. A size is zero too while a trial has
  // withdrawn that cell. `pull[machine]` has the flow between that machine and each cell.
  sizes: List<Row> = [],
  loosest: List<Row> = [],
  pull: List<List<Row>>,
}

const lanes = 16

type Row = [Int; lanes]

inline fn lane(rows: [Row], slot: Size) -> Int { rows[slot / lanes][slot % lanes] }

pub fn Settled.new(groups: [Group], flows: [List<Int>], limits: Limits) -> Settled {
  var settled = Settled {
    flows,
    limits,
    strongest: List.filled(flows.size, 0),
    slot_of: List.filled(flows.size, 0),
    pull: List.filled(flows.size, []),
  }

  for rank, group in groups {
    slot = settled.add(group.map(machine => Member {
      machine,
      inside: group.sum(other => flows[machine][other]),
    }))

    settled.order.push(slot)
    settled.ranks[slot] = rank
  }

  settled
}

pub fn Settled.groups(self) -> List<Group> {
  @order.map(slot => @members[slot].map(member => member.machine))
}

pub fn Settled.withdraw(edit self, slot: Size) { @sizes[slot / lanes][slot % lanes] = 0 }

pub fn Settled.restore(edit self, slot: Size) {
  @sizes[slot / lanes][slot % lanes] = @members[slot].size
}

// The flow between these machines and each cell in order, or zero if it's been withdrawn.
pub inline fn Settled.traffic_with(self, machines: [Size]) -> List<F64> {
  var totals = List<Row>()
  totals.reserve(@sizes.size)
  for row, sizes in @sizes {
    var total: Row = [0; lanes]
    for machine in machines {
      pull = @pull[machine][row]
      for k in 0..lanes { total[k] +%= pull[k] }
    }

    for k in 0..lanes {
      total[k] = if sizes[k] > 0 { total[k] } else { 0 }
    }

    totals.push(total)
  }

  @order.map(slot => F64(lane(totals, slot)))
}

// The slot of the cell that has just these machines, even if it's been withdrawn.
inline fn Settled.slot_for(self, members: [Member]) -> Size? {
  slot = @slot_of[members[0].machine]
  is_same =
    @members[slot].size == members.size and members.all(member => @slot_of[member.machine] == slot)
  if is_same { slot } else { none }
}

// The other cell in the best change so far. If it's one of the trial's own, `open` is its position
// there.
pub data Offer { saving: Int = 0, rank: Size = 0, open: Size? = none }

// What a change with the cell of this rank has to save more than.
pub inline fn Offer.bar_for(self, rank: Size) -> Int { @saving - Int(rank < @rank) }

// Raises `best` if a change between `ours` and one of these cells beats it. Vector code bounds the
// changes with every cell, and few are left to try. A sum is at most 2^32 for each operation in the
// shop, so nothing wraps.
pub inline fn Settled.raise(self, ours: [Member], edit best: Offer) {
  if @is_stable and @slot_for(ours) is not none { return }

  (least, most) = (@limits.least, @limits.most)
  room = most - ours.size
  send_below = if ours.size > least { most } else { 0 }
  fetch_above = if room > 0 { least } else { most }
  for row, sizes in @sizes {
    var between: Row = [0; lanes], by_sending: Row = [Int.min_value(); lanes]
    for sent in ours {
      pull = @pull[sent.machine][row]
      for k in 0..lanes { between[k] +%= pull[k] }
      for k in 0..lanes { by_sending[k] = max(by_sending[k], pull[k] -% sent.inside) }
    }

    loosest = @loosest[row]
    var bounds: Row = [0; lanes]
    for k in 0..lanes {
      by_fetching = between[k] -% loosest[k]
      sending = if sizes[k] < send_below { by_sending[k] } else { 0 }
      fetching = if sizes[k] > fetch_above { by_fetching } else { 0 }
      trading = max(max(sending, fetching), by_sending[k] +% by_fetching)
      bound = if sizes[k] <= room { between[k] } else { trading }
      bounds[k] = if sizes[k] > 0 { bound } else { 0 }
    }

    enough = max(best.saving, 1)
    var promising = u64(masks.bitmask_x16(k => bounds[k] >= enough))
    while promising != 0 {
      k = masks.first_set_bit(promising)
      promising = masks.clear_first_set_bit(promising)
      slot = row * lanes + k
      bar = best.bar_for(@ranks[slot])
      if bounds[k] <= bar { continue }
      saving = @best_saving(ours, slot, between[k], by_sending[k], bar)
      if saving > bar { best = Offer { saving, rank: @ranks[slot] } }
    }
  }
}

// The most that a change between two cells saves, if that's above `bar`.
fn Settled.best_saving(
  self,
  ours: [Member],
  slot: Size,
  between: Int,
  by_sending: Int,
  bar: Int,
) -> Int {
  theirs = @members[slot]
  if ours.size + theirs.size <= @limits.most { return between }

  can_fetch = @limits.can_pass(theirs.size, ours.size)
  var best = if @limits.can_pass(ours.size, theirs.size) { max(by_sending, bar) } else { bar }
  most_gained = between + if can_fetch { max(by_sending, 0) } else { by_sending }
  for fetched in theirs {
    if most_gained - fetched.inside <= best { continue }
    row = @flows[fetched.machine]
    var by_fetching = -fetched.inside, in_exchange = if can_fetch { 0 } else { Int.min_value() }
    for sent in ours {
      flow = row[sent.machine]
      by_fetching += flow
      in_exchange = max(in_exchange, lane(@pull[sent.machine], slot) - sent.inside - 2 * flow)
    }

    best = max(best, by_fetching + in_exchange)
  }

  best
}

// A trial's cell, and where it comes in the order. A new one comes after all of these.
pub data TrialCell { rank: Size, members: List<Member> }

// Puts a trial's cells in place of those that it withdrew. Most trials come back to the same ones.
pub fn Settled.accept(edit self, take cells: List<TrialCell>, withdrawn: [Size]) {
  var is_withdrawn = List.filled(@order.size, false)
  for slot in withdrawn { is_withdrawn[@ranks[slot]] = true }

  var ranked = List<(Size, Size)>(), changed = List<TrialCell>()
  for cell in take cells {
    if @slot_for(cell.members) is some(slot) {
      ranked.push((cell.rank, slot))
      @members[slot] = cell.members
      @restore(slot)
    } else {
      changed.push(cell)
    }
  }

  for slot in withdrawn {
    if lane(@sizes, slot) == 0 { @members[slot].clear() }
  }

  for cell in take changed { ranked.push((cell.rank, @add(cell.members))) }

  ranked.sort()
  var order = List<Size>(), next: Size = 0
  order.reserve(@order.size + ranked.size)
  for rank, slot in @order {
    if ranked.get(next)?.0 == rank {
      order.push(ranked[next].1)
      next += 1
    } else if not is_withdrawn[rank] {
      order.push(slot)
    }
  }

  for (_, slot) in ranked[next..] { order.push(slot) }
  for rank, slot in order { @ranks[slot] = rank }
  @order = order
}

// Puts a cell in a free slot, and returns that.
simd fn Settled.add(edit self, take members: List<Member>) -> Size {
  slot = @members.find_where(others => others.is_empty()) else @members.size
  if slot == @members.size {
    @members.grow_by(lanes, [])
    @ranks.grow_by(lanes, 0)
    @sizes.push([0; lanes])
    @loosest.push([0; lanes])
    for edit rows in @pull { rows.push([0; lanes]) }
  }

  var pull = List.filled(@flows.size, 0)
  for member in members {
    flows = @flows[member.machine][..pull.size]
    for machine in 0..pull.size { pull[machine] +%= flows[machine] }
  }

  (row, k) = (slot / lanes, slot % lanes)
  for machine, flow in pull {
    @pull[machine][row][k] = flow
    @strongest[machine] = max(@strongest[machine], flow)
  }

  for member in members {
    @slot_of[member.machine] = slot
    @strongest[member.machine] = @strongest_pull(member.machine)
  }

  @loosest[row][k] = members.map(member => member.inside).min() else panic("a cell has machines")
  @sizes[row][k] = members.size
  @members[slot] = members
  slot
}

// The most flow between this machine and any cell that's here.
inline fn Settled.strongest_pull(self, machine: Size) -> Int {
  var strongest = 0
  for row, pull in @pull[machine] {
    sizes = @sizes[row]
    for k in 0..lanes {
      strongest = max(strongest, if sizes[k] > 0 { pull[k] } else { 0 })
    }
  }

  strongest
}
