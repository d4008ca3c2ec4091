// Improves a draft of the cells, by keeping more trips inside them.
//
// Likeness ignores the order of operations, but trips depend on it. So this works on the flow
// between machines. It takes steps that save trips until there are none, and then again and again
// reshuffles a few cells to see whether they settle into something better.
import masks
import parallel
import random
import ./layout { Group, Limits }
import ./transfers { Traffic }

// `result[a][b]` is the yearly pieces that go straight between two machines, in either direction.
pub fn flows_of(traffic: Traffic) -> List<List<Int>> {
  parallel.filled_by(traffic.machine_count, a => {
    List.filled_by(traffic.machine_count, b => traffic.leaving(a)[b] + traffic.leaving(b)[a])
  })
}

// Returns cells in which no single move, swap or merge within the limits would save a trip.
pub fn improve(
  draft: [Group],
  flows: [List<Int>],
  limits: Limits,
  rounds: Size,
  seed: Int,
) -> List<Group> {
  var search = Search { flows, limits, settled_in: List.filled(flows.size, 0) }
  for group in draft { search.activate(group) }
  for group in draft { search.add_cell(group) }
  search.settle()
  search.accept()

  var rng = random.new(seed)
  for _ in 0..rounds {
    search.reshuffle(edit rng)
    search.settle()
    if search.gain >= 0 { search.accept() } else { search.reject() }
  }

  search.order.map(cell => search.members[cell])
}

const lanes = 16

// A cell is known by its slot in these lists. A trial changes only a few cells, so it leaves the
// *settled* ones as they are, and works on *open* copies in other slots. Their machines
// are *active*.
//
// `pull[machine * slots + cell]` is the flow between that machine and that cell. For an open cell,
// it's only kept for the active machines.
type Search {
  flows: [List<Int>],
  limits: Limits,
  slots: Size = 0,
  pull: List<Int> = [],
  members: List<Group> = [],  // empty for a free slot
  sizes: List<Int> = [],      // zero too for a settled cell that the trial has replaced
  loosest: List<Int> = [],    // no member has less flow with the rest of its cell
  bounds: List<Int> = [],     // no step with the cell that was last weighed saves more
  is_open: List<Bool> = [],

  // Ties go to the earlier cell in `order`, where a trial's new cells come last.
  order: List<Size> = [],
  ranks: List<Size> = [],
  settled_in: List<Size>,

  // The trial, and the trips that it has saved so far.
  open: List<Size> = [],
  replaced: List<Size> = [],
  active: List<Size> = [],
  changed: List<Size> = [],
  gain: Int = 0,
}

// A change to a home cell and one other.
type Step = send(Size) | fetch(Size) | swap(sent: Size, fetched: Size) | merge
type Offer { step: Step, other: Size, rank: Size, saving: Int }

inline fn Search.pull_on(self, machine: Size, cell: Size) -> edit Int {
  @pull[machine * @slots + cell]
}

fn Search.add_slots(edit self) {
  slots = @slots + lanes
  var pull = List.filled(@flows.size * slots, 0)
  for machine in 0..@flows.size {
    pull.chunk(machine, slots)[..@slots].copy_from(@pull.chunk(machine, @slots))
  }

  (@pull, @slots) = (pull, slots)
  @members.grow_to(slots, [])
  @sizes.grow_to(slots, 0)
  @loosest.grow_to(slots, 0)
  @bounds.grow_to(slots, 0)
  @is_open.grow_to(slots, false)
  @ranks.grow_to(slots, 0)
}

fn Search.activate(edit self, machines: [Size]) {
  for machine in machines {
    row = @flows[machine]
    for cell in @open {
      @pull[machine * @slots + cell] = @members[cell].sum(member => row[member])
    }
  }

  @active.extend(machines)
}

// Opens a cell of active machines in a free slot, at this place in the order.
fn Search.open_cell(edit self, machines: [Size], rank: Size) -> Size {
  var cell: Size = 0
  while cell < @slots and (@is_open[cell] or not @members[cell].is_empty()) { cell += 1 }
  if cell == @slots { @add_slots() }

  for machine in @active {
    row = @flows[machine]
    @pull[machine * @slots + cell] = machines.sum(member => row[member])
  }

  @members[cell].extend(machines)
  (@sizes[cell], @loosest[cell], @is_open[cell], @ranks[cell]) = (machines.size, 0, true, rank)
  @open.push(cell)
  cell
}

fn Search.flow_inside(self, cell: Size) -> Int {
  @members[cell].sum(member => @pull_on(member, cell)) / 2
}

fn Search.add_cell(edit self, machines: [Size]) {
  cell = @open_cell(machines, @order.size + @open.size)
  @gain += @flow_inside(cell)
  @changed.push(cell)
}

// Takes a settled cell out of the trial, and returns its machines.
fn Search.withdraw(edit self, cell: Size) -> Group {
  machines = copy @members[cell]
  @sizes[cell] = 0
  @replaced.push(cell)
  @activate(machines)
  machines
}

// Returns a slot in which the trial may change this cell.
fn Search.opened(edit self, cell: Size) -> Size {
  if @is_open[cell] { cell } else { @open_cell(@withdraw(cell), @ranks[cell]) }
}

fn Search.relocate(edit self, machine: Size, from: Size, to: Size) {
  @members[from].retain(member => member != machine)
  @members[to].push(machine)
  @sizes[from] -= 1
  @sizes[to] += 1

  row = @flows[machine]
  for other in @active {
    flow = row[other]
    edit pull = @pull[other * @slots..]
    pull[from] -= flow
    pull[to] += flow
  }
}

fn Search.merge(edit self, from: Size, to: Size) {
  @members.edit_two(from, to, (edit leaving, edit staying) => {
    staying.extend(leaving)
    leaving.clear()
  })

  (@sizes[from], @sizes[to]) = (0, @members[to].size)
  for machine in @active {
    edit pull = @pull[machine * @slots..]
    pull[to] += pull[from]
  }
}

// Bounds what a step between `home` and each cell could save. The bound is exact for a merge or a
// send. A sum is at most 2^32 for each operation in the shop, so nothing wraps.
simd fn Search.weigh(edit self, home: Size) {
  ours = @members[home]
  (least, most) = (@limits.least, @limits.most)
  room = most - ours.size
  send_below = if ours.size > least { most } else { 0 }
  fetch_above = if room > 0 { least } else { most }
  for first in 0..@slots by lanes {
    var between = [0; lanes], by_sending = [Int.min_value(); lanes]
    for sent in ours {
      inside = @pull_on(sent, home)
      pull = @pull[sent * @slots + first..][..lanes]
      for k in 0..lanes { between[k] +%= pull[k] }
      for k in 0..lanes { by_sending[k] = max(by_sending[k], pull[k] -% inside) }
    }

    (sizes, loosest) = (@sizes[first..][..lanes], @loosest[first..][..lanes])
    var bounds = [0; lanes]
    for k in 0..lanes {
      by_fetching = between[k] -% loosest[k]
      sending = if sizes[k] < send_below { by_sending[k] } else { 0 }
      fetching = if sizes[k] > fetch_above { by_fetching } else { 0 }
      trading = max(max(sending, fetching), by_sending[k] +% by_fetching)
      bound = if sizes[k] <= room { between[k] } else { min(trading, between[k]) }
      bounds[k] = if sizes[k] > 0 { bound } else { 0 }
    }

    @bounds[first..][..lanes].copy_from(bounds)
  }

  @bounds[home] = 0
}

// Raises `best` to the first of the steps between two cells that save most, if that beats it.
fn Search.compare(self, home: Size, other: Size, edit best: Offer) {
  rank = @ranks[other]
  var to_beat = best.saving - Int(rank < best.rank)
  if @bounds[other] <= to_beat { return }

  (ours, theirs) = (@members[home], @members[other])
  if ours.size + theirs.size <= @limits.most {
    best = Offer { step: :merge, other, rank, saving: @bounds[other] }
    return
  }

  var best_fetch = Int.min_value(), chosen: Size = 0
  for fetched in theirs {
    saving = @by_fetching(fetched, home, other)
    if saving > best_fetch { (best_fetch, chosen) = (saving, fetched) }
  }

  if best_fetch > to_beat and @can_pass(other, home) {
    (best, to_beat) = (Offer { step: :fetch(chosen), other, rank, saving: best_fetch }, best_fetch)
  }

  for sent in ours {
    by_sending = @pull_on(sent, other) - @pull_on(sent, home)
    if by_sending > to_beat and @can_pass(home, other) {
      (best, to_beat) = (Offer { step: :send(sent), other, rank, saving: by_sending }, by_sending)
    }

    if by_sending + best_fetch <= to_beat { continue }
    row = @flows[sent]
    for fetched in theirs {
      // Each half counts the flow between the two machines, which stay apart.
      saving = by_sending + @by_fetching(fetched, home, other) - 2 * row[fetched]
      if saving > to_beat {
        (best, to_beat) = (Offer { step: :swap(sent, fetched), other, rank, saving }, saving)
      }
    }
  }
}

inline fn Search.by_fetching(self, machine: Size, home: Size, from: Size) -> Int {
  pull = if @is_open[from] {
    @pull_on(machine, home)
  } else {
    @members[home].sum(member => @flows[member][machine])
  }

  pull - @pull_on(machine, from)
}

// Whether the limits let one machine go from one cell to another.
fn Search.can_pass(self, from: Size, to: Size) -> Bool {
  @sizes[from] > @limits.least and @sizes[to] < @limits.most
}

// The step that saves most, of all those that change this cell.
simd fn Search.best_offer(edit self, home: Size) -> Offer? {
  if @sizes[home] == 0 { return none }
  @weigh(home)

  // The open cells usually have the best offers, which rule out most of the rest.
  var best = Offer { step: :merge, other: home, rank: 0, saving: 0 }
  for other in @open {
    if @bounds[other] >= max(best.saving, 1) { @compare(home, other, edit best) }
  }

  for first in 0..@slots by lanes {
    bounds = @bounds[first..][..lanes]
    enough = max(best.saving, 1)
    var promising = u64(masks.bitmask_x16(k => bounds[k] >= enough))
    while promising != 0 {
      other = first + masks.first_set_bit(promising)
      if not @is_open[other] { @compare(home, other, edit best) }
      promising = masks.clear_first_set_bit(promising)
    }
  }

  if best.saving > 0 { best } else { none }
}

// Takes steps until none saves a trip. A step's saving depends only on its two cells, so only the
// cells that have changed need another look.
fn Search.settle(edit self) {
  while @changed.pop() is some(home) {
    offer = @best_offer(home) else continue
    other = @opened(offer.other)
    match offer.step {
      :send(sent) => @relocate(sent, home, other)
      :fetch(fetched) => @relocate(fetched, other, home)
      :swap(sent, fetched) => {
        @relocate(sent, home, other)
        @relocate(fetched, other, home)
      }
      :merge => @merge(other, home)
    }

    @gain += offer.saving
    @changed.push_unique(other)
    @changed.push(home)
  }
}

// Settles an open cell, and returns its slot. Most trials come back to cells that they replaced.
fn Search.close(edit self, cell: Size) -> Size {
  machines = copy @members[cell]
  before = @settled_in[machines[0]]
  is_as_before = not @order.is_empty()
    and @members[before].size == machines.size
    and machines.all(machine => @settled_in[machine] == before)
  if is_as_before {
    (@sizes[before], @ranks[before]) = (machines.size, @ranks[cell])
    @members[before] = machines
    @sizes[cell] = 0
    return before
  }

  var pull = List.filled(@flows.size, 0)
  for member in machines {
    for machine, flow in @flows[member] { pull[machine] += flow }
  }

  for machine, flow in pull { @pull[machine * @slots + cell] = flow }
  @loosest[cell] = machines.map(machine => pull[machine]).min() else panic("it has machines")
  cell
}

fn Search.accept(edit self) {
  var by_rank: List<Size?> = List.filled(@order.size + @open.size, none)
  for rank, cell in @order {
    if @sizes[cell] > 0 { by_rank[rank] = cell }
  }

  for cell in copy @open {
    if @sizes[cell] > 0 { by_rank[@ranks[cell]] = @close(cell) }
  }

  @order = by_rank.filter_map(cell => cell)
  for rank, cell in @order { @ranks[cell] = rank }
  for cell in @open {
    if @sizes[cell] == 0 { continue }
    for machine in @members[cell] { @settled_in[machine] = cell }
  }

  @end_trial()
}

fn Search.reject(edit self) {
  for cell in @replaced { @sizes[cell] = @members[cell].size }
  for cell in @open { @sizes[cell] = 0 }
  @end_trial()
}

// Frees the slots of the cells that weren't kept.
fn Search.end_trial(edit self) {
  @open.extend(@replaced)
  for cell in @open {
    @is_open[cell] = false
    if @sizes[cell] == 0 { @members[cell].clear() }
  }

  @open.clear()
  @replaced.clear()
  @active.clear()
  @gain = 0
}

// Pools a random cell with up to two that it trades with, and deals their machines into any number
// of cells that the limits allow.
simd fn Search.reshuffle(edit self, edit rng: random.Rng) {
  var pool = @withdraw(@order[rng.below(@order.size)])
  var pull = List.filled(@slots, 0), counted: Size = 0
  for _ in 0..2 {
    for machine in pool[counted..] {
      row = @pull.chunk(machine, pull.size)
      for cell in 0..pull.size { pull[cell] +%= row[cell] }
    }

    counted = pool.size
    traffic = @order.map(cell => if @sizes[cell] > 0 { F64(pull[cell]) } else { 0.0 })
    if rng.weighted(traffic) is some(rank) { pool.append(@withdraw(@order[rank])) }
  }

  @gain = -@replaced.sum(cell => @flow_inside(cell))
  rng.shuffle(edit pool)
  count = rng.between(@limits.fewest_cells(pool.size), pool.size / @limits.least)
  for at in 0..count {
    @add_cell(pool[at * pool.size / count..(at + 1) * pool.size / count])
  }
}
