// Improves a draft of the cells, by keeping more trips inside them.
//
// Likeness ignores the order of operations, but trips depend on it. So this works on the flow
// between machines. It makes changes that save trips until there are none, and then again and again
// reshuffles a few cells to see whether they settle into something better.
import parallel
import random
import ./layout { Group, Limits }
import ./settled { Member, Offer, TrialCell, Settled }
import ./transfers { Traffic }

// `result[a][b]` is the yearly pieces that go straight between two of these machines, in either
// direction.
pub fn flows_of(traffic: Traffic, machines: [Size]) -> List<List<Int>> {
  parallel.map(machines, a => machines.map(b => traffic.leaving(a)[b] + traffic.leaving(b)[a]))
}

// Returns cells in which no single move, swap or merge within the limits would save a trip.
pub fn improve(
  draft: [Group],
  flows: [List<Int>],
  limits: Limits,
  rounds: Size,
  seed: Int,
) -> List<Group> {
  var best = Settled(draft, flows, limits), trial = Trial { flows, limits }

  // All of the draft's cells need a look. Each change is a trial of its own, which keeps trials
  // small. `cells` has the draft's positions of those that are left.
  var cells = List.filled_by(draft.size, at => at), changed = copy cells
  while changed.pop() is some(home) {
    rank = cells.find(home) else continue
    offer = trial.make_change(edit best, trial.open_settled(edit best, rank))
    if offer is some(other) {
      (other_rank, is_merged) = (trial.cells[other].rank, trial.cells[other].members.is_empty())
      changed.push_unique(cells[other_rank])
      changed.push(home)
      if is_merged { cells.remove(other_rank) }
    }

    trial.finish(edit best, offer is not none)
  }

  best.is_stable = true
  var rng = random.new(seed)
  for _ in 0..rounds {
    trial.reshuffle(edit best, edit rng)
    trial.settle(edit best)
    trial.finish(edit best, trial.gain >= 0)
  }

  best.groups()
}

const lanes = 32

// A number for each of `lanes` of a trial's machines.
type Row = [Int; lanes]

inline fn lane(rows: [Row], machine: Size) -> Int { rows[machine / lanes][machine % lanes] }

// `pull` is the flow between the cell and each of the trial's machines.
type Cell { members: List<Size> = [], rank: Size = 0, pull: List<Row> = [] }

// A trial changes only a few cells, so it withdraws those from the settled ones, and works on a
// small table of their machines. Here a machine is known by its position in `machines`. Lists past
// the counts are left from earlier trials, to be used again.
//
// A sum of flows is at most 2^32 for each operation in the shop, so vector code can't wrap it.
type Trial {
  flows: [List<Int>],
  limits: Limits,
  machines: List<Size> = [],
  links: List<List<Row>> = [],  // the flows between them
  cell_of: List<Row> = [],      // -1 for a lane with no machine
  outside: List<Int> = [],      // no settled cell has more flow with the machine
  cells: List<Cell> = [],
  cell_count: Size = 0,
  withdrawn: List<Size> = [],
  changed: List<Size> = [],
  gain: Int = 0,  // the trips that it has saved so far

  // Scratch space. `leaning` is a machine's flow with the other cell, less that with the home cell.
  ours: List<Member> = [],
  leaning: List<Row> = [],
}

// Takes a settled cell's machines. They're in no cell yet, and `link` has to follow.
fn Trial.withdraw(edit self, edit best: Settled, slot: Size) {
  best.withdraw(slot)
  @withdrawn.push(slot)
  for member in best.members[slot] {
    @machines.push(member.machine)
    @outside.push(best.strongest[member.machine])
  }
}

// Extends the tables to the machines from `first` on.
fn Trial.link(edit self, first: Size) {
  rows = @machines.size.ceil_div(lanes)
  @cell_of.grow_to(rows, [-1; lanes])
  @leaning.grow_to(rows, [0; lanes])
  @links.grow_to(@machines.size, [])
  for own, machine in @machines {
    edit links = @links[own]
    if links.size < rows { links.grow_to(rows, [0; lanes]) }
    (flows, from) = (@flows[machine], if own < first { first } else { 0 })
    for row in from / lanes..rows {
      others = @machines.chunk_up_to(row, lanes)
      edit known = links[row]
      for k in max(from - row * lanes, 0)..others.size { known[k] = flows[others[k]] }
    }
  }

  for edit cell in @cells[..@cell_count] {
    cell.pull.grow_to(rows, [0; lanes])
    for own in first..@machines.size {
      cell.pull[own / lanes][own % lanes] = cell.members.sum(member => lane(@links[own], member))
    }
  }
}

// Returns the cell's position.
inline fn Trial.open(edit self, members: [Size], rank: Size) -> Size {
  position = @cell_count
  if position == @cells.size { @cells.push(Cell {}) }
  @cell_count += 1

  edit cell = @cells[position]
  cell.rank = rank
  cell.members.clear()
  cell.members.extend(members)
  cell.pull.grow_to(@cell_of.size, [0; lanes])
  for row in 0..@cell_of.size {
    var pull: Row = [0; lanes]
    for member in members {
      links = @links[member][row]
      for k in 0..lanes { pull[k] +%= links[k] }
    }

    cell.pull[row] = pull
  }

  for member in members { @cell_of[member / lanes][member % lanes] = position }
  position
}

simd fn Trial.add_cell(edit self, members: [Size], rank: Size) {
  cell = @open(members, rank)
  @gain += members.sum(member => lane(@cells[cell].pull, member)) / 2
  @changed.push(cell)
}

inline fn Trial.relocate(edit self, machine: Size, from: Size, to: Size) {
  @cells[from].members.retain(member => member != machine)
  @cells[to].members.push(machine)
  @cell_of[machine / lanes][machine % lanes] = to
  for row, links in @links[machine][..@cell_of.size] {
    edit leaving = @cells[from].pull[row]
    for k in 0..lanes { leaving[k] -%= links[k] }
    edit joining = @cells[to].pull[row]
    for k in 0..lanes { joining[k] +%= links[k] }
  }
}

inline fn Trial.merge(edit self, from: Size, to: Size) {
  for member in @cells[from].members { @cell_of[member / lanes][member % lanes] = to }
  @cells.edit_two(from, to, (edit leaving, edit staying) => {
    staying.members.extend(leaving.members)
    leaving.members.clear()
    for row in 0..@cell_of.size {
      for k in 0..lanes { staying.pull[row][k] +%= leaving.pull[row][k] }
    }
  })
}

// The most that a change between two of the trial's cells saves, if that's above `bar`.
inline fn Trial.best_saving(edit self, home: Size, other: Size, bar: Int) -> Int {
  (ours, theirs) = (@cells[home], @cells[other])
  var between = 0, by_sending = Int.min_value()
  for row, cell_of in @cell_of {
    (to_us, to_them) = (ours.pull[row], theirs.pull[row])
    var leaning: Row = [0; lanes]
    for k in 0..lanes { leaning[k] = to_them[k] -% to_us[k] }
    for k in 0..lanes {
      between +%= if cell_of[k] == home { to_them[k] } else { 0 }
    }

    for k in 0..lanes {
      by_sending = max(by_sending, if cell_of[k] == home { leaning[k] } else { Int.min_value() })
    }

    @leaning[row] = leaning
  }

  if ours.members.size + theirs.members.size <= @limits.most { return between }

  // A machine that's fetched can't save more trips than now pass between the cells.
  can_fetch = @limits.can_pass(theirs.members.size, ours.members.size)
  if between + min(if can_fetch { 0 } else { by_sending }, 0) <= bar { return 0 }

  var best = if @limits.can_pass(ours.members.size, theirs.members.size) { by_sending } else { 0 }
  for row, cell_of in @cell_of {
    // What it saves to send the best machine in exchange for each, or none. Each half of a swap
    // counts the flow between the two machines, which stay apart.
    var in_exchange: Row = [if can_fetch { 0 } else { Int.min_value() / 2 }; lanes]
    for sent in ours.members {
      (saving, links) = (lane(@leaning, sent), @links[sent][row])
      for k in 0..lanes {
        in_exchange[k] = max(in_exchange[k], saving -% links[k] -% links[k])
      }
    }

    leaning = @leaning[row]
    for k in 0..lanes {
      best = max(best, if cell_of[k] == other { in_exchange[k] -% leaning[k] } else { 0 })
    }
  }

  best
}

// Of all the changes to this cell, finds the one that saves most.
inline fn Trial.best_offer(edit self, best: Settled, home: Size) -> Offer {
  var offer = Offer {}
  if @cells[home].members.is_empty() { return offer }

  for other in 0..@cell_count {
    if other == home or @cells[other].members.is_empty() { continue }
    rank = @cells[other].rank
    saving = @best_saving(home, other, offer.bar_for(rank))
    if saving > offer.bar_for(rank) { offer = Offer { saving, rank, open: other } }
  }

  // That usually rules out all of the settled cells. A full cell also has to give up a machine.
  ours = @cells[home]
  var outside = 0, loosest = Int.max_value()
  for member in ours.members {
    outside += @outside[member]
    loosest = min(loosest, lane(ours.pull, member))
  }

  if ours.members.size == @limits.most { outside -= loosest }
  if outside >= max(offer.saving, 1) {
    @ours.clear()
    for member in ours.members {
      @ours.push(Member { machine: @machines[member], inside: lane(ours.pull, member) })
    }

    best.raise(@ours, edit offer)
  }

  offer
}

// A change to a home cell and one other.
type Change = send(Size) | fetch(Size) | swap(sent: Size, fetched: Size) | merge

// The first change between two cells that saves this much.
inline fn Trial.change_saving(self, saving: Int, home: Size, other: Size) -> Change {
  (ours, theirs) = (@cells[home], @cells[other])
  if ours.members.size + theirs.members.size <= @limits.most { return :merge }

  can_fetch = @limits.can_pass(theirs.members.size, ours.members.size)
  var best_fetch = Int.min_value()
  for fetched in theirs.members {
    by_fetching = lane(ours.pull, fetched) - lane(theirs.pull, fetched)
    if can_fetch and by_fetching == saving { return :fetch(fetched) }
    best_fetch = max(best_fetch, by_fetching)
  }

  can_send = @limits.can_pass(ours.members.size, theirs.members.size)
  for sent in ours.members {
    by_sending = lane(theirs.pull, sent) - lane(ours.pull, sent)
    if can_send and by_sending == saving { return :send(sent) }
    if by_sending + best_fetch < saving { continue }
    for fetched in theirs.members {
      by_fetching = lane(ours.pull, fetched) - lane(theirs.pull, fetched)
      if by_sending + by_fetching - 2 * lane(@links[sent], fetched) == saving {
        return :swap(sent, fetched)
      }
    }
  }

  panic("the offer came from one of these changes")
}

// Moves the settled cell of this rank into the trial, and returns its position there.
simd fn Trial.open_settled(edit self, edit best: Settled, rank: Size) -> Size {
  first = @machines.size
  @withdraw(edit best, best.order[rank])
  @link(first)
  @open(List.filled_by(@machines.size - first, at => Size(first + at)), rank)
}

// Makes the best change to this cell, if any saves a trip, and returns the other cell.
simd fn Trial.make_change(edit self, edit best: Settled, home: Size) -> Size? {
  offer = @best_offer(best, home)
  if offer.saving == 0 { return none }
  other = offer.open else @open_settled(edit best, offer.rank)
  match @change_saving(offer.saving, home, other) {
    :send(sent) => @relocate(sent, home, other)
    :fetch(fetched) => @relocate(fetched, other, home)
    :swap(sent, fetched) => {
      @relocate(sent, home, other)
      @relocate(fetched, other, home)
    }
    :merge => @merge(other, home)
  }

  @gain += offer.saving
  other
}

// Makes changes until none saves a trip. A change's saving depends only on its two cells, so only
// the cells that have changed need another look.
fn Trial.settle(edit self, edit best: Settled) {
  while @changed.pop() is some(home) {
    other = @make_change(edit best, home) else continue
    @changed.push_unique(other)
    @changed.push(home)
  }
}

fn Trial.finish(edit self, edit best: Settled, is_accepted: Bool) {
  if is_accepted {
    var cells = List<TrialCell>()
    for cell in @cells[..@cell_count] {
      members = cell.members.map(member => Member {
        machine: @machines[member],
        inside: lane(cell.pull, member),
      })

      if not members.is_empty() { cells.push(TrialCell { rank: cell.rank, members }) }
    }

    best.accept(cells, @withdrawn)
  } else {
    for slot in @withdrawn { best.restore(slot) }
  }

  @machines.clear()
  @cell_of.clear()
  @outside.clear()
  @withdrawn.clear()
  (@cell_count, @gain) = (0, 0)
}

// Pools a random cell with up to two that it trades with, and deals their machines into any number
// of cells that the limits allow.
simd fn Trial.reshuffle(edit self, edit best: Settled, edit rng: random.Rng) {
  @withdraw(edit best, best.order[rng.below(best.order.size)])
  for _ in 0..2 {
    if rng.weighted(best.traffic_with(@machines)) is some(rank) {
      @withdraw(edit best, best.order[rank])
    }
  }

  @link(0)
  @gain = -@withdrawn.sum(slot => best.members[slot].sum(member => member.inside)) / 2
  var pool = List.filled_by(@machines.size, machine => Size(machine))
  rng.shuffle(edit pool)
  count = rng.between(@limits.fewest_cells(pool.size), pool.size / @limits.least)
  for at in 0..count {
    @add_cell(pool[at * pool.size / count..(at + 1) * pool.size / count], best.order.size + at)
  }
}
