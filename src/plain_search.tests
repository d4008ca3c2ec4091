// The search as it was before it was tuned. The tuned one has to make just the same changes.
import random
import ./layout { Group, Limits }

// Returns cells in which no single move, swap or merge within the limits would save a trip.
pub fn improve(
  draft: [Group],
  flows: [List<Int>],
  limits: Limits,
  rounds: Size,
  seed: Int,
) -> List<Group> {
  var best = Search { flows, limits, cells: [], inside: List.filled(flows.size, 0) }
  best.settle(draft.map(group => best.add_cell(group)))

  var rng = random.new(seed)
  for _ in 0..rounds {
    var trial = copy best
    changed = trial.reshuffle(edit rng)
    trial.settle(changed)
    if trial.inside.sum() >= best.inside.sum() { best = trial }
  }

  best.cells
}

// `inside[machine]` is the flow between that machine and the rest of its cell. A cell that loses
// its machines stays in the list until `settle` ends, so that the others keep their positions.
type Search { flows: [List<Int>], limits: Limits, cells: List<Group>, inside: List<Int> }

// A change to a home cell and one other.
type Change = send(Size) | fetch(Size) | swap(sent: Size, fetched: Size) | merge
type Offer { change: Change, other: Size, saving: Int }

fn Search.place(edit self, machine: Size, cell: Size) {
  for neighbor in @cells[cell] {
    @inside[neighbor] += @flows[machine][neighbor]
    @inside[machine] += @flows[machine][neighbor]
  }

  @cells[cell].push(machine)
}

fn Search.lift(edit self, machine: Size, cell: Size) {
  @cells[cell].retain(member => member != machine)
  for neighbor in @cells[cell] { @inside[neighbor] -= @flows[machine][neighbor] }
  @inside[machine] = 0
}

fn Search.relocate(edit self, machine: Size, from: Size, to: Size) {
  @lift(machine, from)
  @place(machine, to)
}

fn Search.add_cell(edit self, machines: [Size]) -> Size {
  cell = @cells.size
  @cells.push([])
  for machine in machines { @place(machine, cell) }
  cell
}

fn Search.empty_cell(edit self, cell: Size) -> Group {
  machines = replace(edit @cells[cell], [])
  for machine in machines { @inside[machine] = 0 }
  machines
}

// The flow between each machine and the group.
fn pull_of(group: [Size], flows: [List<Int>]) -> List<Int> {
  var pull = List.filled(flows.size, 0)
  for member in group {
    row = flows[member][..pull.size]
    for machine in 0..pull.size { pull[machine] += row[machine] }
  }

  pull
}

fn Offer.raise(edit self, change: Change, other: Size, saving: Int) {
  if saving > @saving { self = Offer { change, other, saving } }
}

// The change to this cell that saves most.
fn Search.best_offer(self, home: Size) -> Offer? {
  ours = @cells[home]
  pull = pull_of(ours, @flows)
  var best = Offer { change: :merge, other: home, saving: 0 }
  for other, theirs in @cells {
    // No change between two cells can save more trips than now pass between them.
    between = theirs.sum(machine => pull[machine])
    if other == home or between <= best.saving { continue }
    if ours.size + theirs.size <= @limits.most {
      best.raise(:merge, other, between)
      continue
    }

    if @can_pass(other, home) {
      for fetched in theirs {
        best.raise(:fetch(fetched), other, pull[fetched] - @inside[fetched])
      }
    }

    for sent in ours {
      if between - @inside[sent] <= best.saving { continue }
      row = @flows[sent]
      by_sending = theirs.sum(machine => row[machine]) - @inside[sent]
      if @can_pass(home, other) { best.raise(:send(sent), other, by_sending) }
      for fetched in theirs {
        // Each half counts the flow between the two machines, which stay apart.
        by_fetching = pull[fetched] - @inside[fetched]
        best.raise(:swap(sent, fetched), other, by_sending + by_fetching - 2 * row[fetched])
      }
    }
  }

  if best.saving > 0 { best } else { none }
}

// Whether the limits let one machine go from one cell to another.
fn Search.can_pass(self, from: Size, to: Size) -> Bool {
  @cells[from].size > @limits.least and @cells[to].size < @limits.most
}

// Makes changes until none saves a trip. A change's saving depends only on its two cells, so only
// the cells that have changed need another look.
fn Search.settle(edit self, take changed: List<Size>) {
  while changed.pop() is some(home) {
    offer = @best_offer(home) else continue
    match offer.change {
      :send(sent) => @relocate(sent, home, offer.other)
      :fetch(fetched) => @relocate(fetched, offer.other, home)
      :swap(sent, fetched) => {
        @relocate(sent, home, offer.other)
        @relocate(fetched, offer.other, home)
      }
      :merge => for machine in @empty_cell(offer.other) { @place(machine, home) }
    }

    changed.push_unique(offer.other)
    changed.push(home)
  }

  @cells.retain(cell => not cell.is_empty())
}

// Pools a random cell with up to two that it trades with, and deals their machines into any number
// of cells that the limits allow. Returns the new cells.
fn Search.reshuffle(edit self, edit rng: random.Rng) -> List<Size> {
  var pool = @empty_cell(rng.below(@cells.size))
  for _ in 0..2 {
    pull = pull_of(pool, @flows)
    traffic = @cells.map(cell => F64(cell.sum(machine => pull[machine])))
    if rng.weighted(traffic) is some(cell) { pool.append(@empty_cell(cell)) }
  }

  rng.shuffle(edit pool)
  count = rng.between(@limits.fewest_cells(pool.size), pool.size / @limits.least)
  List.filled_by(count, at => @add_cell(pool[at * pool.size / count..(at + 1) * pool.size / count]))
}
