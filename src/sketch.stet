// An arrangement that's being worked on. It keeps its totals up to date as machines change cell,
// and can undo those changes. It may break the limits for a while, but never moves a fixed machine.
import ./layout { Limits }
import ./leeway { MoveLimit }
import ./today { Today }

// `flows[a][b]` is the yearly pieces that go straight between two machines, in either direction.
pub data Problem { today: read Today, flows: [List<Int>], limits: Limits, max_moves: MoveLimit }

pub type Sketch {
  pub readonly problem: Problem,
  pub readonly cell_of: List<Size>,
  pub readonly members: List<List<Size>> = [],
  pub readonly pull: List<List<Int>> = [],  // the flow between each cell and each machine
  pub readonly misfit: Int = 0,             // the machines that cells have too many or too few
  pub readonly trips: Int = 0,
  pub readonly moves: Int = 0,
  pub readonly history: List<(Size, Size)> = [],  // machines, and the cells that they left
  pub effort: Int = 0,                            // about how many shifts have been weighed
}

pub fn Sketch.new(problem: Problem, arranged: [Size]) -> Sketch {
  from problem

  var sketch = Sketch { problem, cell_of: arranged }
  for _ in 0..max(problem.today.numbers.size, (arranged.max() else 0) + 1) { sketch.add_cell() }
  for machine, cell in arranged {
    sketch.members[cell].push(machine)
    sketch.moves += Int(sketch.has_moved(machine))
    for other, flow in problem.flows[machine] {
      sketch.pull[cell][other] += flow
      if other < machine and arranged[other] != cell { sketch.trips += flow }
    }
  }

  sketch.misfit = sketch.members.sum(members => problem.limits.misfit(members.size))
  sketch
}

fn Sketch.add_cell(edit self) {
  @members.push([])
  @pull.push(List.filled(@cell_of.size, 0))
}

// A new cell with no machines.
pub fn Sketch.empty_cell(edit self) -> Size {
  for cell in @problem.today.numbers.size..@members.size {
    if @members[cell].is_empty() { return cell }
  }

  @add_cell()
  @members.size - 1
}

// The machine's cell today.
pub inline fn Sketch.origin(self, machine: Size) -> Size { @problem.today.cell_of[machine] }

pub inline fn Sketch.has_moved(self, machine: Size) -> Bool {
  @cell_of[machine] != @origin(machine)
}

// How many more machines may move. It's negative if too many have.
pub inline fn Sketch.spare_moves(self) -> Int { (@problem.max_moves else @cell_of.size) - @moves }

// Less is better. The first part is zero if the sketch meets the limits.
pub fn Sketch.score(self) -> (Int, Int, Int) { (@misfit + max(-@spare_moves(), 0), @trips, @moves) }

// These three say what it would add to a total if one machine changed cell.
pub inline fn Sketch.added_misfit(self, from: Size, to: Size) -> Int {
  (limits, leaving, joining) = (@problem.limits, @members[from].size, @members[to].size)
  limits.misfit(leaving - 1)
    - limits.misfit(leaving)
    + limits.misfit(joining + 1)
    - limits.misfit(joining)
}

pub inline fn Sketch.added_trips(self, machine: Size, to: Size) -> Int {
  @pull[@cell_of[machine]][machine] - @pull[to][machine]
}

pub inline fn Sketch.added_moves(self, machine: Size, to: Size) -> Int {
  Int(to != @origin(machine)) - Int(@has_moved(machine))
}

pub fn Sketch.send(edit self, machine: Size, to: Size) {
  require not @problem.today.places[machine].is_fixed, to != @cell_of[machine]

  @history.push((machine, @cell_of[machine]))
  @effort += @cell_of.size
  @relocate(machine, to)
}

simd fn Sketch.relocate(edit self, machine: Size, to: Size) {
  from = @cell_of[machine]
  @misfit += @added_misfit(from, to)
  @trips += @added_trips(machine, to)
  @moves += @added_moves(machine, to)
  @members[from].retain(member => member != machine)
  @members[to].push(machine)
  @cell_of[machine] = to

  // A sum of flows is at most 2^32 for each operation in the shop, so vector code can't wrap it.
  flows = @problem.flows[machine]
  edit leaving = @pull[from][..flows.size]
  for other, flow in flows { leaving[other] -%= flow }
  edit joining = @pull[to][..flows.size]
  for other, flow in flows { joining[other] +%= flow }
}

pub fn Sketch.keep(edit self) { @history.clear() }

// Goes back to the arrangement that was last kept.
pub fn Sketch.undo(edit self) {
  while @history.pop() is some((machine, from)) { @relocate(machine, from) }
}
