// Which cell each machine and each part is in.
import parallel
import ./shop { Shop, StoredOperation, lookahead }

// The machines of one cell.
pub type Group = List<Size>

// How many machines a cell may have.
pub data Limits { least: Int, most: Int } where 1 <= least <= most

pub fn Limits.fewest_cells(self, machine_count: Size) -> Size { machine_count.ceil_div(@most) }

// Whether a machine can go from a cell of one size to a cell of another.
pub fn Limits.can_pass(self, from: Size, to: Size) -> Bool { (from > @least) & (to < @most) }

// How many machines a cell has too many or too few. An empty one is closed, and so has none.
pub inline fn Limits.misfit(self, size: Int) -> Int {
  if size == 0 { 0 } else { max(max(size - @most, @least - size), 0) }
}

inline fn Limits.are_met_by(self, cell: Size, cell_of: [Size]) -> Bool {
  @misfit(cell_of.count(other => other == cell)) == 0
}

// Whether this many machines can be divided into cells.
pub fn Limits.can_hold(self, machine_count: Size) -> Bool {
  // The limits are refused only if no number of cells would do.
  claim every cells: Size {
    if cells * @least <= machine_count <= cells * @most { result }
  }

  claim if result {
    @fewest_cells(machine_count) * @least <= machine_count <= @fewest_cells(machine_count) * @most
  }

  @fewest_cells(machine_count) <= machine_count / @least
}

// `cell_of` has one entry for each machine, so no machine can be in two cells. A cell with no
// machines is closed.
pub type Layout {
  pub readonly cell_of: List<Size>,
  pub readonly cell_count: Size,
  pub readonly limits: Limits,
}
  claim every cell in @cell_of { cell < @cell_count }
  claim every cell in 0..@cell_count {
    size = @cell_of.count(other => other == cell)
    size == 0 or @limits.least <= size <= @limits.most
  }

pub spec fn Layout.has_no_closed_cell(self) -> Bool {
  every cell in 0..@cell_count { @cell_of.count(other => other == cell) > 0 }
}

// It's none if a cell's size is outside the limits, as an empty one's is.
pub fn Layout.checked(take cell_of: List<Size>, limits: Limits) -> Layout? {
  claim if result is some(layout) { layout.cell_of == old cell_of and layout.limits == limits }
  claim if result is some(layout) { layout.has_no_closed_cell() }

  cell_count = if cell_of.max() is some(last) { last + 1 } else { 0 }
  for cell in 0..cell_count {
    if not limits.least <= cell_of.count(other => other == cell) <= limits.most { return none }
  }

  Layout { cell_of, cell_count, limits }
}

// This is also none if a machine is in no group, or is listed twice.
pub fn Layout.of_groups(groups: [Group], machine_count: Size, limits: Limits) -> Layout? {
  claim if result is some(layout) {
    layout.cell_of.size == machine_count and layout.limits == limits and layout.has_no_closed_cell()
  }

  if groups.sum(group => group.size) != machine_count { return none }
  var cell_of = List<Size>()
  for machine in 0..machine_count {
    cell_of.push(try groups.find_where(group => group.has(machine)))
  }

  Layout.checked(cell_of, limits)
}

// The same cells with other machines in them. A cell that's left empty closes, and the others keep
// their positions. It's none if an open cell's size is outside the limits.
pub fn Layout.rearranged(self, take cell_of: List<Size>) -> Layout? {
  require every cell in cell_of { cell < @cell_count }
  claim if result is some(layout) { layout.cell_of == old cell_of and layout.limits == @limits }

  for cell in 0..@cell_count {
    if not @limits.are_met_by(cell, cell_of) { return none }
  }

  Layout { cell_of, cell_count: @cell_count, limits: @limits }
}

// The same, for one machine's move. Many moves may be weighed for a step, so only the two cells
// that change are counted.
pub fn Layout.with_machine_in(self, machine: Size, cell: Size) -> Layout? {
  require machine < @cell_of.size, cell < @cell_count
  claim if result is some(layout) {
    layout.cell_of == @cell_of.with_item_at(machine, cell) and layout.limits == @limits
  }

  var cell_of = copy @cell_of
  from = replace(edit cell_of[machine], cell)
  if not (@limits.are_met_by(from, cell_of) and @limits.are_met_by(cell, cell_of)) { return none }
  Layout { cell_of, cell_count: @cell_count, limits: @limits }
}

pub fn Layout.with_room_for(self, extra: Size) -> Layout {
  Layout { ..self, limits: Limits { least: @limits.least, most: @limits.most + extra } }
}

// How many more machines each cell may have.
pub fn Layout.free_places(self) -> List<Int> {
  var room = List.filled(@cell_count, @limits.most)
  for cell in @cell_of { room[cell] -= 1 }
  room
}

pub fn Layout.numbers_from_one(self) -> List<Size> {
  List.filled_by(@cell_count, cell => Size(cell + 1))
}

pub fn Layout.machines_in(self, cell: Size) -> List<Size> {
  var machines = List<Size>()
  for machine, its_cell in @cell_of {
    if its_cell == cell { machines.push(machine) }
  }

  machines
}

spec fn Layout.is_in(self, stored: StoredOperation, cell: Int) -> Bool {
  @cell_of.get(stored.machine()) is some(its_cell) and its_cell == cell
}

spec fn Layout.share_of(self, cell: Int, routing: [StoredOperation]) -> Int {
  routing.count(stored => @is_in(stored, cell))
}

// A part belongs to the cell that does most of its operations, or the first such cell it reaches.
pub spec fn Layout.is_home(self, home: Int, routing: [StoredOperation]) -> Bool {
  0 <= home < @cell_count
    and (every cell in 0..@cell_count { @share_of(cell, routing) <= @share_of(home, routing) })
    and every at, stored in routing {
      every cell in 0..@cell_count {
        if @is_in(stored, cell) and @share_of(cell, routing) == @share_of(home, routing) {
          any earlier in 0..=at { @is_in(routing[earlier], home) }
        }
      }
    }
}

inline fn Layout.operations_in(self, cell: Size, routing: [StoredOperation]) -> Size {
  claim result == @share_of(cell, routing)

  routing.count(operation => @cell_of[operation.machine()] == cell)
}

pub fn Layout.home_of(self, routing: [StoredOperation]) -> Size {
  require routing.size > 0
  claim @is_home(result, routing)

  var home = @cell_of[routing[0].machine()], most = @operations_in(home, routing)
  var visited: List<Size> = [home]
  spec var reached_at = 0
  for at, stored in routing {
    invariant home < @cell_count and most == @share_of(home, routing)
    invariant 0 <= reached_at <= at
      and reached_at < routing.size
      and @is_in(routing[reached_at], home)
    invariant every cell in visited { @share_of(cell, routing) <= most }
    invariant every earlier in 0..at {
      every cell in 0..@cell_count {
        if @is_in(routing[earlier], cell) {
          @share_of(cell, routing) + Int(earlier < reached_at) <= most
        }
      }
    }

    cell = @cell_of[stored.machine()]
    if visited.has(cell) { continue }
    visited.push(cell)
    count = @operations_in(cell, routing)
    if count > most {
      (home, most) = (cell, count)
      spec reached_at = at
    }
  }

  home
}

// The same, but quicker where one cell does most of the work.
inline fn Layout.likely_home_of(self, routing: [StoredOperation]) -> Size {
  claim @is_home(result, routing)

  for guess in [0, routing.size - 1, routing.size / 2] {
    cell = @cell_of[routing[guess].machine()]
    if 2 * @operations_in(cell, routing) > routing.size {
      prove every other in 0..@cell_count {
        other == cell or @share_of(other, routing) < @share_of(cell, routing)
      }

      return cell
    }
  }

  @home_of(routing)
}

// Each part's cell.
pub fn Layout.homes(self, workshop: Shop) -> List<u32> {
  claim result.size == workshop.parts.size
  claim every at, home in result { @is_home(home, workshop.routing_at(at)) }

  parallel.filled_by(workshop.parts.size, at => {
    workshop.prefetch(at + lookahead)
    u32(@likely_home_of(workshop.routing(workshop.parts[at])))
  })
}
