// Which cell each machine and each part is in.
import parallel
import ./shop { Shop, Step, lookahead }

// The machines of one cell.
pub type Group = List<Size>

// How many machines a cell may have.
pub data Limits { least: Int, most: Int } where 1 <= least <= most

pub fn Limits.fewest_cells(self, machine_count: Size) -> Size { machine_count.ceil_div(@most) }

// Whether a machine can go from a cell of one size to a cell of another.
pub fn Limits.can_pass(self, from: Size, to: Size) -> Bool { (from > @least) & (to < @most) }

// Whether this many machines can be divided into cells.
pub fn Limits.can_hold(self, machine_count: Size) -> Bool {
  // The limits are refused only if no number of cells would do.
  claim every cells: Size {
    if cells * @least <= machine_count <= cells * @most { result }
  }

  claim if result {
    @fewest_cells(machine_count) * @least <= machine_count <= @fewest_cells(machine_count) * @most
  }

  @fewest_cells(machine_count) <= machine_count / @least
}

// `cell_of` has one entry for each machine, so no machine can be in two cells.
pub type Layout {
  pub readonly cell_of: List<Size>,
  pub readonly cell_count: Size,
  pub readonly limits: Limits,
}
  claim every cell in @cell_of { cell < @cell_count }
  claim every cell in 0..@cell_count {
    @limits.least <= @cell_of.count(other => other == cell) <= @limits.most
  }

// The only way to make a Layout. It's none if a cell's size is outside the limits.
pub fn Layout.checked(take cell_of: List<Size>, limits: Limits) -> Layout? {
  claim if result is some(layout) { layout.cell_of == old cell_of and layout.limits == limits }

  cell_count = if cell_of.max() is some(last) { last + 1 } else { 0 }
  for cell in 0..cell_count {
    if not limits.least <= cell_of.count(other => other == cell) <= limits.most { return none }
  }

  Layout { cell_of, cell_count, limits }
}

// This is also none if a machine is in no group, or is listed twice.
pub fn Layout.of_groups(groups: [Group], machine_count: Size, limits: Limits) -> Layout? {
  claim if result is some(layout) {
    layout.cell_of.size == machine_count and layout.limits == limits
  }

  if groups.sum(group => group.size) != machine_count { return none }
  var cell_of = List<Size>()
  for machine in 0..machine_count {
    cell_of.push(try groups.find_where(group => group.has(machine)))
  }

  Layout.checked(cell_of, limits)
}

pub fn Layout.with_room_for(self, extra: Size) -> Layout {
  Layout { ..self, limits: Limits { least: @limits.least, most: @limits.most + extra } }
}

pub fn Layout.machines_in(self, cell: Size) -> List<Size> {
  var machines = List<Size>()
  for machine, its_cell in @cell_of {
    if its_cell == cell { machines.push(machine) }
  }

  machines
}

inline fn Layout.operations_in(self, cell: Size, routing: [Step]) -> Size {
  routing.count(operation => @cell_of[operation.machine()] == cell)
}

// A part belongs to the cell that does most of its operations, or the first such cell it reaches.
pub fn Layout.home_of(self, routing: [Step]) -> Size {
  claim result < @cell_count
  claim every operation in routing {
    @operations_in(@cell_of[operation.machine()], routing) <= @operations_in(result, routing)
  }

  var visited = List<Size>()
  for at, operation in routing {
    invariant every earlier in routing[..at] { visited.has(@cell_of[earlier.machine()]) }

    visited.push_unique(@cell_of[operation.machine()])
  }

  visited.min_by(cell => -@operations_in(cell, routing)) else panic("a routing isn't empty")
}

// The same, but quicker where one cell does most of the work.
inline fn Layout.likely_home_of(self, routing: [Step]) -> Size {
  claim result < @cell_count
  claim every operation in routing {
    @operations_in(@cell_of[operation.machine()], routing) <= @operations_in(result, routing)
  }

  for guess in [0, routing.size - 1, routing.size / 2] {
    cell = @cell_of[routing[guess].machine()]
    if 2 * @operations_in(cell, routing) > routing.size { return cell }
  }

  @home_of(routing)
}

// Each part's cell.
pub fn Layout.homes(self, workshop: Shop) -> List<u32> {
  claim result.size == workshop.parts.size
  claim every at, home in result {
    routing = workshop.routing(workshop.parts[at])
    home < @cell_count and every operation in routing {
      @operations_in(@cell_of[operation.machine()], routing) <= @operations_in(home, routing)
    }
  }

  parallel.filled_by(workshop.parts.size, at => {
    workshop.prefetch(at + lookahead)
    u32(@likely_home_of(workshop.routing(workshop.parts[at])))
  })
}
