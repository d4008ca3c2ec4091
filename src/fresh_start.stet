// The cells that a shop would get on an empty floor, as a draft for the search for moves.
import ./cells { form_cells }
import ./layout { Layout, Limits }
import ./shop { Packed, Shop }
import ./transfers { Traffic }

// The cells of the plan without `--today`, which is the one to beat. Unless there's a list of
// machines, that plan doesn't know the idle ones, and they'd lead its search to other cells. So
// they're added afterward.
pub fn fresh_cells(workshop: Shop, traffic: Traffic, limits: Limits, has_list: Bool) -> List<Size> {
  var is_known = List.filled(workshop.machines.size, has_list)
  for part in workshop.parts {
    for stored in workshop.routing(part) { is_known[stored.machine()] = true }
  }

  count = is_known.count(known => known)
  if count == is_known.size or not limits.can_hold(count) {
    return form_cells(workshop, traffic, limits).cell_of
  }

  busy = with_only(workshop, is_known)
  with_idle(form_cells(busy, Traffic(busy), limits), is_known)
}

// The machines that are left out have no operations.
fn with_only(workshop: Shop, is_kept: [Bool]) -> Shop {
  var packed = Packed { parts: workshop.parts, details: workshop.details, names: workshop.names }
  var positions = List<Size>()
  for position, machine in workshop.machines {
    positions.push(packed.machines.size)
    if is_kept[position] { packed.machines.push(machine) }
  }

  packed.operations = workshop.operations.map(stored => stored.on(positions[stored.machine()]))
  Shop.checked(packed) else panic("the loads are as they were")
}

// As many idle machines as can make up cells by themselves do so, and the rest take free places. If
// there are too few of those, they're left in a cell that's too small.
fn with_idle(cells: Layout, is_busy: [Bool]) -> List<Size> {
  limits = cells.limits
  idle_count = is_busy.size - cells.cell_of.size
  var apart = idle_count
  while not limits.can_hold(apart) { apart -= 1 }

  var seats = List.filled_by(apart, at => Size(cells.cell_count + at % limits.fewest_cells(apart)))
  for cell in 0..cells.cell_count {
    seats.grow_by(min(limits.most - cells.machines_in(cell).size, idle_count - seats.size), cell)
  }

  seats.grow_to(idle_count, cells.cell_count + limits.fewest_cells(apart))
  var busy_seats = cells.cell_of.reversed(), cell_of = List<Size>()
  for busy in is_busy {
    cell_of.push((if busy { busy_seats.pop() } else { seats.pop() }) else panic("each has a seat"))
  }

  cell_of
}
