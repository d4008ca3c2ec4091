// What a copy of each machine could save in each cell, and which parts it would take work from.
import parallel
import ./floor { Floor }
import ./knapsack { GaveUp, has_choice }
import ./shop { Shop, StoredOperation, Visit, lookahead }

// A visit, with the cells that its pieces come from and go on to. Those are the number of cells at
// the ends of a routing.
pub data Stop { visit: Visit, quantity: Int, load: Int, before: Size, after: Size }

// Two stops at one machine are never adjacent, so their savings add up.
pub inline fn Stop.saving(self, home: Size, cell: Size) -> Int {
  @quantity
    * (Int(@before == cell) + Int(@after == cell) - Int(@before == home) - Int(@after == home))
}

// For each 64 parts from `first` on, `users` has a word for each machine, with a bit for each part.
type Page { first: Size, users: List<List<u64>> }

// Whether two copies of a machine could share its visits within their hours. It's unknown if the
// search gave up. No step changes it.
pub type Sharing = possible | impossible | unknown

// `potentials` has a row for each machine, with a column for each cell and a spare one. A copy's
// parts are among those of the machine in `originals`.
pub type Prospects {
  pub readonly sharing: List<Sharing> = [],
  cell_count: Size,
  potentials: List<Int>,
  pages: List<Page>,
  originals: List<Size>,
}

const page_count = 4

pub fn Prospects.new(shop_floor: Floor) -> Prospects {
  (workshop, cells) = (shop_floor.workshop, shop_floor.cells)
  count = workshop.machines.size
  words = workshop.parts.size.ceil_div(64 * page_count)
  found = parallel.filled_by(workshop.parts.size.ceil_div(max(64 * words, 1)), page => {
    first = page * 64 * words
    var potentials = List.filled(count * (cells.cell_count + 1), 0)
    var users = List<List<u64>>()
    for at, part in workshop.parts.chunk_up_to(page, 64 * words) {
      workshop.prefetch(first + at + lookahead)
      (routing, bit) = (workshop.routing(part), u64(1) << (at % 64))
      if at % 64 == 0 { users.push(List.filled(count, u64(0))) }
      edit masks = users[at / 64][..]
      add_gains(
        edit potentials,
        routing,
        part.quantity,
        cells.cell_of,
        cells.cell_count,
        machine => { masks[machine] |= bit },
      )
    }

    (Page { first, users }, potentials)
  })

  var potentials = List.filled(count * (cells.cell_count + 1), 0), pages = List<Page>()
  for (page, more) in take found {
    for at, potential in more { potentials[at] += potential }
    pages.push(page)
  }

  originals = List.filled_by(count, machine => Size(machine))
  var prospects = Prospects { cell_count: cells.cell_count, potentials, pages, originals }
  prospects.sharing =
    parallel.filled_by(count, machine => prospects.find_sharing(shop_floor, machine))
  prospects
}

fn Prospects.find_sharing(self, shop_floor: Floor, machine: Size) -> Sharing {
  workshop = shop_floor.workshop
  if not workshop.is_overloaded(machine) { return :possible }
  (overload, capacity) = (workshop.overload_of(machine), workshop.machines[machine].capacity.units)
  if overload > capacity { return :impossible }

  loads = @stops_at(shop_floor, machine, none).map(stop => stop.load)
  can_share = has_choice(loads, overload, capacity) catch GaveUp(_) { return :unknown }
  if can_share { :possible } else { :impossible }
}

// A stop gains only if neither of its neighbors is in its own cell, and then a copy saves a trip
// for each neighbor that it joins. `visit` is told of each operation's machine.
inline fn add_gains(
  edit potentials: [Int],
  routing: [StoredOperation],
  quantity: Int,
  cell_of: [Size],
  no_cell: Size,
  visit: fn(Size),
) {
  var machine = routing[0].machine(), home = cell_of[machine], before = no_cell
  visit(machine)
  for stored in routing[1..] {
    next = stored.machine()
    visit(next)
    after = cell_of[next]
    gain = quantity * Int((before != home) & (after != home))
    potentials[machine * (no_cell + 1) + before] += gain
    potentials[machine * (no_cell + 1) + after] += gain
    before = if next == machine { before } else { home }
    (machine, home) = (next, after)
  }

  potentials[machine * (no_cell + 1) + before] += quantity * Int(before != home)
}

// For each cell, what a copy there would save by taking every stop that gains from it.
pub inline fn Prospects.of_machine(self, machine: Size) -> [Int] {
  @potentials.chunk(machine, @cell_count + 1)[..@cell_count]
}

// Takes these parts out of the potentials, before a step changes them.
pub fn Prospects.remove_parts(edit self, shop_floor: Floor, parts: [Size]) {
  @add_signed(shop_floor, parts, -1)
}

// Puts them back, as they are after the step.
pub fn Prospects.add_parts(edit self, shop_floor: Floor, parts: [Size]) {
  @add_signed(shop_floor, parts, 1)
}

fn Prospects.add_signed(edit self, shop_floor: Floor, parts: [Size], sign: Int) {
  workshop = shop_floor.workshop
  for position in parts {
    part = workshop.parts[position]
    quantity = sign * part.quantity
    add_gains(
      edit @potentials,
      workshop.routing(part),
      quantity,
      shop_floor.cells.cell_of,
      @cell_count,
      _ => {},
    )
  }
}

pub fn Prospects.add_copy(edit self, machine: Size) {
  @sharing.push(:possible)
  @originals.push(@originals[machine])
  @potentials.grow_by(@cell_count + 1, 0)
}

// A machine's stops, in order. If `partners` is given, it may leave out those of the parts that
// visit none of them.
pub fn Prospects.stops_at(self, shop_floor: Floor, machine: Size, partners: [Size]?) -> List<Stop> {
  workshop = shop_floor.workshop
  by_page = parallel.map(@pages, page => {
    positions = @users_of(page, machine, partners)
    var stops = List<Stop>()
    stops.reserve(2 * positions.size)
    for at, position in positions {
      if positions.get(at + lookahead) is some(later) { workshop.parts.prefetch(later) }
      if positions.get(at + lookahead / 2) is some(later) { workshop.prefetch(later) }
      add_stops(edit stops, workshop, position, machine, shop_floor.cells.cell_of, @cell_count)
    }

    stops
  })

  by_page.flatten()
}

// What moving a machine to this cell would save, or none if that's below `least`. It's the
// potential there, less what the other stops lose. Only one that's next to another machine of its
// own cell can lose, and the first of those usually settles it.
pub fn Prospects.saving_if_moved(
  self,
  shop_floor: Floor,
  machine: Size,
  cell: Size,
  least: Int,
) -> Int? {
  cells = shop_floor.cells
  home = cells.cell_of[machine]
  neighbors = cells.machines_in(home).filter(other => other != machine)
  var saving = @of_machine(machine)[cell], stops = List<Stop>()
  for page in @pages {
    for at, masks in page.users {
      var word: u64 = 0
      for neighbor in neighbors {
        word |= masks[@originals[neighbor]] & masks[@originals[machine]]
      }

      while word != 0 {
        position = page.first + 64 * at + word.trailing_zeros()
        stops.clear()
        add_stops(edit stops, shop_floor.workshop, position, machine, cells.cell_of, @cell_count)
        saving += stops.sum(stop => min(stop.saving(home, cell), 0))
        if saving < least { return none }
        word &= word -% 1
      }
    }
  }

  if saving < least { none } else { saving }
}

// The parts that visit a machine or one like it.
pub fn Prospects.parts_at(self, machine: Size) -> List<Size> {
  @pages.flat_map(page => @users_of(page, machine, none))
}

fn Prospects.users_of(self, page: Page, machine: Size, partners: [Size]?) -> List<Size> {
  var users = page.users.map(masks => masks[@originals[machine]])
  if partners is some(others) {
    columns = others.map(other => @originals[other])
    for at, edit word in users {
      masks = page.users[at]
      var near: u64 = 0
      for column in columns { near |= masks[column] }
      word &= near
    }
  }

  var positions = List<Size>()
  for at, edit word in users {
    while word != 0 {
      positions.push(page.first + 64 * at + word.trailing_zeros())
      word &= word -% 1
    }
  }

  positions
}

inline fn add_stops(
  edit stops: List<Stop>,
  workshop: Shop,
  position: Size,
  machine: Size,
  cell_of: [Size],
  no_cell: Size,
) {
  part = workshop.parts[position]
  routing = workshop.routing(part)
  var end: Size = 0
  while routing[end..].find_where(stored => stored.machine() == machine) is some(skipped) {
    first = end + skipped
    var load = 0
    end = first
    while end < routing.size and routing[end].machine() == machine {
      load += workshop.operation(part, routing[end]).load.units
      end += 1
    }

    before = if first > 0 { cell_of[routing[first - 1].machine()] } else { no_cell }
    after = if end < routing.size { cell_of[routing[end].machine()] } else { no_cell }
    stops.push(Stop {
      visit: Visit { part: position, first, end },
      quantity: part.quantity,
      load,
      before,
      after,
    })
  }
}
