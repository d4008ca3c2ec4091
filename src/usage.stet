// Which machines each part uses, both as lists and as masks.
import parallel
import ./shop { Shop, lookahead }

const parts_per_page = 2048

// The machines of part `at` are `machines[starts[at]..starts[at + 1]]`.
type Page { machines: List<u32>, starts: List<u32>, quantities: List<u32> }

pub type Usage {
  pub readonly machine_count: Size,
  pub readonly part_count: Size,
  pages: List<Page>,
}

pub fn Usage.new(workshop: Shop) -> Usage {
  part_count = workshop.parts.size
  pages = parallel.filled_by(part_count.ceil_div(parts_per_page), page => {
    Page(workshop, page * parts_per_page, min((page + 1) * parts_per_page, part_count))
  })

  Usage { machine_count: workshop.machines.size, part_count, pages }
}

fn Page.new(workshop: Shop, first: Size, end: Size) -> Page {
  parts = workshop.parts[first..end]
  var last_user = List.filled(workshop.machines.size, u16.max_value())
  var machines = List.filled(parts.sum(part => Int(part.size)), u32(0)), count: Size = 0
  var starts = List.filled(parts.size + 1, u32(0))
  for at, part in parts {
    workshop.prefetch(first + at + lookahead)
    for step in workshop.routing(part) {
      machine = step.machine()
      machines[count] = u32(machine)
      count += Int(last_user[machine] != u16(at))
      last_user[machine] = u16(at)
    }

    starts[at + 1] = u32(count)
  }

  Page { machines: copy machines[..count], starts, quantities: parts.map(part => part.quantity) }
}

// Each machine comes once, where the part first reaches it.
pub inline fn Usage.machines_of(self, part: Size) -> [u32] {
  (page, at) = (part / parts_per_page, part % parts_per_page)
  @pages[page].machines[@pages[page].starts[at]..@pages[page].starts[at + 1]]
}

pub inline fn Usage.quantity_of(self, part: Size) -> u32 {
  @pages[part / parts_per_page].quantities[part % parts_per_page]
}

pub fn Usage.have_same_machines(self, a: Size, b: Size) -> Bool {
  (ours, theirs) = (@machines_of(a), @machines_of(b))
  ours.size == theirs.size and ours.all(machine => theirs.count(other => other == machine) > 0)
}

// The yearly pieces of some parts that use just the machines that `part` does.
pub data Lot { part: u32, quantity: u32 }

// For a loop over `count` parts that has reached `at`.
pub inline fn Usage.prefetch(self, at: Size, count: Size, part_at: fn(Size) -> u32) {
  if at + 2 * lookahead < count {
    part = part_at(at + 2 * lookahead)
    @pages[part / parts_per_page].starts.prefetch(part % parts_per_page)
  }

  if at + lookahead < count {
    part = part_at(at + lookahead)
    page = @pages[part / parts_per_page]
    page.machines.prefetch(page.starts[part % parts_per_page])
    page.machines.prefetch(page.starts[part % parts_per_page + 1])
  }
}

pub const lanes = 64
pub const rows = 4
pub const block_size = rows * lanes

// A bit, or a byte, for each part of a block.
pub type Mask = [u64; rows]
pub type Bytes = [[u8; lanes]; rows]

// Some parts, laid out so that vector code can look at a block of them at once. Lanes past the last
// part hold zeros.
pub data Table {
  machine_count: Size,
  masks: List<Mask>,                // the users of each machine, for each block in turn
  machine_counts: List<Bytes>,      // up to `max_count`, which stands for any more too
  volumes: List<List<[Bytes; 2]>>,  // the two low bytes of the quantities, and any two high ones
}

pub const max_count = 127

pub fn Table.new(usage: Usage, lots: [Lot]) -> Table {
  blocks = lots.size.ceil_div(block_size)
  zeros: Bytes = [[0; lanes]; rows]
  var masks: List<Mask> = List.filled(blocks * usage.machine_count, [0; rows])
  var machine_counts = List.filled(blocks, zeros), low = List.filled(blocks, [zeros; 2])
  var high = List<[Bytes; 2]>()
  for at, lot in lots {
    usage.prefetch(at, lots.size, later => lots[later].part)
    (block, row, lane) = (at / block_size, at / lanes % rows, at % lanes)
    machines = usage.machines_of(lot.part)
    edit block_masks = masks.chunk(block, usage.machine_count)
    for machine in machines { block_masks[machine][row] |= u64(1) << lane }
    machine_counts[block][row][lane] = u8(min(machines.size, max_count))

    quantity = lot.quantity.le_bytes()
    (low[block][0][row][lane], low[block][1][row][lane]) = (quantity[0], quantity[1])
    if (quantity[2] | quantity[3]) != 0 {
      high.grow_to(blocks, [zeros; 2])
      (high[block][0][row][lane], high[block][1][row][lane]) = (quantity[2], quantity[3])
    }
  }

  var volumes: List<List<[Bytes; 2]>> = [low]
  if not high.is_empty() { volumes.push(high) }
  Table { machine_count: usage.machine_count, masks, machine_counts, volumes }
}

// Running totals of small weights times the two bytes of the volumes. Each lane gains less than
// 2^19 from a block, so they hold those of `max_blocks`.
pub data Totals { low: [i32; 16] = [0; 16], high: [i32; 16] = [0; 16] }

pub const max_blocks = 2048

// The weights are at most 127. Each loop is one instruction where there's a dot product of bytes.
pub inline fn Totals.add(edit self, weights: [u8; lanes], low: [u8; lanes], high: [u8; lanes]) {
  for k in 0..16 { @low[k] +%= dot_of_four(weights, low, k) }
  for k in 0..16 { @high[k] +%= dot_of_four(weights, high, k) }
}

inline fn dot_of_four(weights: [u8; lanes], bytes: [u8; lanes], k: Int) -> i32 {
  i32(bytes[4 * k]) * i32(i8.wrap(weights[4 * k]))
    + i32(bytes[4 * k + 1]) * i32(i8.wrap(weights[4 * k + 1]))
    + i32(bytes[4 * k + 2]) * i32(i8.wrap(weights[4 * k + 2]))
    + i32(bytes[4 * k + 3]) * i32(i8.wrap(weights[4 * k + 3]))
}

pub inline fn Totals.sum(self) -> Int {
  var sum = 0
  for k in 0..16 { sum += Int(@low[k]) + 256 * Int(@high[k]) }
  sum
}
