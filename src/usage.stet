// Which machines each part uses, both as lists and as masks.
part proofs/usage

import parallel
import ./shop { Shop, lookahead }

const parts_per_page = 2048

// The machines of part `at` are `machines[starts[at]..starts[at + 1]]`.
type Page { machines: List<u32>, starts: List<u32>, quantities: List<u32> }

pub type Usage {
  pub readonly machine_count: Size,
  pub readonly part_count: Size,
  pages: List<Page>,
}

pub fn Usage.new(workshop: Shop) -> Usage {
  part_count = workshop.parts.size
  pages = parallel.filled_by(part_count.ceil_div(parts_per_page), page => {
    Page(workshop, page * parts_per_page, min((page + 1) * parts_per_page, part_count))
  })

  Usage { machine_count: workshop.machines.size, part_count, pages }
}

fn Page.new(workshop: Shop, first: Size, end: Size) -> Page {
  parts = workshop.parts[first..end]
  var last_user = List.filled(workshop.machines.size, u16.max_value())
  var machines = List.filled(parts.sum(part => Int(part.size)), u32(0)), count: Size = 0
  var starts = List.filled(parts.size + 1, u32(0))
  for at, part in parts {
    workshop.prefetch(first + at + lookahead)
    for stored in workshop.routing(part) {
      machine = stored.machine()
      machines[count] = u32(machine)
      count += Int(last_user[machine] != u16(at))
      last_user[machine] = u16(at)
    }

    starts[at + 1] = u32(count)
  }

  Page { machines: copy machines[..count], starts, quantities: parts.map(part => part.quantity) }
}

pub spec fn Usage.machines_at(self, part: Size) -> [u32] {
  page = @pages.get(part / parts_per_page) else return []
  start = page.starts.get(part % parts_per_page) else return []
  end = page.starts.get(part % parts_per_page + 1) else return []
  page.machines.slice(start, end) else []
}

// Each machine comes once, where the part first reaches it.
pub inline fn Usage.machines_of(self, part: Size) -> [u32] {
  claim result == @machines_at(part)

  (page, at) = (part / parts_per_page, part % parts_per_page)
  @pages[page].machines[@pages[page].starts[at]..@pages[page].starts[at + 1]]
}

pub inline fn Usage.quantity_of(self, part: Size) -> u32 {
  @pages[part / parts_per_page].quantities[part % parts_per_page]
}

pub fn Usage.have_same_machines(self, a: Size, b: Size) -> Bool {
  (ours, theirs) = (@machines_of(a), @machines_of(b))
  ours.size == theirs.size and ours.all(machine => theirs.count(other => other == machine) > 0)
}

// The yearly pieces of some parts that use just the machines that `part` does.
pub data Lot { part: u32, quantity: u32 }

// For a loop over `count` parts that has reached `at`.
pub inline fn Usage.prefetch(self, at: Size, count: Size, part_at: fn(Size) -> u32) {
  if at + 2 * lookahead < count {
    part = part_at(at + 2 * lookahead)
    @pages[part / parts_per_page].starts.prefetch(part % parts_per_page)
  }

  if at + lookahead < count {
    part = part_at(at + lookahead)
    page = @pages[part / parts_per_page]
    page.machines.prefetch(page.starts[part % parts_per_page])
    page.machines.prefetch(page.starts[part % parts_per_page + 1])
  }
}

pub const lanes = 64
pub const rows = 4
pub const block_size = rows * lanes

// A bit, or a byte, for each part of a block.
pub type Mask = [u64; rows]
pub type Bytes = [[u8; lanes]; rows]

// Some parts, laid out so that vector code can look at a block of them at once. Lanes past the last
// part hold zeros. Only proofs see `usage` and `lots`, which are what it was made from.
pub data Table {
  machine_count: Size,
  masks: List<Mask>,                // the users of each machine, for each block in turn
  machine_counts: List<Bytes>,      // up to `max_count`, which stands for any more too
  volumes: List<List<[Bytes; 2]>>,  // the two low bytes of the quantities, and any two high ones
  usage: ProofOnly<Usage>,
  lots: ProofOnly<List<Lot>>,
}

pub const max_count = 127

// The machines and the quantity of the lot in the lane `at` of a whole table.
pub spec fn machines_in(usage: Usage, lots: [Lot], at: Int) -> [u32] {
  if lots.get(at) is some(lot) { usage.machines_at(lot.part) } else { [] }
}

pub spec fn quantity_in(lots: [Lot], at: Int) -> Int { Int(lots.get(at)?.quantity else 0) }

pub spec fn Table.is_user(self, at: Int, machine: Int) -> Bool {
  has_mark(@masks, @machine_count, at, machine)
}

// The low or the high 16 bits of that lane's quantity.
pub spec fn Table.half_at(self, half: Int, at: Int) -> Int {
  half_in(@volumes.get(half) else [], at)
}

pub spec fn Table.count_at(self, at: Int) -> Int { count_in(@machine_counts, at) }

// Whether each lane has its lot's machines and quantity.
pub spec fn Table.is_sound(self) -> Bool {
  blocks = @lots.size.ceil_div(block_size)
  @machine_counts.size == blocks
    and 1 <= @volumes.size <= 2
    and (every volumes in @volumes { volumes.size == blocks })
    and every at: Size {
      used = machines_in(@usage, @lots, at)
      @half_at(0, at) + 65_536 * @half_at(1, at) == quantity_in(@lots, at)
        and @count_at(at) == min(used.size, max_count)
        and every machine: u32 { @is_user(at, machine) == used.has(machine) }
    }
}

spec fn has_mark(masks: [Mask], machine_count: Int, at: Int, machine: Int) -> Bool {
  at >= 0
    and 0 <= machine < machine_count
    and masks.get(at / block_size * machine_count + machine) is some(mask)
    and ((mask[at / lanes % rows] >> (at % lanes)) & 1) == 1
}

spec fn half_in(volumes: [[Bytes; 2]], at: Int) -> Int {
  if at < 0 { return 0 }
  bytes = volumes.get(at / block_size) else return 0
  bytes[0][at / lanes % rows][at % lanes] + 256 * bytes[1][at / lanes % rows][at % lanes]
}

spec fn count_in(counts: [Bytes], at: Int) -> Int {
  if at >= 0 and counts.get(at / block_size) is some(bytes) {
    Int(bytes[at / lanes % rows][at % lanes])
  } else {
    0
  }
}

inline fn set_marks(edit masks: [Mask], machine_count: Size, at: Size, machines: [u32]) {
  claim every other: Size {
    every machine: u32 {
      has_mark(masks, machine_count, other, machine)
        == (has_mark(old masks, machine_count, other, machine)
          or (other == at and machines.has(machine)))
    }
  }

  (block, row, lane) = (at / block_size, at / lanes % rows, at % lanes)
  for machine in machines {
    masks.chunk(block, machine_count)[machine][row] |= u64(1) << lane
  }
}

inline fn set_half(edit volumes: [[Bytes; 2]], at: Size, half: u16) {
  claim every other: Size {
    half_in(volumes, other) == if other == at { Int(half) } else { half_in(old volumes, other) }
  }

  (block, row, lane) = (at / block_size, at / lanes % rows, at % lanes)
  (volumes[block][0][row][lane], volumes[block][1][row][lane]) = (u8(half % 256), u8(half / 256))
}

inline fn set_count(edit counts: [Bytes], at: Size, count: u8) {
  claim every other: Size {
    count_in(counts, other) == if other == at { Int(count) } else { count_in(old counts, other) }
  }

  counts[at / block_size][at / lanes % rows][at % lanes] = count
}

pub fn Table.new(usage: Usage, lots: [Lot]) -> Table {
  claim result.is_sound() and result.usage == usage and result.lots == lots

  blocks = lots.size.ceil_div(block_size)
  zeros: Bytes = [[0; lanes]; rows]
  var masks: List<Mask> = List.filled(blocks * usage.machine_count, [0; rows])
  var machine_counts = List.filled(blocks, zeros), low = List.filled(blocks, [zeros; 2])
  var high = List<[Bytes; 2]>()
  for at, lot in lots {
    invariant high.size == 0 or high.size == blocks
    invariant every other: Size {
      half_in(low, other) == quantity_in(lots[..at], other) % 65_536
    }

    invariant every other: Size {
      half_in(high, other) == quantity_in(lots[..at], other) / 65_536
    }

    invariant every other: Size {
      count_in(machine_counts, other) == min(machines_in(usage, lots[..at], other).size, max_count)
    }

    invariant every other: Size {
      every machine: u32 {
        has_mark(masks, usage.machine_count, other, machine)
          == machines_in(usage, lots[..at], other).has(machine)
      }
    }

    usage.prefetch(at, lots.size, later => lots[later].part)
    machines = usage.machines_of(lot.part)
    set_marks(edit masks, usage.machine_count, at, machines)
    set_count(edit machine_counts, at, u8(min(machines.size, max_count)))
    set_half(edit low, at, u16(lot.quantity % 65_536))
    if lot.quantity >= 65_536 {
      high.grow_to(blocks, [zeros; 2])
      set_half(edit high, at, u16(lot.quantity / 65_536))
    }
  }

  var volumes: List<List<[Bytes; 2]>> = [low]
  if not high.is_empty() { volumes.push(high) }
  Table {
    machine_count: usage.machine_count,
    masks,
    machine_counts,
    volumes,
    usage: proof_only(usage),
    lots: proof_only(lots),
  }
}

// Running totals of small weights times the two bytes of the volumes. Only proofs see `adds`, which
// counts the rows that have been added.
pub type Totals {
  low: [i32; 16] = [0; 16],
  high: [i32; 16] = [0; 16],
  pub readonly adds: ProofOnly<Size> = proof_only(0),
}
  claim every k in 0..16 {
    0 <= @low[k] <= @adds * most_per_add and 0 <= @high[k] <= @adds * most_per_add
  }

const most_per_add = 4 * 127 * 255

// No lane overflows with the rows of this many blocks.
pub const max_blocks = 2048

pub fn Totals.new() -> Totals {
  claim result.value() == 0 and result.adds == 0

  Totals {}
}

pub spec fn Totals.value(self) -> Int { range_list(0, 16).sum(k => @low[k] + 256 * @high[k]) }

// The first `count` weights times their volumes.
pub spec fn weighted(weights: [u8; lanes], low: [u8; lanes], high: [u8; lanes], count: Int) -> Int {
  range_list(0, min(count, lanes)).sum(k => weights[k] * (low[k] + 256 * high[k]))
}

// Each loop is one instruction where there's a dot product of bytes.
pub inline fn Totals.add(edit self, weights: [u8; lanes], low: [u8; lanes], high: [u8; lanes]) {
  proved require @adds < rows * max_blocks and every weight in weights { weight <= 127 }
  claim @value() == (old self).value() + weighted(weights, low, high, lanes)
    and @adds == old @adds + 1

  spec before = self
  add_dots(edit @low, weights, low, @adds)
  add_dots(edit @high, weights, high, @adds)
  @adds = proof_only(@adds + 1)
  prove every end in 0..=16 {
    range_list(0, end).sum(k => @low[k] + 256 * @high[k])
      == range_list(0, end).sum(k => before.low[k] + 256 * before.high[k])
        + weighted(weights, low, high, 4 * end)
  } by {
    four_more(weights, low, high, end - 1)
  }
}

spec fn dot_at(weights: [u8; lanes], bytes: [u8; lanes], k: Int) -> Int {
  if not 0 <= k < 16 { return 0 }
  weights[4 * k] * bytes[4 * k]
    + weights[4 * k + 1] * bytes[4 * k + 1]
    + weights[4 * k + 2] * bytes[4 * k + 2]
    + weights[4 * k + 3] * bytes[4 * k + 3]
}

inline fn add_dots(
  edit sums: [i32; 16],
  weights: [u8; lanes],
  bytes: [u8; lanes],
  adds: ProofOnly<Size>,
) {
  proved require adds < rows * max_blocks and every weight in weights { weight <= 127 }
  proved require every sum in sums { 0 <= sum <= adds * most_per_add }
  claim every k, sum in sums {
    sum == (old sums)[k] + dot_at(weights, bytes, k) and 0 <= sum <= (adds + 1) * most_per_add
  }

  for k in 0..16 { sums[k] +%= dot_of_four(weights, bytes, k) }
}

inline fn dot_of_four(weights: [u8; lanes], bytes: [u8; lanes], k: Int) -> i32 {
  proved require 0 <= k < 16 and every weight in weights { weight <= 127 }
  claim result == dot_at(weights, bytes, k) and 0 <= result <= most_per_add

  i32(bytes[4 * k]) * i32(i8.wrap(weights[4 * k]))
    + i32(bytes[4 * k + 1]) * i32(i8.wrap(weights[4 * k + 1]))
    + i32(bytes[4 * k + 2]) * i32(i8.wrap(weights[4 * k + 2]))
    + i32(bytes[4 * k + 3]) * i32(i8.wrap(weights[4 * k + 3]))
}

pub inline fn Totals.sum(self) -> Int {
  claim result == @value()

  var sum = 0
  for k in 0..16 { sum += Int(@low[k]) + 256 * Int(@high[k]) }
  sum
}
