// Reads a piece of the routings quickly. It accepts only what `input` would, and leaves it to that
// module to say what's wrong with the rest.
import csv
import masks
import ./input { RoutingRow }
import ./shop { Detail, Entry, Hours, Operation, Step }

// The routings need the careful reader.
pub data Unusual {}

// What the first line says. The last five fields are the positions of those columns.
pub type Header {
  line: Text,
  separator: csv.Separator,
  column_count: Size,
  part: Size,
  quantity: Size,
  operation: Size,
  machine: Size,
  hours: Size,
}

pub fn Header.new(line: Str, separator: csv.Separator) -> Header {
  names = input.open_rows(line, separator).names catch _ { fail Unusual {} }
  [part, quantity, operation, machine, hours] = [
    "part", "quantity", "operation", "machine", "hours",
  ].filter_map(name => names.find(name)) else fail Unusual {}
  Header { line, separator, column_count: names.size, part, quantity, operation, machine, hours }
}

// Each of the `runs` is some consecutive rows of one part, whose operations are in order. A step's
// machine is a position in `spellings`, and so is a position in `loads`.
pub type Batch {
  pub runs: List<Entry> = [],
  pub steps: List<Step> = [],
  pub details: List<Detail> = [],
  pub names: List<u8> = [],
  pub spellings: Map<List<u8>, Size> = Map(),
  pub loads: List<Int> = [],
}

// The bytes that have to follow a piece, so that wide loads can run past its last row.
pub const margin = 64

// Reads the rows in `bytes[first..end]`, each of which ends with a newline.
pub fn Batch.read(header: Header, bytes: [u8], first: Size, end: Size) -> Batch {
  require first <= end <= bytes.size - margin, first == end or bytes[end - 1] == '\n'

  text = bytes[first..end].utf8() else fail Unusual {}
  var batch = Batch {}
  batch.steps.reserve(text.size / 24)
  stop = batch.add_simple_rows(header, bytes, first, end)
  if stop < end {
    rest = bytes[stop..end].utf8() else panic("a row starts with a whole character")
    batch.add_any_rows(header, rest)
  }

  var run_end = batch.steps.size
  for edit run in reverse batch.runs { (run.size, run_end) = (u32(run_end - run.first), run.first) }
  batch
}

const printable = ascii_set_where(c => c is ' '..='~')
const blanks = ascii_set(" \t")

// The name in a cell that has no quotes.
pub fn name_in(cell: [u8]) -> Str {
  cell.trim_chars(blanks).utf8() else panic("it's been checked")
}

fn Batch.start_run(edit self, cell: [u8], quantity: u32) {
  name = cell.trim_chars(blanks)
  if name.is_empty() or name.skip(0, printable) < name.size {
    _ = input.key_of(name_in(cell), "part", 0) catch _ { fail Unusual {} }
  }

  @runs.push(Entry { first: @steps.size, name_at: @names.size, size: 0, quantity })
  @names.extend(name)
  @names.push('\n')
}

fn Batch.machine_for(edit self, cell: [u8]) -> Size {
  if @spellings.get(cell) is some(machine) { return machine }
  @spellings[cell] = @loads.size
  @loads.push(0)
  @loads.size - 1
}

// Returns the operation's load.
inline fn Batch.add_load(edit self, machine: Size, units: Int, quantity: u32) -> Hours {
  load = units.checked_mul(quantity) else fail Unusual {}
  @loads[machine] = @loads[machine].checked_add(load) else fail Unusual {}
  Hours.units(load)
}

fn Batch.add_any_rows(edit self, header: Header, rows: Str) {
  var last = RoutingRow { part: "", quantity: 0, operation: Int.max_value(), machine: "", hours: 0 }
  var reader = input.open_rows(header.line + rows, header.separator) catch _ { fail Unusual {} }
  while (input.next_row<RoutingRow>(edit reader, header.separator) catch _ { fail Unusual {} })
      is some(row) {
    if row.hours < 0 { fail Unusual {} }
    if row.part != last.part or row.quantity != last.quantity or row.operation <= last.operation {
      @start_run(row.part, row.quantity)
    }

    machine = @machine_for(row.machine)
    load = @add_load(machine, row.hours.units, row.quantity)
    operation = Operation { number: row.operation, machine, load }
    @steps.push(Step.of(operation, row.quantity, edit @details))
    last = row
  }
}

// The first 16 bytes of a cell, and its size.
type Print { head: u64, tail: u64, size: Int }

const print_size = 16

fn low_bytes(count: Int) -> u64 {
  if count <= 0 { 0 } else if count >= 8 { u64.max_value() } else { (u64(1) << (8 * count)) - 1 }
}

const print_masks: List<(u64, u64)> =
  List.filled_by(print_size + 1, size => (low_bytes(size), low_bytes(size - 8)))

inline fn print_of(bytes: [u8], at: Size, size: Size) -> Print {
  (head, tail) = print_masks[min(size, print_size)]
  cell = bytes[at..at + print_size]
  Print { head: cell.load_le64(0) & head, tail: cell.load_le64(8) & tail, size }
}

const slot_bits = 12
const slot_count = 1 << slot_bits

// A small hash table of the machines with short names, which saves most lookups in `spellings`. A
// slot holds a position in `known`, or 0 if it's free.
type Recent {
  slots: [u16; slot_count] = [0; slot_count],
  known: List<(Print, Size)> = [(Print { head: 0, tail: 0, size: -1 }, 0)],
}

inline fn Recent.machine(edit self, bytes: [u8], at: Size, size: Size, edit batch: Batch) -> Size {
  print = print_of(bytes, at, size)
  hash = (print.head ^ (print.head >> 29) ^ (print.tail *% 0xff51_afd7_ed55_8ccd))
    *% 0x9e37_79b9_7f4a_7c15
  var slot = Int(hash >> (64 - slot_bits))
  while @slots[slot] != 0 {
    (known, machine) = @known[@slots[slot]]
    if known == print { return machine }
    slot = (slot + 1) % slot_count
  }

  machine = batch.machine_for(bytes[at..at + size])
  if size <= print_size and @known.size < slot_count / 2 {
    @slots[slot] = u16(@known.size)
    @known.push((print, machine))
  }

  machine
}

const each_byte: u64 = 0x0101_0101_0101_0101

// The number whose digits are the low `size` bytes of a word.
inline fn short_number(word: u64, size: Int) -> Int? {
  require 1 <= size <= 8

  digits = (word ^ (each_byte * '0')) <<% (64 - 8 * size)
  if ((digits | (digits +% each_byte * 0x76)) & (each_byte * 0x80)) != 0 { return none }
  pairs = ((digits *% (1 + (10 << 8))) >> 8) & 0x00ff_00ff_00ff_00ff
  fours = ((pairs *% (1 + (100 << 16))) >> 16) & 0x0000_ffff_0000_ffff
  Int((fours *% (1 + (10_000 << 32))) >> 32)
}

inline fn number_in(bytes: [u8], at: Size, size: Size) -> Int? {
  if 1 <= size <= 8 {
    short_number(bytes.load_le64(at), size)
  } else {
    bytes[at..at + size].parse_digits(10)
  }
}

const powers_of_ten: List<Int> = List.filled_by(10, power => Int(10).pow(power))

// The millionths of an hour in a cell of up to 8 bytes, such as 12 or 0.125.
inline fn millionths_in(bytes: [u8], at: Size, size: Size, mark: u8) -> Int? {
  if not 1 <= size <= 8 { return none }
  word = bytes.load_le64(at)
  others = word ^ (each_byte *% u64(mark))
  whole = ((others -% each_byte) & ~others & (each_byte * 0x80)).trailing_zeros() / 8
  if whole >= size { return (try short_number(word, size)) * 1_000_000 }
  if not 1 <= whole < size - 1 { return none }

  before = (u64(1) << (8 * whole)) - 1
  digits = try short_number((word & before) | ((word >> 8) & ~before), size - 1)
  digits * powers_of_ten[7 + whole - size]
}

// The same for a longer cell, in billionths.
fn units_in(cell: [u8], mark: u8) -> Int? {
  (whole, after) = cell.cut(mark)
  places = after else "0".bytes
  if places.size > 9 { return none }
  fraction = (try places.parse_digits(10)) * powers_of_ten[9 - places.size]
  (try (try whole.parse_digits(10)).checked_mul(1_000_000_000)).checked_add(fraction)
}

// Finds where each cell of a row starts, and where one more would. Returns the start of the next
// row, or none if this one has a quote, a stray carriage return or the wrong number of cells.
inline fn split_row(bytes: [u8], row: Size, separator: u8, edit starts: [Size]) -> Size? {
  var at = row, count: Size = 1
  starts[0] = row
  loop {
    window = bytes[at..at + 64]
    stops = masks.bitmask_x64(k => (window[k] == '\n') | (window[k] == '\r') | (window[k] == '"'))
    var separators = masks.bitmask_x64(k => window[k] == separator) & (stops ^ (stops -% 1))
    if count + separators.count_ones() >= starts.size { return none }
    while separators != 0 {
      starts[count] = at + separators.trailing_zeros() + 1
      count += 1
      separators &= separators -% 1
    }

    if stops != 0 {
      stop = at + stops.trailing_zeros()
      if count != starts.size - 1 { return none }
      starts[count] = stop + 1
      if bytes[stop] == '\n' { return stop + 1 }
      return if bytes[stop] == '\r' and bytes[stop + 1] == '\n' { stop + 2 } else { none }
    }

    at += 64
  }
}

// Adds rows until one has a quote, or a number that isn't just digits. Returns where it stopped.
simd fn Batch.add_simple_rows(
  edit self,
  header: Header,
  bytes: [u8],
  first: Size,
  end: Size,
) -> Size {
  mark: u8 = if input.decimal_mark(header.separator) is :comma { ',' } else { '.' }
  var starts: List<Size> = List.filled(header.column_count + 1, 0), recent = Recent {}
  var last_part = Print { head: 0, tail: 0, size: -1 }, last_part_at: Size = 0
  var last_quantity = last_part, quantity: u32 = 0, last_number = 0
  var row = first
  while row < end {
    next = split_row(bytes, row, header.separator, edit starts) else break

    (number_at, number_size) = cell_in(starts, header.operation)
    number = number_in(bytes, number_at, number_size) else break

    (hours_at, hours_size) = cell_in(starts, header.hours)
    millionths = millionths_in(bytes, hours_at, hours_size, mark)
    units = if millionths is some(count) {
      count * 1000
    } else {
      units_in(bytes[hours_at..hours_at + hours_size], mark) else break
    }

    (part_at, part_size) = cell_in(starts, header.part)
    (quantity_at, quantity_size) = cell_in(starts, header.quantity)
    part = print_of(bytes, part_at, part_size)
    pieces = print_of(bytes, quantity_at, quantity_size)
    goes_on = part == last_part
      and pieces == last_quantity
      and number > last_number
      and (part_size <= print_size
        or bytes[last_part_at..].starts_with(bytes[part_at..][..part_size]))
    if not goes_on {
      if quantity_size > print_size { break }
      quantity = u32.of(number_in(bytes, quantity_at, quantity_size) else break) else break
      @start_run(bytes[part_at..part_at + part_size], quantity)
      (last_part, last_part_at, last_quantity) = (part, part_at, pieces)
    }

    (machine_at, machine_size) = cell_in(starts, header.machine)
    machine = recent.machine(bytes, machine_at, machine_size, edit self)
    load = @add_load(machine, units, quantity)
    if millionths is some(count) and Step.packed(machine, number, count) is some(step) {
      @steps.push(step)
    } else {
      @steps.push(Step.of(Operation { number, machine, load }, quantity, edit @details))
    }

    (row, last_number) = (next, number)
  }

  row
}

// Where a cell starts, and its size.
inline fn cell_in(starts: [Size], column: Size) -> (Size, Size) {
  (starts[column], starts[column + 1] - starts[column] - 1)
}
