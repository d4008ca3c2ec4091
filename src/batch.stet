// Reads a piece of the routings quickly. It accepts only what `input` would, and leaves it to that
// module to say what's wrong with the rest.
part proofs/batch

import csv
import masks
import ./input { RoutingRow }
import ./scan {
  Cells, Names, Scan, Words, has_bit, lanes, name_size, spells_millionths, spells_with_point,
  text_in, unread,
}
import ./shop { Detail, Entry, Hours, Operation, StoredOperation, max_number }

// The routings need the plain reader.
pub data Unusual {}

// What the first line says. The last five fields are the positions of those columns.
pub type Header {
  line: Text,
  separator: csv.Separator,
  column_count: Size,
  part: Size,
  quantity: Size,
  operation: Size,
  machine: Size,
  hours: Size,
}
  claim every column in [@part, @quantity, @operation, @machine, @hours] { column < @column_count }

fn column_of(names: [Text], name: Str) -> Size { names.find(name) else fail Unusual {} }

pub fn Header.new(given: Str, separator: csv.Separator) -> Header {
  line = input.with_distinct_columns<RoutingRow>(given, separator) catch _ { fail Unusual {} }
  names = input.open_rows(line, separator).names catch _ { fail Unusual {} }
  part = column_of(names, "part")
  (quantity, operation) = (column_of(names, "quantity"), column_of(names, "operation"))
  (machine, hours) = (column_of(names, "machine"), column_of(names, "hours"))
  Header { line, separator, column_count: names.size, part, quantity, operation, machine, hours }
}

// Each of the `runs` is some consecutive rows of one part, whose operations are in order. An
// operation's machine is a position in `spellings`.
pub type Batch {
  pub runs: List<Entry> = [],
  pub operations: List<StoredOperation> = [],
  pub details: List<Detail> = [],
  pub names: List<u8> = [],
  pub spellings: Map<List<u8>, Size> = Map(),
}

// The bytes that have to follow a piece, so that wide loads can run past its last row.
pub const margin = scan.window_size + scan.margin

// Reads the rows in `bytes[first..end]`, each of which ends with a newline.
pub fn Batch.read(header: Header, bytes: [u8], first: Size, end: Size) -> Batch {
  require first <= end <= bytes.size - margin, first == end or bytes[end - 1] == '\n'

  text = bytes[first..end].utf8() else fail Unusual {}
  var batch = Batch {}
  batch.operations.reserve(text.size / 24)
  stop = batch.add_simple_rows(header, bytes, first, end)
  if stop < end {
    rest = bytes[stop..end].utf8() else panic("a row starts with a whole character")
    batch.add_any_rows(header, rest)
  }

  var run_end = batch.operations.size
  for edit run in reverse batch.runs { (run.size, run_end) = (u32(run_end - run.first), run.first) }
  batch
}

const printable = ascii_set_where(c => c is ' '..='~')
const blanks = ascii_set(" \t")

// The name in a cell that has no quotes.
pub fn name_in(cell: [u8]) -> Str {
  cell.trim_chars(blanks).utf8() else panic("it's been checked")
}

fn Batch.is_in_run(self, cell: [u8], quantity: u32) -> Bool {
  run = @runs.last() else return false
  run.quantity == quantity and @names[run.name_at..@names.size - 1] == cell.trim_chars(blanks)
}

fn Batch.start_run(edit self, cell: [u8], quantity: u32, first: Size) {
  name = cell.trim_chars(blanks)
  if name.is_empty() or name.skip(0, printable) < name.size {
    _ = input.key_of(name_in(cell), "part", 0) catch _ { fail Unusual {} }
  }

  // `Batch.read` sets the size once it knows where the next run starts.
  @runs.push(Entry { first, name_at: @names.size, size: 1, quantity })
  @names.extend(name)
  @names.push('\n')
}

fn Batch.machine_for(edit self, cell: [u8]) -> Size {
  if @spellings.get(cell) is some(machine) { return machine }
  machine = @spellings.size
  @spellings[cell] = machine
  machine
}

inline fn load_of(units: Int, quantity: u32) -> Hours {
  shop.yearly_load(Hours.units(units), quantity) else fail Unusual {}
}

fn Batch.add_any_rows(edit self, header: Header, rows: Str) {
  var last = RoutingRow { part: "", quantity: 0, operation: Int.max_value(), machine: "", hours: 0 }
  var reader = input.open_rows(header.line + rows, header.separator) catch _ { fail Unusual {} }
  while (input.next_row<RoutingRow>(edit reader, header.separator) catch _ { fail Unusual {} })
      is some(row) {
    if row.hours < 0 { fail Unusual {} }
    if row.part != last.part or row.quantity != last.quantity or row.operation <= last.operation {
      @start_run(row.part, row.quantity, @operations.size)
    }

    machine = @machine_for(row.machine)
    load = load_of(row.hours.units, row.quantity)
    operation = Operation { number: row.operation, machine, load }
    @operations.push(StoredOperation.of(operation, row.quantity, edit @details))
    last = row
  }
}

const slot_bits = 12
const slot_count = 1 << slot_bits

// A small hash table of the machines with short names, which saves most lookups in `spellings`. A
// slot holds a position in `known`, or 0 if it's free.
type Recent {
  slots: [u16; slot_count] = [0; slot_count],
  known: List<Known> = [Known { head: u64.max_value(), tail: 0, machine: 0 }],  // no name has these
}

type Known { head: u64, tail: u64, machine: u32 }

inline fn slot_for(head: u64, tail: u64) -> u64 {
  mixed = head ^ tail.rotate_left(21) ^ (tail >> 7)
  ((u64(u32.wrap(mixed)) * 0x9e37_79b1 +% (mixed >> 32) * 0x85eb_ca6b) >> 20) & (slot_count - 1)
}

fn Recent.machine(edit self, head: u64, tail: u64, cell: [u8], edit batch: Batch) -> u32 {
  if cell.size > name_size { return u32(batch.machine_for(cell)) }
  var slot = Int(slot_for(head, tail))
  while @slots[slot] != 0 {
    known = @known[@slots[slot]]
    if known.head == head and known.tail == tail { return known.machine }
    slot = (slot + 1) % slot_count
  }

  machine = u32(batch.machine_for(cell))
  if @known.size < slot_count / 2 {
    @slots[slot] = u16(@known.size)
    @known.push(Known { head, tail, machine })
  }

  machine
}

// The billionths of an hour in a cell of just digits, and perhaps a decimal mark.
spec fn spelled_units(cell: [u8], mark: u8) -> Int? {
  point = cell.find(mark) else cell.size
  whole = (try cell[..point].parse_digits(10)) * 1_000_000_000
  if point == cell.size { return whole }
  places = cell[point + 1..]
  if places.size > 9 {
    none
  } else {
    whole + (try places.parse_digits(10)) * pow10(9 - places.size)
  }
}

fn units_in(cell: [u8], mark: u8) -> Int? {
  claim result is none or result == spelled_units(cell, mark)

  (whole, after) = cell.cut(mark)
  places = after else "0".bytes
  if places.size > 9 { return none }
  prove Int(10).power(9 - places.size) == pow10(9 - places.size)
  fraction = (try places.parse_digits(10)) * Int(10).pow(9 - places.size)
  (try (try whole.parse_digits(10)).checked_mul(1_000_000_000)).checked_add(fraction)
}

// The rows that are being added, a column at a time, and what came before them.
type Rows {
  scan: Scan,
  first: Size = 0,
  count: Size = 0,
  cells: Cells = Cells {},
  names: Names = Names {},
  numbers: Words = [0; lanes],
  quantities: Words = [0; lanes],
  millionths: Words = [0; lanes],

  // The rows whose numbers are too long for vector code or to be packed, and their hours.
  long: List<(Size, Int)> = [],
  recent: Recent = Recent {},
  last_number: u64 = unread,
}

// Whether the rows are some of those that the scan found in the window.
spec fn Rows.are_in(self, header: Header, window: [u8]) -> Bool {
  @scan.has_rows_of(window)
    and @scan.columns == header.column_count
    and @first + @count <= @scan.rows
    and 0 < @count <= lanes
}

spec fn Rows.are_same_as(self, other: Rows) -> Bool {
  @scan == other.scan and @first == other.first and @count == other.count
}

spec fn Rows.has_numbers_of(self, other: Rows) -> Bool {
  @numbers == other.numbers
    and @quantities == other.quantities
    and @millionths == other.millionths
    and @long == other.long
}

inline fn Rows.lanes_in_use(self) -> u64 {
  claim every k in 0..lanes { has_bit(result, k) == (k < @count) }

  u64.max_value() >> (lanes - @count)
}

inline fn Header.mark(self) -> u8 {
  if input.decimal_mark(@separator) is :comma { ',' } else { '.' }
}

// The number in one of the cells of the row in lane `k`, and the row's hours.
spec fn Rows.number_at(self, window: [u8], k: Int, column: Int) -> Int? {
  @scan.text(window, @first + k, column).parse_digits(10)
}

spec fn Rows.units_at(self, header: Header, window: [u8], k: Int) -> Int? {
  spelled_units(@scan.text(window, @first + k, header.hours), header.mark())
}

spec fn Rows.has_whole_numbers(self, header: Header, window: [u8], k: Int) -> Bool {
  0 <= k < lanes
    and @number_at(window, k, header.operation) == Int(@numbers[k])
    and @number_at(window, k, header.quantity) == Int(@quantities[k])
    and @quantities[k] <= u32.max_value()
}

// Whether a lane has its row's numbers, and they fit in a stored operation.
spec fn Rows.is_short(self, header: Header, window: [u8], k: Int) -> Bool {
  @has_whole_numbers(header, window, k)
    and @numbers[k] <= max_number
    and @millionths[k] < 100_000_000
    and @units_at(header, window, k) == 1000 * @millionths[k]
}

// Whether every row has been read, apart from those with a bit in `pending`.
spec fn Rows.are_read(self, header: Header, window: [u8], pending: u64) -> Bool {
  (every (k, units) in @long {
    k < @count
      and not has_bit(pending, k)
      and @has_whole_numbers(header, window, k)
      and @units_at(header, window, k) == units
  })
    and every k in 0..@count {
      has_bit(pending, k) or @is_short(header, window, k) or any (row, _) in @long { row == k }
    }
}

// Returns false if a number isn't just digits.
inline fn Rows.read_numbers(edit self, header: Header, window: [u8]) -> Bool {
  proved require @are_in(header, window)
  claim @are_same_as(old self)
  claim if result { @are_read(header, window, 0) }

  @read_short_numbers(header, window)
  var long = @lanes_in_use() & masks.bitmask_x64(k => {
    (@numbers[k] > max_number) | (@quantities[k] == unread) | (@millionths[k] == unread)
  })

  prove every k in 0..lanes {
    has_bit(long, k)
      == (k < @count
        and (@numbers[k] > max_number or @quantities[k] == unread or @millionths[k] == unread))
  }

  @long.clear()
  while long != 0 {
    invariant every k in 0..lanes {
      if has_bit(long, k) { k < @count }
    }

    invariant @are_read(header, window, long)

    k = masks.first_set_bit(long)
    long = masks.clear_first_set_bit(long)

    number = @scan.cell(window, @first + k, header.operation).parse_digits(10) else return false
    quantity = @scan.cell(window, @first + k, header.quantity).parse_digits_max(10, u32.max_value())
    units = units_in(@scan.cell(window, @first + k, header.hours), header.mark()) else return false
    (@numbers[k], @quantities[k], @millionths[k]) =
      (u64(number), u64(quantity else return false), 0)
    @long.push((k, units))
  }

  true
}

inline fn Rows.read_short_numbers(edit self, header: Header, window: [u8]) {
  proved require @are_in(header, window)
  claim @are_same_as(old self)
  claim every k in 0..@count {
    @numbers[k] > max_number
      or @quantities[k] == unread
      or @millionths[k] == unread
      or @is_short(header, window, k)
  }

  @scan.load(window, @first, @count, header.operation, edit @cells)
  @cells.read_numbers(edit @numbers)
  prove every k in 0..@count {
    @numbers[k] == unread or @number_at(window, k, header.operation) == Int(@numbers[k])
  } by {
    word_has_text(@cells, k, window, @scan.text(window, @first + k, header.operation))
  }

  @scan.load(window, @first, @count, header.quantity, edit @cells)
  @cells.read_numbers(edit @quantities)
  prove every k in 0..@count {
    @quantities[k] == unread or @number_at(window, k, header.quantity) == Int(@quantities[k])
  } by {
    word_has_text(@cells, k, window, @scan.text(window, @first + k, header.quantity))
  }

  @scan.load(window, @first, @count, header.hours, edit @cells)
  @cells.read_millionths(header.mark(), edit @millionths)
  prove every k in 0..@count {
    @millionths[k] == unread or @units_at(header, window, k) == 1000 * @millionths[k]
  } by {
    millionths_are_units(
      @scan.text(window, @first + k, header.hours),
      header.mark(),
      Int(@millionths[k]),
    )
  }
}

inline fn Rows.start_runs(edit self, header: Header, window: [u8], edit batch: Batch) {
  proved require @are_in(header, window)
  claim @are_same_as(old self) and @has_numbers_of(old self)

  @scan.load(window, @first, @count, header.part, edit @cells)
  @cells.read_names(window, @count, edit @names)
  (heads, tails) = (@names.heads, @names.tails)

  // A row is compared with the one before. The first row, and any with a long name, get a second
  // look.
  var goes_on = ~masks.bitmask_x64(k => {
    before = max(k - 1, 0)
    (heads[k] != heads[before])
      | (tails[k] != tails[before])
      | (@quantities[k] != @quantities[before])
      | (@numbers[k] <= @numbers[before])
  })

  goes_on &= masks.bitmask_x64(k => @cells.sizes[k] < name_size)
  var others = @lanes_in_use() & ~goes_on
  while others != 0 {
    k = masks.first_set_bit(others)
    others = masks.clear_first_set_bit(others)
    cell = window[@cells.starts[k]..][..@cells.sizes[k]]
    quantity = u32(@quantities[k])
    if k == 0 or cell.size >= name_size {
      last_number = if k == 0 { @last_number } else { @numbers[k - 1] }
      if @numbers[k] > last_number and batch.is_in_run(cell, quantity) { continue }
    }

    batch.start_run(cell, quantity, batch.operations.size + k)
  }

  @last_number = @numbers[@count - 1]
}

// Each row's machine, as a position in the batch's `spellings`.
inline fn Rows.find_machines(
  edit self,
  header: Header,
  window: [u8],
  edit batch: Batch,
) -> [u32; lanes] {
  proved require @are_in(header, window)
  claim @are_same_as(old self) and @has_numbers_of(old self)

  @scan.load(window, @first, @count, header.machine, edit @cells)
  @cells.read_names(window, @count, edit @names)

  var slots = [u16(0); lanes], machines = [u32(0); lanes]
  for k in 0..lanes {
    slots[k] = u16.wrap(slot_for(@names.heads[k], @names.tails[k]))
  }

  var missed = @lanes_in_use() & masks.bitmask_x64(k => @cells.sizes[k] > name_size)
  known = @recent.known[..]
  var heads: Words = [0; lanes], tails: Words = [0; lanes]
  for k in 0..@count {
    found = known[@recent.slots[slots[k] % slot_count]]
    (heads[k], tails[k], machines[k]) = (found.head, found.tail, found.machine)
  }

  missed |= @lanes_in_use()
    & masks.bitmask_x64(k => (heads[k] != @names.heads[k]) | (tails[k] != @names.tails[k]))
  while missed != 0 {
    k = masks.first_set_bit(missed)
    missed = masks.clear_first_set_bit(missed)
    cell = window[@cells.starts[k]..][..@cells.sizes[k]]
    machines[k] = @recent.machine(@names.heads[k], @names.tails[k], cell, edit batch)
  }

  machines
}

// Whether a stored operation has its row's operation number, and a load of the row's quantity times
// its hours.
spec fn Rows.is_operation_of(
  self,
  header: Header,
  window: [u8],
  k: Int,
  stored: StoredOperation,
  details: [Detail],
) -> Bool {
  @number_at(window, k, header.operation) == stored.number(details)
    and @number_at(window, k, header.quantity) is some(quantity)
    and 0 <= quantity <= u32.max_value()
    and @units_at(header, window, k) is some(units)
    and stored.units(u32(quantity), details) == quantity * units
    and (stored.detail_at() else -1) < details.size
}

inline fn Rows.add_operations(
  self,
  header: Header,
  window: [u8],
  machines: [u32; lanes],
  edit batch: Batch,
) {
  proved require @count <= lanes and @are_read(header, window, 0)
  claim if succeeds {
    first = old batch.operations.size
    (old batch.operations).is_prefix_of(batch.operations)
      and (old batch.details).is_prefix_of(batch.details)
      and batch.operations.size == first + @count
      and every k in 0..@count {
        @is_operation_of(header, window, k, batch.operations[first + k], batch.details)
      }
  }

  var operations = [StoredOperation { bits: 0 }; lanes]
  for k in 0..lanes {
    invariant every j in 0..k {
      if @is_short(header, window, j) {
        @is_operation_of(header, window, j, operations[j], batch.details)
      }
    }

    operations[k] = StoredOperation.of_fields(u64(machines[k]), @numbers[k], @millionths[k])
    proof if @is_short(header, window, k) {
      quantity = u32(@quantities[k])
      prove operations[k].units(quantity, []) == quantity * @millionths[k] * 1000
    }
  }

  for done, (k, units) in @long {
    invariant every j in 0..@count {
      @is_operation_of(header, window, j, operations[j], batch.details)
        or any at in done..@long.size { @long[at].0 == j }
    }

    quantity = u32(@quantities[k])
    operation = Operation {
      number: Int(@numbers[k]),
      machine: machines[k],
      load: load_of(units, quantity),
    }

    operations[k] = StoredOperation.of(operation, quantity, edit batch.details)
  }

  batch.operations.extend(operations[..@count])
}

// Adds rows until some have a quote, or a number that isn't just digits. Returns where it stopped.
simd fn Batch.add_simple_rows(
  edit self,
  header: Header,
  bytes: [u8],
  first: Size,
  end: Size,
) -> Size {
  var rows = Rows { scan: Scan(header.separator, header.column_count) }, at = first
  while at < end {
    invariant rows.scan.columns == header.column_count

    window = bytes[at..at + margin]
    if not rows.scan.split(window, min(end - at, scan.window_size)) { break }
    spec found = rows.scan
    for row in 0..rows.scan.rows by lanes {
      invariant rows.scan == found

      (rows.first, rows.count) = (row, min(rows.scan.rows - row, lanes))
      if not rows.read_numbers(header, window) { return at + rows.scan.start_of(row) }
      rows.start_runs(header, window, edit self)
      machines = rows.find_machines(header, window, edit self)
      rows.add_operations(header, window, machines, edit self)
    }

    at += rows.scan.start_of(rows.scan.rows)
  }

  at
}
