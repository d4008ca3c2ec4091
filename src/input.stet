// Reads the planner's CSV. Every number's range is checked here.
import csv
import unicode
import ./shop { Hours, Machine, Operation, Part, Shop }
import ./today { Place }

pub data Mistake { line: Int, message: Text }

// A machine that's in the list of machines, but not on today's floor.
pub data Unplaced { machine: Text }

pub data RoutingRow { part: Text, quantity: u32, operation: Int, machine: Text, hours: Hours }
data MachineRow { machine: Text, capacity: Hours }
data TodayRow { machine: Text, cell: Int, fixed: Text? }

pub RoutingRow is csv.Csv
MachineRow is csv.Csv
TodayRow is csv.Csv

const max_cell_number = 999_999_999

// The machines that routings may name. A list's keys are the names' `unicode.name_key`, and its
// title is what a message calls it.
pub type Inventory = any_machine(capacity: Hours) | listed(Map<Text, Machine>, title: Text)

// What the rows so far say. Each Map's key is a name's `unicode.name_key`.
type Draft { machines: Map<Text, DraftMachine> = Map(), parts: Map<Text, DraftPart> = Map() }
type DraftMachine { machine: Machine, arrival: Size, load: Hours = 0 }
type DraftPart { name: Text, quantity: u32, operations: List<DraftOperation> = [] }

// Until the machines are sorted, an operation names its machine by `arrival`.
type DraftOperation { operation: Operation, line: Int }

// Reads a row for each machine.
pub fn read_machines(text: Str) -> Inventory {
  var machines = Map<Text, Machine>()
  each_row<MachineRow>(text, (row, line) => {
    key = key_of(row.machine, "machine", line)
    if machines.has(key) {
      fail Mistake { line, message: "{row.machine} is listed twice" }
    }

    if row.capacity < 0 { fail Mistake { line, message: "the capacity is negative" } }
    machines[key] = Machine { name: row.machine, capacity: row.capacity }
  })

  :listed(machines, "the list of machines")
}

// Reads a row for each machine. Returns their places in the order that a shop's machines have, and
// an inventory of just those machines.
pub fn read_today(text: Str, inventory: Inventory) -> (List<Place>, Inventory) {
  check_fixed_heading(text)
  var places = Map<Text, Place>(), found = Map<Text, Machine>()
  each_row<TodayRow>(text, (row, line) => {
    key = key_of(row.machine, "machine", line)
    if places.has(key) {
      fail Mistake { line, message: "{row.machine} is listed twice" }
    }

    places[key] = place_in(row, line)
    found[key] = match inventory {
      :any_machine(capacity) => Machine { name: row.machine, capacity }
      :listed(machines, title) => machines.get(key) else fail unlisted(row.machine, title, line)
    }
  })

  if inventory is :listed(machines, _) {
    for key, machine in machines {
      if not places.has(key) { fail Unplaced { machine: machine.name } }
    }
  }

  (in_key_order(places), :listed(found, "the list of today's cells"))
}

// The column is optional, so under a heading that's nearly right, its marks would be ignored.
fn check_fixed_heading(given: Str) {
  text = without_empty_rows(given)
  var reader = csv.reader(text, csv.guess_separator(text))
  if not reader.next() or reader.row.any(cell => column_name(cell) == "fixed") { return }
  heading = reader.row.first_where(cell => column_name(cell).contains("fixed")) else return
  fail Mistake { line: reader.line, message: "the heading \"{heading}\" isn't exactly \"fixed\"" }
}

fn place_in(row: TodayRow, line: Int) -> Place {
  if not 1 <= row.cell <= max_cell_number {
    fail Mistake { line, message: "the cell isn't from 1 to {max_cell_number.with_commas()}" }
  }

  is_fixed = match (row.fixed else "").lower_ascii() {
    "yes" => true
    "no" | "" => false
    else => fail Mistake { line, message: "fixed isn't yes, no or blank" }
  }

  Place { cell: row.cell, is_fixed }
}

fn unlisted(machine: Str, title: Str, line: Int) -> Mistake {
  Mistake { line, message: "{machine} isn't in {title}" }
}

// Reads a row for each operation. The machines and the parts come out sorted by name, so that the
// order of the rows can't change the plan.
pub fn read_routings(text: Str, inventory: Inventory) -> Shop {
  var draft = Draft {}
  if inventory is :listed(machines, _) {
    for key, machine in machines { draft.add_machine(key, machine) }
  }

  each_row<RoutingRow>(text, (row, line) => draft.add_operation(row, line, inventory))
  if draft.parts.is_empty() { fail Mistake { line: 1, message: "there are no operations" } }
  draft.into_shop()
}

fn each_row<T: csv.Csv + Owned>(given: Str, handle: fn(T, Int) fails Mistake) {
  text = without_empty_rows(given)
  separator = csv.guess_separator(text)
  readable = with_distinct_columns<T>(text, separator)
  var reader = open_rows(readable, separator)
  while next_row<T>(edit reader, separator) is some(row) { handle(row, reader.line) }
}

const filler = ascii_set(" \r,;\t|")

// Leaves a blank line for each empty row, which a reader skips whatever the header's width. Such a
// line may also be inside a quoted cell, but that's in an ignored column or refused anyway.
pub fn without_empty_rows(text: Str) -> Text {
  lines = text.trim_prefix("\u{feff}").split('\n').list()
  lines.map(line => if is_empty_row(line) { line[..0] } else { line }).join("\n")
}

fn is_empty_row(line: Str) -> Bool {
  line.split_text("\"\"").all(piece => piece.trim_chars(filler).is_empty())
}

fn column_name(cell: Str) -> Text { cell.trim().lower_ascii() }

// A reader refuses any repeated name. So if there is one, the columns that aren't T's are numbered.
pub fn with_distinct_columns<T: csv.Csv>(text: Str, separator: csv.Separator) -> Text {
  var reader = csv.reader(text, separator)
  if not reader.next() { return text }
  names = reader.row.map(column_name)
  if Set.of(names).size == names.size { return text }

  var changes = List<csv.Change>()
  for column, cell in reader.row {
    if csv.column_names<T>().has(names[column]) { continue }
    changes.push(:set(reader.row_number, column, "{column + 1}: {cell}"))
  }

  csv.with_changes(text, csv.Writer.for_programs(separator), changes) catch csv.MissingRow(_) {
    panic("the header was just read")
  }
}

pub fn open_rows(text: Str, separator: csv.Separator) -> csv.Reader {
  var reader = csv.named_reader(text, separator)
  reader.rename_columns(column_name)
  reader
}

// A spreadsheet separates cells with semicolons where the comma is the decimal mark.
pub fn decimal_mark(separator: csv.Separator) -> csv.DecimalMark {
  if separator == ';' { :comma } else { :point }
}

pub fn next_row<T: csv.Csv + Owned>(edit reader: csv.Reader, separator: csv.Separator) -> T? {
  options = csv.RecordOptions {
    allow_missing: ["fixed"],
    trim_cells: true,
    decimal_mark: decimal_mark(separator),
  }

  while reader.next() {
    if not reader.row.all(cell => cell.is_blank()) { return reader.decode<T>(options) }
  }

  none
}

pub fn key_of(name: Str, kind: Str, line: Int) -> Text {
  key = unicode.name_key(name)
  if key.is_empty() { fail Mistake { line, message: "the {kind} has no name" } }
  for letter in name.chars {
    if letter < ' ' or letter.is_unsafe_to_print() {
      fail Mistake { line, message: "the {kind}'s name has a control character" }
    }
  }

  key
}

fn Draft.add_machine(edit self, key: Str, take machine: Machine) {
  @machines[key] = DraftMachine { machine, arrival: @machines.size }
}

fn Draft.add_operation(edit self, row: RoutingRow, line: Int, inventory: Inventory) {
  // The row becomes its part's latest operation, whose load is the quantity times the hours.
  claim if succeeds {
    @parts.get(unicode.name_key(row.part)) is some(part)
      and part.quantity == row.quantity
      and part.operations.last() is some(drafted)
      and drafted.operation.number == row.operation
      and drafted.operation.load.units == row.quantity * row.hours.units
      and drafted.operation.load.units >= 0
  }

  part_key = key_of(row.part, "part", line)
  machine_key = key_of(row.machine, "machine", line)
  if row.hours < 0 { fail Mistake { line, message: "the hours are negative" } }

  if not @machines.has(machine_key) {
    match inventory {
      :any_machine(capacity) => @add_machine(machine_key, Machine { name: row.machine, capacity })
      :listed(_, title) => fail unlisted(row.machine, title, line)
    }
  }

  edit used = @machines.get(machine_key) else panic("it's been added")

  // Since a machine's total fits, so does any share of it that's added up later.
  load = shop.yearly_load(row.hours, row.quantity) else fail too_many_hours(row.machine, line)
  used.load = used.load.checked_add(load) else fail too_many_hours(row.machine, line)

  edit part = @parts.get_or_insert_by(part_key, () => {
    DraftPart { name: row.part, quantity: row.quantity }
  })

  if part.quantity != row.quantity {
    fail Mistake { line, message: "{row.part} has the quantity {part.quantity} on an earlier line" }
  }

  operation = Operation { number: row.operation, machine: used.arrival, load }
  part.operations.push(DraftOperation { operation, line })
}

fn too_many_hours(machine: Str, line: Int) -> Mistake {
  Mistake { line, message: "{machine} has over 9 billion hours of work a year" }
}

fn Draft.into_shop(take self) -> Shop {
  machines = in_key_order(@machines)
  var positions: List<Size> = List.filled(machines.size, 0)
  for position, drafted in machines { positions[drafted.arrival] = position }

  parts = in_key_order(@parts).map(part => part.finished(positions))
  Shop.of(machines.map(drafted => drafted.machine), parts)
}

fn in_key_order<T: Copy + Owned>(named: Map<Text, T>) -> List<T> {
  named.keys().sorted().map(key => named.get(key) else panic("the key came from this map"))
}

fn DraftPart.finished(self, positions: [Size]) -> Part {
  var routing = List<Operation>()
  for drafted in @operations.sorted_by(drafted => drafted.operation.number) {
    if routing.last() is some(previous) and previous.number == drafted.operation.number {
      fail Mistake { line: drafted.line, message: "{@name} has operation {previous.number} twice" }
    }

    routing.push(Operation { ..drafted.operation, machine: positions[drafted.operation.machine] })
  }

  Part { name: @name, quantity: @quantity, routing }
}
