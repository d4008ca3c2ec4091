// Reads the routings a piece at a time, on all cores. It gives the shop that `input` would, and
// fails with Unusual if they have a mistake, or anything else that it doesn't handle.
import cores
import csv
import ./batch { Batch, Header, Unusual, margin, name_in }
import ./input { Inventory }
import ./name_order { SortedPart }
import ./shop { Entry, Hours, Machine, Packed, Shop, StoredOperation, lookahead }

// `read_at` fills a buffer from that offset of the input, which has `size` bytes.
pub fn read_routings(
  size: Size,
  inventory: Inventory,
  piece_size: Size,
  read_at: concurrent fn(Size, edit [u8]) fails Unusual,
) -> Shop {
  require piece_size > 0

  (header, body) = header_of(size, read_at)
  starts =
    List.filled_by((size - body).ceil_div(piece_size), piece => Size(body + piece * piece_size))
  draft = cores.fold(
    starts,
    :in_order,
    Draft(inventory, size),
    start => {
      (bytes, first, end) = rows_from(start, min(start + piece_size, size), size, read_at)
      Batch.read(header, bytes, first, end)
    },
    (edit draft, take found) => draft.add(found),
  )

  draft.into_shop()
}

// The guess at the separator goes by 20 rows.
const rows_for_guess = 40

// Returns the header, and the offset of the next line.
fn header_of(size: Size, read_at: concurrent fn(Size, edit [u8]) fails Unusual) -> (Header, Size) {
  for wanted in [4096, 1 << 20] {
    var bytes = List.filled(min(size, wanted), u8(0))
    read_at(0, edit bytes)
    if bytes.size < size { bytes.truncate((bytes.find_last('\n') else continue) + 1) }
    text = bytes.utf8() else fail Unusual {}
    rows = input.without_empty_rows(text)
    separator = csv.guess_separator(rows)
    if bytes.size < size and not has_enough_rows(rows, separator) { continue }
    (line, some(_)) = text.cut('\n') else fail Unusual {}
    return (Header("{line}\n", separator), line.size + 1)
  }

  fail Unusual {}
}

fn has_enough_rows(text: Str, separator: csv.Separator) -> Bool {
  var reader = csv.reader(text, separator), count = 0
  while count < rows_for_guess and (reader.next() catch _ { false }) {
    count += Int(not reader.row.all(cell => cell.is_blank()))
  }

  count == rows_for_guess
}

// Reads the lines that start at offsets in `start..end`, and returns where they are in the buffer.
// If that cuts a quoted cell in two, the Batch before the cut has an open quote, and fails.
fn rows_from(
  start: Size,
  end: Size,
  size: Size,
  read_at: concurrent fn(Size, edit [u8]) fails Unusual,
) -> (List<u8>, Size, Size) {
  var overrun: Size = 1024
  loop {
    stop = min(end + overrun, size)
    count = stop - (start - 1)
    var bytes = List.filled(count + 1 + margin, u8(0))
    read_at(start - 1, edit bytes[..count])

    // The last line needn't have a newline, but a carriage return can't stand for one.
    if stop == size and bytes[count - 1] == '\r' { fail Unusual {} }
    if stop == size { bytes[count] = '\n' }
    if bytes[end - start..].find('\n') is some(last) {
      first = bytes.find_or_end('\n') + 1
      return (bytes, first, end - start + last + 1)
    }

    overrun *= 4
  }
}

// The batches so far. The shop's parts are their runs, and its machines are in order of arrival.
// `by_key` and `by_spelling` give a machine's position. A new machine gets `capacity`, if any.
type Draft {
  workshop: Packed = Packed {},
  by_key: Map<Text, Size> = Map(),
  by_spelling: Map<List<u8>, Size> = Map(),
  capacity: Hours? = none,
}

fn Draft.new(inventory: Inventory, size: Size) -> Draft {
  var draft = Draft {}
  match inventory {
    :any_machine(capacity) => draft.capacity = capacity
    :listed(machines, _) => for entry in machines.entry_list().sorted_by(entry => entry.key) {
      draft.add_machine(entry.key, entry.value)
    }
  }

  // This is room for rows of 16 bytes, and a part for every four. What isn't used takes no memory.
  draft.workshop.operations.reserve(size / 16)
  draft.workshop.parts.reserve(size / 64)
  draft.workshop.names.reserve(size / 8)
  draft
}

fn Draft.add_machine(edit self, key: Str, take machine: Machine) {
  @by_key[key] = @workshop.machines.size
  @workshop.machines.push(machine)
}

fn Draft.machine_for(edit self, spelling: [u8]) -> Size {
  if @by_spelling.get(spelling) is some(machine) { return machine }
  name = name_in(spelling)
  key = input.key_of(name, "machine", 0) catch _ { fail Unusual {} }
  if not @by_key.has(key) {
    @add_machine(key, Machine { name, capacity: @capacity else fail Unusual {} })
  }

  machine = @by_key.get(key) else panic("it's been added")
  @by_spelling[spelling] = machine
  machine
}

fn Draft.add(edit self, take found: Batch) {
  var machines = List<Size>()
  for spelling, _ in found.spellings { machines.push(@machine_for(spelling)) }

  edit workshop = @workshop
  (first, name_at, detail_count) =
    (workshop.operations.size, workshop.names.size, workshop.details.size)
  for edit run in found.runs {
    (run.first, run.name_at) = (first + run.first, name_at + run.name_at)
  }

  for edit stored in found.operations {
    stored = stored.on(machines[stored.machine()]).after(detail_count)
  }

  workshop.parts.extend(found.runs)
  workshop.operations.extend(found.operations)
  workshop.details.extend(found.details)
  workshop.names.extend(found.names)
}

fn Draft.into_shop(take self) -> Shop {
  Draft { workshop, by_key, .. } = take self
  if workshop.parts.is_empty() { fail Unusual {} }

  var sorted = workshop
  sort_machines(
    edit sorted,
    by_key.entry_list().sorted_by(entry => entry.key).map(entry => entry.value),
  )
  sort_parts(edit sorted)
  Shop.checked(sorted) else fail Unusual {}
}

fn sort_machines(edit workshop: Packed, order: [Size]) {
  if order.is_sorted() { return }
  var positions: List<Size> = List.filled(order.size, 0)
  for position, machine in order { positions[machine] = position }

  workshop.machines = order.map(machine => workshop.machines[machine])
  workshop.operations.parallel_chunks(1 << 16, (_, edit operations) => {
    for edit stored in operations { stored = stored.on(positions[stored.machine()]) }
  })
}

// Some of the shop's parts, in order. A part that had several runs has new operations, and `joined`
// has the positions of those parts.
type Shelf {
  parts: List<Entry> = [],
  joined: List<Size> = [],
  operations: List<StoredOperation> = [],
}

fn sort_parts(edit workshop: Packed) {
  shelves =
    name_order.map_sorted(workshop.names, workshop.parts, sorted => join_runs(workshop, sorted))
  workshop.parts.clear()
  for shelf in take shelves {
    (start, first) = (workshop.parts.size, workshop.operations.size)
    workshop.parts.extend(shelf.parts)
    workshop.operations.extend(shelf.operations)
    for position in shelf.joined { workshop.parts[start + position].first += first }
  }
}

fn join_runs(workshop: Packed, sorted: [SortedPart]) -> Shelf {
  var shelf = Shelf {}, from: Size = 0
  shelf.parts.reserve(sorted.size)
  while from < sorted.size {
    if sorted.get(from + lookahead) is some(later) { workshop.parts.prefetch(later.part) }
    part = workshop.parts[sorted[from].part]
    var to = from + 1
    while to < sorted.size and sorted[to].is_repeat { to += 1 }

    if to == from + 1 {
      shelf.parts.push(part)
    } else {
      shelf.add_joined(workshop, sorted[from..to].map(item => workshop.parts[item.part]))
    }

    from = to
  }

  shelf
}

fn Shelf.add_joined(edit self, workshop: Packed, runs: [Entry]) {
  (part, first) = (runs[0], @operations.size)
  for run in runs {
    if run.quantity != part.quantity { fail Unusual {} }
    @operations.extend(workshop.routing(run))
  }

  edit routing = @operations[first..]
  routing.sort_by_int(stored => stored.number_in(workshop.details))
  for at in 1..routing.size {
    if routing[at - 1].number_in(workshop.details) == routing[at].number_in(workshop.details) {
      fail Unusual {}
    }
  }

  @joined.push(@parts.size)
  @parts.push(Entry { ..part, first, size: u32(@operations.size - first) })
}
