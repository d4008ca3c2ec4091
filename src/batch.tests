import sim
import ./samples { header }
import ./shop { Machine, Packed, Shop }

fn batch_of(header_line: Str, rows: Str) -> Batch {
  bytes = concat([rows, " ".repeat(margin)])
  Batch.read(Header(header_line, csv.guess_separator(header_line)), bytes, 0, rows.size)
}

fn shop_in(batch: Batch) -> Shop {
  Shop.checked(Packed {
    machines: List.filled(batch.spellings.size, Machine { name: "M", capacity: 0 }),
    parts: batch.runs,
    operations: batch.operations,
    details: batch.details,
    names: batch.names,
  }) else fail Unusual {}
}

fn rows_of(batch: Batch) -> List<(Text, u32, Int, Text, Hours)> {
  packed = shop_in(batch)
  batch.runs.flat_map(run => packed.routing(run).map(stored => {
    Operation { number, machine, load } = packed.operation(run, stored)
    (
      Text(packed.name_of(run)),
      run.quantity,
      number,
      Text(name_in(batch.spellings.keys()[machine])),
      load,
    )
  }))
}

test "a run is the rows of one part while they stay in order" {
  batch = batch_of(header, "a,2,10,x,1\na,2,20,y,0.5\r\na,2,15,x,3\nb,2,30,x,1\nb,3,40,\"x\",1\n")
  expect batch.runs.map(run => run.size) == [2, 1, 1, 1]
  expect batch.names == "a\na\nb\nb\n".bytes
  expect shop_in(batch).loads == [13, 1]
}

// The vector code's claims would also hold if it left every row to the slower code.
test "vector code reads ordinary rows itself" {
  rows = "Pin,12345678,16383,Saw,0.125{each("\n", "\r\n")}Rib,0,0,Mill,99\nRib,0,1,Saw,12.34567\n"
  (first_line, bytes) = (Header(header, ','), concat([rows, " ".repeat(margin)]))
  var batch = Batch {}
  expect batch.add_simple_rows(first_line, bytes, 0, rows.size) == rows.size

  var found = Rows { scan: Scan(',', 5), count: 3 }
  expect found.scan.split(bytes[..margin], rows.size)
    and found.read_numbers(first_line, bytes[..margin])
  expect found.long.is_empty() and found.millionths[..3] == [125_000, 99_000_000, 12_345_670]
}

test "long names that start alike are told apart" {
  long = "a name of more than sixteen bytes, ".replace(",", "").repeat(each(1, 3))
  batch = batch_of(header, "{long}1,1,1,{long}1,1\n{long}2,1,2,{long}2,1\n{long}2,1,3,{long}1,1\n")
  expect batch.runs.map(run => run.size) == [1, 2]
  expect batch.operations.map(stored => stored.machine()) == [0, 1, 0]
}

test "names of any size are told apart by any one byte" {
  size = each(1..=18)
  for at in 0..size {
    (one, other) = ("a".repeat(size), "{"a".repeat(at)}b{"a".repeat(size - at - 1)}")
    batch = batch_of(header, "{one},1,1,{one},1\n{other},1,2,{other},1\n{other},1,3,{one},1\n")
    expect batch.runs.map(run => run.size) == [1, 2]
    expect batch.operations.map(stored => stored.machine()) == [0, 1, 0]
  }
}

test "machines whose first eight bytes are the same may meet in the small table" {
  batch = batch_of(header, List.filled_by(1000, at => "a,1,{at},Machine {at % 500},1\n").join(""))
  expect batch.operations.map(stored => stored.machine())
    == List.filled_by(1000, at => Size(at % 500))
}

// A run is taken to be in order, so only a new one lets the repeat be found.
test "a repeated operation number starts a new run, wherever it falls" {
  name = each("a", "a name of more than sixteen bytes", "\"a\"")
  count = each(1, lanes - 1, lanes, lanes + 1)
  rows = List.filled_by(count + 1, at => "{name},1,{min(at, count - 1)},x,1\n")
  expect batch_of(header, rows.join("")).runs.map(run => Int(run.size)) == [count, 1]
}

test "there may be more machines than the small table holds" {
  batch = batch_of(header, List.filled_by(5000, at => "a,1,{at},M{at % 2500},1\n").join(""))
  expect batch.runs.size == 1
  expect batch.operations.map(stored => stored.machine())
    == List.filled_by(5000, at => Size(at % 2500))
}

fn any_number() -> Text {
  var cell = ""
  for _ in 0..sim.one_of([1, 2, 3, 7, 8, 9, Sim.below(22)]) {
    cell.add(sim.one_of(["0", "1", "9"]))
  }

  for _ in 0..sim.one_of([0, 0, 0, 1, 1, 2]) {
    cell.insert(
      Sim.below(cell.size + 1),
      sim.one_of([".", ".", ",", ",", "-", "+", " ", ":", "/", "e"]),
    )
  }

  cell
}

test "a load that's too large for one long row is left to the plain reader" {
  expect batch_of(header, "a,4294967295,1,{each("x", "\"x\"")},3\n") fails Unusual {}
}

test "a number is read just as the plain reader reads it" (column: u8, has_semicolons: Bool) {
  separator = if has_semicolons { ";" } else { "," }
  first_line = header.replace(",", separator)
  for _ in 0..30 {
    var cells: List<Text> = ["a", "1", "1", "x", "1"]
    cells[[1, 2, 4, 4][column % 4]] = any_number()
    row = "{cells.join(separator)}\n"
    trace(row)

    plain = input.read_routings(first_line + row, :any_machine(0)) catch _ {
      expect batch_of(first_line, row) fails Unusual {}
      continue
    }

    operation = plain.operation(plain.parts[0], plain.operations[0])
    expect rows_of(batch_of(first_line, row))
      == [("a", plain.parts[0].quantity, operation.number, "x", operation.load)]
  }
}
