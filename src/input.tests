import sim
import ./samples { header, parts_of }

fn parse(rows: Str) -> Shop { read_routings("{header}{rows}", :any_machine(2000)) }

fn complaint(rows: Str) -> Text {
  _ = parse(rows) catch Mistake(mistake) { return "{mistake.line}: {mistake.message}" }
  "accepted"
}

test "operations go by their numbers, and names match in any case" {
  found = parse("Rib,10,100,Saw,0.5\nPin,3,5,mill,2\nrib,10,20,MILL,1.25\n")
  expect found.machines.map(machine => machine.name) == ["mill", "Saw"]
  expect parts_of(found).map(part => (part.name, part.quantity)) == [("Pin", 3), ("Rib", 10)]
  expect parts_of(found)[1].routing == [
    Operation { number: 20, machine: 0, load: 12.5 },
    Operation { number: 100, machine: 1, load: 5 },
  ]
  expect found.loads == [18.5, 5]
}

test "the order of the rows makes no difference" {
  expect parse("b,1,1,y,1\na,2,2,x,1\na,2,1,y,3") == parse("a,2,2,x,1\na,2,1,y,3\nb,1,1,y,1")
}

test "a spreadsheet's export is read" {
  text = "\u{feff}Machine;Note; Part ;Hours;Operation;Quantity\r\nSaw;rough; Rib ;0,5;10;4\r\n"
  expect read_routings(text, :any_machine(2000)) == parse("Rib,4,10,Saw,0.5")
}

test "rows of empty cells are skipped" {
  expect parse(",,,,\na,1,1,x,1\n, ,,,\n") == parse("a,1,1,x,1")
}

test "so are empty rows before the header, and short ones" {
  text = each(",,,,\n{header}a,1,1,x,1\n", "{header}a,1,1,x,1\n  \n", "{header},,\na,1,1,x,1\n")
  expect read_routings(text, :any_machine(2000)) == parse("a,1,1,x,1")
}

test "other columns may have the same name" {
  text = "part,Description,quantity,operation,Description,machine,hours\na,Rib,1,1,Cut,x,1\n"
  expect read_routings(text, :any_machine(2000)) == parse("a,1,1,x,1")
}

test "a column that's used can't come twice" {
  text = "part,hours,quantity,operation,machine,Hours\na,1,1,1,x,2\n"
  expect read_routings(text, :any_machine(2000)) fails csv.ParseError {
    line: 1,
    kind: :duplicate_column,
  }
}

test "what's ignored still counts toward a mistake's line" {
  text = ",,\n\"a\nb\",\"a\nb\",{header} \n,,a,1,1,x,-1\n"
  expect read_routings(text, :any_machine(2000)) fails Mistake { line: 6, .. }
}

// These rows as CSV, with other columns and empty rows put in anywhere.
fn cluttered(take rows: List<List<Text>>) -> Text {
  for _ in 0..Sim.below(5) {
    at = Sim.below(rows[0].size + 1)
    rows[0].insert(at, sim.one_of(["Note", "note", " note", "", " ", "\"Two\nlines\""]))
    for edit row in rows[1..] { row.insert(at, sim.one_of(["", "n", "\"a\n,\n\""])) }
  }

  for _ in 0..Sim.below(4) {
    rows.insert(Sim.below(rows.size + 1), List.filled(Sim.below(9), sim.one_of(["", " ", "\"\""])))
  }

  separator = sim.one_of([",", ";", "\t", "|"])
  sim.one_of(["", "\u{feff}"])
    + rows.map(row => row.join(separator)).join(sim.one_of(["\n", "\r\n"]))
}

fn cells_of(text: Str) -> List<List<Text>> {
  csv.rows(text, ',') catch _ { panic("it's CSV") }
}

test "other columns and empty rows never change what's read" (_run: u32) {
  (routings, machines) = ("{header}a,2,1,x,1\nb,3,1,y,4\na,2,2,y,5", "machine,capacity\nx,7\ny,8")
  (routings_text, machines_text) = (cluttered(cells_of(routings)), cluttered(cells_of(machines)))
  trace((routings_text, machines_text))
  expect read_routings(routings_text, read_machines(machines_text))
    == read_routings(routings, read_machines(machines))
}

test complaint {
  ""                                       => "1: there are no operations"
  "a,0,1,x,0"                              => "accepted"
  "a,4294967295,1,x,0.083333333"           => "accepted"
  " ,1,1,x,1"                              => "2: the part has no name"
  "a,1,1,,1"                               => "2: the machine has no name"
  "a,1,1,\"x\ny\",1"                       => "2: the machine's name has a control character"
  "a\u{202e},1,1,x,1"                      => "2: the part's name has a control character"
  "a,1,1,x,-0.1"                           => "2: the hours are negative"
  "a,1,1,x,1\na,2,2,x,1"                   => "3: a has the quantity 1 on an earlier line"
  "a,1,1,x,1\na,1,2,x,1\na,1,1,y,1"        => "4: a has operation 1 twice"
  "a,4294967295,1,x,3"                     => "2: x has over 9 billion hours of work a year"
  "a,4294967295,1,x,2\nb,4294967295,1,x,2" => "3: x has over 9 billion hours of work a year"
}

test "a quantity has to be a whole number that fits" {
  quantity = each("-1", "4294967296", "1.5", "", "many")
  expect parse("a,{quantity},1,x,1") fails csv.RecordError { line: 2, .. }
}

test "damaged input is read or refused, and never panics" (position: u16, new_byte: u8?) {
  var bytes = concat([header, "\"Rib, left\",10,20,Saw,0.5\nPin,3,5,Mill,2\nPin,3,6,Saw,1\n"])
  at = Int(position) % bytes.size
  if new_byte is some(byte) { bytes[at] = byte } else { bytes.truncate(at) }
  found = read_routings(bytes.utf8_lossy(), :any_machine(2000)) catch _ { return }
  expect found.loads.all(load => load >= 0)
}

test "a list gives each machine its capacity, keeps idle ones and catches a misspelling" {
  inventory = read_machines("machine,capacity\nSaw,100\nIdle,0\nMill,3500.5\n")
  found = read_routings("{header}a,1,1,MILL,3\na,1,2,Saw,1\n", inventory)
  expect found.machines == [
    Machine { name: "Idle", capacity: 0 },
    Machine { name: "Mill", capacity: 3500.5 },
    Machine { name: "Saw", capacity: 100 },
  ]
  expect found.loads == [0, 3, 1]
  expect read_routings("{header}a,1,1,Mil,3\n", inventory) fails Mistake {
    line: 2,
    message: "Mil isn't in the list of machines",
  }
}

test "mistakes in a list of machines" {
  expect read_machines("machine,capacity\nSaw,1\nsaw,2\n") fails Mistake {
    line: 3,
    message: "saw is listed twice",
  }

  expect read_machines("machine,capacity\nSaw,-1\n") fails Mistake {
    line: 2,
    message: "the capacity is negative",
  }
}

fn places_in(text: Str) -> List<Place> { read_today(text, :any_machine(2000)).0 }

test "today's places come in the shop's order, and `fixed` is optional" {
  expect places_in("machine,cell\nSaw,999999999\nlathe,1\n")
    == [Place { cell: 1, is_fixed: false }, Place { cell: 999_999_999, is_fixed: false }]
  expect places_in("Fixed;Cell;Machine\n YES ;1;a\nNo;1;b\n;1;c\n ;1;d\nyes;1;e\n")
      .map(place => place.is_fixed)
    == [true, false, false, false, true]
}

test "other columns and empty rows never change today's places" (_run: u32) {
  text = "machine,cell,fixed\nx,7,yes\ny,8,"
  expect places_in(cluttered(cells_of(text))) == places_in(text)
}

test "a yes under any heading with `fixed` in it is obeyed or refused, and never ignored" (
  _run: u32,
) {
  word =
    "fixed".char_list().map(letter => sim.one_of(["{letter}", "{letter}".upper_ascii()])).join("")
  around: List<Text> = ["", " ", "\u{a0}", "\u{200b}", "?", "Is ", "un", "_", " (y/n)", "é"]
  heading = "{sim.one_of(around)}{word}{sim.one_of(around)}"
  text = cluttered(cells_of("machine,cell,{heading}\nx,7,yes\ny,8,"))
  trace(text)
  if heading.trim() == word {
    expect places_in(text).map(place => place.is_fixed) == [true, false]
  } else {
    expect places_in(text) fails Mistake { .. }
    _ = places_in(text) catch Mistake(mistake) { expect mistake.message.contains("\"{heading}\"") }

    // Beside the real column, it's just another one.
    beside = cluttered(cells_of("machine,{heading},cell,{word}\nx,yes,7,\ny,,8,yes"))
    expect places_in(beside).map(place => place.is_fixed) == [false, true]
  }
}

fn floor_complaint(rows: Str) -> Text {
  _ = places_in("machine,cell,fixed\n{rows}") catch Mistake(mistake) {
    return "{mistake.line}: {mistake.message}"
  }

  "accepted"
}

test floor_complaint {
  "a,0,"          => "2: the cell isn't from 1 to 999,999,999"
  "a,-1,"         => "2: the cell isn't from 1 to 999,999,999"
  "a,1000000000," => "2: the cell isn't from 1 to 999,999,999"
  "a,1,y"         => "2: fixed isn't yes, no or blank"
  ",1,"           => "2: the machine has no name"
  "a,1,\nA,1,"    => "3: A is listed twice"
}

test "a cell has to be a whole number" {
  cell = each("", "1.5", "B", "99999999999999999999")
  expect places_in("machine,cell\na,{cell}\n") fails csv.RecordError { line: 2, .. }
}

test "today's floor keeps idle machines, and has to have the busy ones" {
  (_, inventory) = read_today("machine,cell\nSaw,1\nIdle,2\n", :any_machine(7))
  expect read_routings("{header}a,1,1,SAW,3\n", inventory).machines
    == [Machine { name: "Idle", capacity: 7 }, Machine { name: "Saw", capacity: 7 }]
  expect read_routings("{header}a,1,1,Mill,3\n", inventory) fails Mistake {
    line: 2,
    message: "Mill isn't in the list of today's cells",
  }
}

test "today's floor and a list of machines have to agree" {
  listed = read_machines("machine,capacity\nSaw,100\nIdle,5\n")
  (_, inventory) = read_today("machine,cell\nidle,1\nsaw,2\n", listed)
  routings = "{header}a,1,1,Saw,3\n"
  expect read_routings(routings, inventory) == read_routings(routings, listed)
  expect read_today("machine,cell\nSaw,1\n", listed) fails Unplaced { machine: "Idle" }
  expect read_today("machine,cell\nSaw,1\nMill,1\n", listed) fails Mistake {
    line: 3,
    message: "Mill isn't in the list of machines",
  }
}
