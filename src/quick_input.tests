import sim
import ./samples { header, parts_of }

fn quickly(text: [u8], inventory: Inventory, piece_size: Size) -> Shop {
  read_routings(text.size, inventory, piece_size, (at, edit buffer) => {
    buffer.copy_from(text[at..at + buffer.size])
  })
}

fn expect_same(quick: Shop, plain: Shop) {
  expect quick.machines == plain.machines and quick.loads == plain.loads
  expect parts_of(quick) == parts_of(plain)
}

fn any_inventory() -> Inventory {
  if Sim.below(2) == 0 { return :any_machine(5) }
  input.read_machines("machine,capacity\nSAW,1\nIdle,2\nFräse,3\nA five-axis milling center,4\n")
}

// Valid routings, with the columns and the rows in any order. Simple ones have no quotes or signs,
// so vector code reads them all.
fn any_routings(max_rows: Size, is_simple: Bool) -> Text {
  separator = sim.one_of([",", ";", "\t", "|"])
  ending = sim.one_of(["\n", "\r\n"])
  mark = if separator == ";" { "," } else { "." }
  names: List<Text> = [
    "Pin",
    "pin",
    " PIN ",
    "Träger",
    if is_simple { "Rib" } else { "\"Rib\"" },
    "Bracket for the left flap 1",
    "Bracket for the left flap 2",
  ]
  machines: List<Text> = ["Saw", "saw ", "Fräse", "FRA\u{308}SE", "A five-axis milling center"]

  var rows: List<List<Text>> = [["Part", "quantity", "operation", " machine", "hours", "note"]]
  var name = 0
  for at in 0..1 + Sim.below(max_rows) {
    if Sim.below(3) == 0 { name = Sim.below(names.size) }
    number = sim.one_of([at, at, at, 1000 - at, 20_000 + at, if is_simple { at } else { -1 - at }])
    hours = sim.one_of(["2", "0{mark}125", "0{mark}083333333", "250{mark}5"])
    note = "n".repeat(sim.one_of([0, 1, 70]))
    rows.push([names[name], "{max(name, 2)}", "{number}", sim.one_of(machines), hours, note])
  }

  var columns = [0, 1, 2, 3, 4, 5]
  for at in 0..6 { columns.swap(at, Sim.below(6)) }
  lines = rows.map(row => columns.map(column => row[column]).join(separator))
  sim.one_of(["", "\u{feff}"]) + lines.join(ending) + ending.repeat(Sim.below(3))
}

test "it gives the plain reader's shop, wherever the pieces end" (piece_size: u8) {
  (text, inventory) = (any_routings(25, Sim.below(2) == 0), any_inventory())
  trace(text)
  expect_same(
    quickly(text, inventory, 1 + 4 * Int(piece_size)),
    input.read_routings(text, inventory),
  )
}

test "so it does when a piece has several windows of rows" (_run: u8) {
  (text, inventory) = (any_routings(400, true), any_inventory())
  trace(text)
  expect_same(quickly(text, inventory, 1 << 20), input.read_routings(text, inventory))
}

test "damaged routings are read the same, or left to the plain reader" (piece_size: u8) {
  var bytes = any_routings(25, Sim.below(2) == 0).into_bytes()
  for _ in 0..1 + Sim.below(2) {
    bytes[Sim.below(bytes.size)] = sim.one_of("\"\"\r\n,;\t 01-.x\u{0}\u{7f}é".bytes)
  }

  trace(bytes.utf8_lossy())
  inventory = any_inventory()
  quick = quickly(bytes, inventory, 1 + 4 * Int(piece_size)) catch _ { return }
  expect_same(quick, input.read_routings(bytes.utf8() else panic("it isn't text"), inventory))
}

test "a mistake is left to the plain reader, even if it spans two pieces" {
  rows = each(
    "",
    "a,1,1,x,1\r",
    "a,1,1,x,1\na,2,2,x,1",
    "a,1,1,x,1\nb,1,2,x,1\nA,1,1,y,1",
    "a,4294967295,1,x,2\nb,4294967295,1,x,2",
    "a,99999999,1,x,99.9",
    "a,99999999,2,x,99.9\na,99999999,1,y,1",
    "a,1,1,\"x,1\nb,1,1,y\",1",
  )

  expect quickly(header + rows, :any_machine(5), each(1, 100)) fails Unusual {}
}

test "other columns may have the same name" {
  text = "note,part,quantity,operation,Note,machine,hours\nn,a,1,1,n,{each("x", "\"x\"")},1\n"
  expect_same(quickly(text, :any_machine(5), 100), input.read_routings(text, :any_machine(5)))
}

test "a line may be far longer than a piece" {
  text = "{header}{"a".repeat(5000)},1,1,x,1\nb,1,1,x,1"
  expect_same(quickly(text, :any_machine(5), 500), input.read_routings(text, :any_machine(5)))
}
