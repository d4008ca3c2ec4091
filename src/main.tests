// These tests run the real main on a simulated machine.
import random
import server/scenarios { CommandResult, run_command, start_command, write_file }
import ./samples { header }

with scenarios

const one_pin = "{header}Pin,100,10,Saw,1\nPin,100,20,Lathe,2\n"

fn with_tool(scene: fn()) { scenarios.run(main, autostart: false, scene) }

// Returns the file's name, to go on a command line.
fn saved(name: Str, contents: [u8]) -> Text {
  write_file(name, contents)
  name
}

// Runs the command once, on a fresh machine. The routings go to its standard input, unless they're
// given `in_file`. `today` and `machines` are the contents of the files for those options.
fn run_tool(
  options: Str,
  routings: Str = "",
  in_file: [u8]? = none,
  today: Str? = none,
  machines: Str? = none,
) -> CommandResult {
  var arguments = Text(options), ended = CommandResult {}
  with_tool(() => {
    if in_file is some(bytes) { arguments.add(" {saved("routings.csv", bytes)}") }
    if today is some(text) { arguments.add(" --today {saved("today.csv", text)}") }
    if machines is some(text) { arguments.add(" --machines {saved("machines.csv", text)}") }
    ended = run_command(arguments, input: routings)
  })

  ended
}

// The numbered lines of a plan.
fn steps_in(printed: CommandResult) -> List<Text> {
  printed.stdout.lines().filter(line => line.contains(" a year, leaving ")).map(line => Text(line))
}

fn refusal(exit_code: u8, message: Str) -> CommandResult {
  CommandResult { exit_code, stderr: "cellplan: {message}\n" }
}

test "a whole plan is printed" {
  stdout = """
    2 machines and 1 part in 2 cells
    Cell  Parts  Machines
       1      0  Lathe
       2      1  Saw

    Block chart (# is work in the part's own cell, and x is work in another)
        | L |   |
        | a |   |
        | t | S |
        | h | a |
        | e | w |
    ----+---+---+
    Pin | x | # |
    ----+---+---+

    Remaining transfers: 100 trips a year
    Trips  From          To
      100  Saw (cell 2)  Lathe (cell 1)

    Overloaded today
    Machine  Hours  Capacity
    Lathe      200     150.5

    Worthwhile duplicates: none found

    Ruled out
    Machine  For cell  Saves up to  But
    Lathe           2          100  two copies can't do all of its work
    Saw             1          100  the cell is full

    """
  expect run_tool("--max-size 1 --capacity 150.5", in_file: one_pin) == CommandResult { stdout }
}

test "a spare place is left free, and a step may take it" {
  expect run_tool("--max-size 2", in_file: one_pin).stdout.contains("in 1 cell\n")
  printed = run_tool("--max-size 2 --spare 1", in_file: one_pin).stdout
  expect printed.contains("in 2 cells\n")
  expect printed.contains(
    "1. Moving Lathe from cell 1 to cell 2 saves 100 trips a year, leaving 0.\n"
  )
  expect run_tool("--max-size 2 --spare 2", in_file: one_pin).exit_code == 2
}

test "each machine's own capacity decides which is chosen" {
  machines = "machine,capacity\nSaw,100\nLathe,199\n"
  printed = run_tool("--max-size 2 --spare 1", in_file: one_pin, machines: machines).stdout
  expect printed.contains(
    "1. Moving Saw from cell 2 to cell 1 saves 100 trips a year, leaving 0.\n"
  )
  expect run_tool("--capacity 9", in_file: one_pin, machines: machines).exit_code == 2
}

test "a machine has 2,000 hours unless the planner says otherwise" {
  printed = run_tool("--brief", "{header}Pin,1000,10,Saw,2\nPin,1000,20,Lathe,2.001\n")
  expect printed.stdout.contains("Machine  Hours  Capacity\nLathe    2,001     2,000\n\n")
}

test "size limits that can't be met are refused" {
  expect run_tool("--min-size 3", in_file: one_pin)
    == refusal(1, "2 machines can't be divided into cells of 3 to 6")
  expect run_tool("--min-size 7", in_file: one_pin).exit_code == 2
  expect run_tool("--min-size 0", in_file: one_pin).exit_code == 2

  huge = Int.max_value()
  expect run_tool("--min-size {huge} --max-size {huge}", in_file: one_pin).exit_code == 1
  expect run_tool("--max-size {huge}", in_file: one_pin).exit_code == 0
}

test "a mistake is reported with its file and line" {
  expect run_tool("", in_file: "{header}Pin,1,10,Saw,-1\n")
    == refusal(1, "routings.csv: line 2: the hours are negative")
  expect run_tool("", header) == refusal(1, "standard input: line 1: there are no operations")
  expect run_tool("", in_file: [0xe4]) == refusal(1, "routings.csv isn't UTF-8")
  expect run_tool("x") == refusal(2, "\"x\": no such file or folder")
  expect run_tool("--capacity=-1", in_file: one_pin).exit_code == 2
}

test "a reader that goes away ends the tool with 141" {
  with_tool(() => {
    process = start_command(saved("routings.csv", one_pin))
    process.close_output()
    expect process.wait_for_exit(1m) == 141
  })
}

const four_parts = header + """
  Pin,1000,10,Saw,0.1
  Pin,1000,20,Lathe,0.5
  Pin,1000,30,Grinder,0.2
  Rib,600,10,Mill,1
  Rib,600,20,Drill,0.5
  Rib,600,30,Deburr,0.25
  Axle,150,10,Saw,0.2
  Axle,150,20,Lathe,1
  Axle,150,30,Deburr,0.2
  Spar,70,10,Saw,0.5
  Spar,70,20,Mill,2
  Spar,70,30,Drill,1

  """

const one_cell = "machine,cell\nSaw,410\nLathe,410\nDrill,410\nMill,410\nDeburr,410\nGrinder,410\n"

test "with no moves allowed, today's cells stay, and a fixed machine can be duplicated" {
  stdout = """
    6 machines and 4 parts in 2 cells
    Cell  Parts  Machines
       9      3  Drill, Lathe, Saw
      10      1  Deburr, Grinder, Mill

    Transfers today: 2,490 trips a year
    Machines to move: none

    Remaining transfers: 2,490 trips a year
    Trips  From            To
    1,000  Lathe (cell 9)  Grinder (cell 10)
      670  Mill (cell 10)  Drill (cell 9)
      600  Drill (cell 9)  Deburr (cell 10)
      150  Lathe (cell 9)  Deburr (cell 10)
       70  Saw (cell 9)    Mill (cell 10)

    Worthwhile duplicates (each assumes the ones before it)
    1. Another Drill in cell 10 saves 1,270 trips a year, leaving 1,220.
       Hours: 370 on the copy and 0 in cell 9, of 2,000 each.
    2. Another Grinder in cell 9 saves 1,000 trips a year, leaving 220.
       Hours: 200 on the copy and 0 in cell 10, of 2,000 each.

    Ruled out
    Machine  For cell  Saves up to  But
    Deburr          9          150  the cell is full
    Saw            10           70  the cell is full

    """
  floor =
    "machine,cell,fixed\nSaw,9,\nLathe,9,\nDrill,9,yes\nMill,10,\nDeburr,10,\nGrinder,10,yes\n"
  expect run_tool("--max-size 4 --moves 0 --brief", four_parts, today: floor)
    == CommandResult { stdout }
}

test "a refusal blames the sizes, or else the fixed machines, or else the moves" {
  pinned =
    "machine,cell,fixed\nSaw,1,yes\nLathe,1,\nGrinder,2,yes\nMill,3,yes\nDrill,3,\nDeburr,3,\n"
  expect run_tool("--min-size 4 --max-size 5 --moves 0", four_parts, today: pinned)
    == refusal(1, "6 machines can't be divided into cells of 4 to 5")
  expect run_tool(
    "--min-size 3 --max-size 4 {each("--brief", "--moves 0")}",
    four_parts,
    today: pinned,
  ) == refusal(1, "the fixed machines leave no way to make cells of 3 to 4")
  expect run_tool("--max-size 4 --spare 1 --moves 2 --brief", four_parts, today: one_cell)
    == refusal(1, "making cells of 1 to 3 takes at least 3 moves")
  expect run_tool("--max-size 5 --moves 0", four_parts, today: one_cell)
    == refusal(1, "making cells of 1 to 5 takes at least 1 move")
  expect run_tool("--max-size 4 --spare 1 --moves 3", four_parts, today: one_cell).exit_code == 0
}

test "--moves needs --today, and any count from 0 up" {
  expect run_tool("--moves 1", in_file: one_pin).exit_code == 2
  expect run_tool("--moves=-1", four_parts, today: one_cell).exit_code == 2
  expect run_tool(
    "--moves {Int.max_value()} --max-size {Int.max_value()}",
    four_parts,
    today: one_cell,
  ).exit_code == 0
}

test "a mistake in today's floor names its line or its machine" {
  expect run_tool("", four_parts, today: "{one_cell}saw,1\n")
    == refusal(1, "today.csv: line 8: saw is listed twice")
  expect run_tool("", four_parts, today: "machine,cell\nSaw,1\n")
    == refusal(1, "standard input: line 3: Lathe isn't in the list of today's cells")
  machines = "machine,capacity\nSaw,1\nPress,1\n"
  expect run_tool("", four_parts, today: "machine,cell\nSaw,1\n", machines: machines)
    == refusal(1, "today.csv: Press is in the list of machines, but has no cell")
  expect run_tool("--today x", in_file: one_pin) == refusal(2, "\"x\": no such file or folder")
}

test "a plan from today's floor lists the moves, and uses today's numbers throughout" {
  stdout = """
    6 machines and 4 parts in 2 cells
    Cell  Parts  Machines
       9      2  Grinder, Lathe, Saw
      10      2  Deburr, Drill, Mill

    Transfers today: 2,490 trips a year
    Machines to move: 2, saving 2,270 trips a year
    Machine  From  To
    Drill       9  10
    Grinder    10   9

    Block chart (# is work in the part's own cell, and x is work in another)
         | G     |       |
         | r     | D     |
         | i L   | e D   |
         | n a   | b r M |
         | d t S | u i i |
         | e h a | r l l |
         | r e w | r l l |
    -----+-------+-------+
    Pin  | # # # | . . . |
    Axle | . # # | x . . |
    -----+-------+-------+
    Rib  | . . . | # # # |
    Spar | . . x | . # # |
    -----+-------+-------+

    Remaining transfers: 220 trips a year
    Trips  From            To
      150  Lathe (cell 9)  Deburr (cell 10)
       70  Saw (cell 9)    Mill (cell 10)

    Worthwhile duplicates (each assumes the ones before it)
    1. Another Deburr in cell 9 saves 150 trips a year, leaving 70.
       Hours: 30 on the copy and 150 in cell 10, of 2,000 each.
       Move Axle, operation 30.
    2. Another Saw in cell 10 saves 70 trips a year, leaving 0.
       Hours: 35 on the copy and 130 in cell 9, of 2,000 each.
       Move Spar, operation 10.

    """
  floor = "machine,cell\nSaw,9\nLathe,9\nDrill,9\nMill,10\nDeburr,10\nGrinder,10\n"
  expect run_tool("--max-size 4 --spare 1", four_parts, today: floor) == CommandResult { stdout }
}

test "a cell that's too large is split, even if that adds trips" {
  stdout = """
    7 machines and 4 parts in 3 cells
    Cell  Parts  Machines
     410      2  Deburr, Drill, Mill
     420      0  Press
     421      2  Grinder, Lathe, Saw

    Transfers today: 0 trips a year
    Machines to move: 3, adding 220 trips a year
    Machine  From   To
    Grinder   410  421
    Lathe     410  421
    Saw       410  421

    Remaining transfers: 220 trips a year
    Trips  From              To
      150  Lathe (cell 421)  Deburr (cell 410)
       70  Saw (cell 421)    Mill (cell 410)

    Worthwhile duplicates (each assumes the ones before it)
    1. Another Deburr in cell 421 saves 150 trips a year, leaving 70.
       Hours: 30 on the copy and 150 in cell 410, of 2,000 each.
    2. Another Saw in cell 410 saves 70 trips a year, leaving 0.
       Hours: 35 on the copy and 130 in cell 421, of 2,000 each.

    """
  floor = "machine,cell,fixed\nSaw,410,\nLathe,410,\nDrill,410,\nMill,410,yes\nDeburr,410,\nGrinder,410,\nPress,420,\n"
  expect run_tool("--max-size 4 --spare 1 --brief", four_parts, today: floor)
    == CommandResult { stdout }
}

test "a cell that's too small is closed" {
  stdout = """
    6 machines and 4 parts in 2 cells
    Cell  Parts  Machines
       1      2  Grinder, Lathe, Saw
       3      2  Deburr, Drill, Mill

    Transfers today: 1,220 trips a year
    Machines to move: 1, saving 1,000 trips a year
    Machine  From  To
    Grinder     2   1

    Remaining transfers: 220 trips a year
    Trips  From            To
      150  Lathe (cell 1)  Deburr (cell 3)
       70  Saw (cell 1)    Mill (cell 3)

    Worthwhile duplicates (each assumes the ones before it)
    1. Another Deburr in cell 1 saves 150 trips a year, leaving 70.
       Hours: 30 on the copy and 150 in cell 3, of 2,000 each.
    2. Another Saw in cell 3 saves 70 trips a year, leaving 0.
       Hours: 35 on the copy and 130 in cell 1, of 2,000 each.

    """
  floor = "machine,cell\nSaw,1\nLathe,1\nGrinder,2\nMill,3\nDrill,3\nDeburr,3\n"
  expect run_tool("--min-size 2 --max-size 4 --moves 1 --brief", four_parts, today: floor)
    == CommandResult { stdout }
}

test "if a machine is fixed, its family comes to it" {
  stdout = """
    6 machines and 4 parts in 2 cells
    Cell  Parts  Machines
       9      2  Deburr, Drill, Mill
      10      2  Grinder, Lathe, Saw

    Transfers today: 2,490 trips a year
    Machines to move: 4, saving 2,270 trips a year
    Machine  From  To
    Deburr     10   9
    Lathe       9  10
    Mill       10   9
    Saw         9  10

    Remaining transfers: 220 trips a year
    Trips  From             To
      150  Lathe (cell 10)  Deburr (cell 9)
       70  Saw (cell 10)    Mill (cell 9)

    Worthwhile duplicates (each assumes the ones before it)
    1. Another Deburr in cell 10 saves 150 trips a year, leaving 70.
       Hours: 30 on the copy and 150 in cell 9, of 2,000 each.
    2. Another Saw in cell 9 saves 70 trips a year, leaving 0.
       Hours: 35 on the copy and 130 in cell 10, of 2,000 each.

    """
  floor = "Machine,Cell,Fixed\nSaw,9,no\nLathe,9,\nDrill,9,\nMill,10,\nDeburr,10,\nGrinder,10,Yes\n"
  expect run_tool("--max-size 4 --spare 1 --brief", four_parts, today: floor)
    == CommandResult { stdout }
}

test "the one move that's allowed is the best one" {
  stdout = """
    6 machines and 4 parts in 2 cells
    Cell  Parts  Machines
       9      2  Lathe, Saw
      10      2  Deburr, Drill, Grinder, Mill

    Transfers today: 2,490 trips a year
    Machines to move: 1, saving 1,270 trips a year
    Machine  From  To
    Drill       9  10

    Remaining transfers: 1,220 trips a year
    Trips  From            To
    1,000  Lathe (cell 9)  Grinder (cell 10)
      150  Lathe (cell 9)  Deburr (cell 10)
       70  Saw (cell 9)    Mill (cell 10)

    Worthwhile duplicates (each assumes the ones before it)
    1. Another Grinder in cell 9 saves 1,000 trips a year, leaving 220.
       Hours: 200 on the copy and 0 in cell 10, of 2,000 each.
    2. Another Deburr in cell 9 saves 150 trips a year, leaving 70.
       Hours: 30 on the copy and 150 in cell 10, of 2,000 each.

    Ruled out
    Machine  For cell  Saves up to  But
    Saw            10           70  the cell is full

    """
  floor = "machine,cell\nSaw,9\nLathe,9\nDrill,9\nMill,10\nDeburr,10\nGrinder,10\n"
  expect run_tool("--max-size 4 --moves 1 --brief", four_parts, today: floor)
    == CommandResult { stdout }
}

// Pins and Shafts are turned, and Spars and Ribs are milled. Only Pins go on to the Hone, which is
// one machine too many for a cell of three.
fn honed_parts(hone_hours: Str = "0.3", shafts: Int = 300, has_deburr: Bool = true) -> Text {
  routings = """
    Pin,1000,10,Saw,0.1
    Pin,1000,20,Lathe,0.5
    Pin,1000,30,Grinder,0.2
    Pin,1000,40,Hone,{hone_hours}
    Shaft,{shafts},10,Saw,0.1
    Shaft,{shafts},20,Lathe,0.5
    Shaft,{shafts},30,Grinder,0.2
    Spar,70,10,Saw,0.1
    Spar,70,20,Mill,1
    Spar,70,30,Drill,0.5
    Rib,600,10,Mill,1
    Rib,600,20,Drill,0.5

    """
  "{header}{routings}{if has_deburr { "Rib,600,30,Deburr,0.25\n" } else { "" }}"
}

test "a machine is moved in place of a purchase, and the step is one line" {
  stdout = """
    7 machines and 4 parts in 3 cells
    Cell  Parts  Machines
       1      2  Deburr, Drill, Mill
       2      2  Grinder, Lathe, Saw
       3      0  Hone

    Block chart (# is work in the part's own cell, and x is work in another)
          |       | G     |   |
          | D     | r     |   |
          | e D   | i L   |   |
          | b r M | n a   | H |
          | u i i | d t S | o |
          | r l l | e h a | n |
          | r l l | r e w | e |
    ------+-------+-------+---+
    Rib   | # # # | . . . | . |
    Spar  | . # # | . . x | . |
    ------+-------+-------+---+
    Shaft | . . . | # # # | . |
    Pin   | . . . | # # # | x |
    ------+-------+-------+---+

    Remaining transfers: 1,070 trips a year
    Trips  From              To
    1,000  Grinder (cell 2)  Hone (cell 3)
       70  Saw (cell 2)      Mill (cell 1)

    Worthwhile duplicates (each assumes the ones before it)
    1. Moving Hone from cell 3 to cell 2 saves 1,000 trips a year, leaving 70.
    2. Another Saw in cell 1 saves 70 trips a year, leaving 0.
       Hours: 7 on the copy and 130 in cell 2, of 2,000 each.
       Move Spar, operation 10.

    """
  expect run_tool("--max-size 4 --spare 1", honed_parts()) == CommandResult { stdout }
}

test "a moved machine can be duplicated, and fills its new cell" {
  stdout = """
    7 machines and 5 parts in 3 cells
    Cell  Parts  Machines
       1      3  Deburr, Drill, Mill
       2      2  Grinder, Lathe, Saw
       3      0  Hone

    Remaining transfers: 1,160 trips a year
    Trips  From              To
    1,000  Grinder (cell 2)  Hone (cell 3)
       90  Deburr (cell 1)   Hone (cell 3)
       70  Saw (cell 2)      Mill (cell 1)

    Worthwhile duplicates (each assumes the ones before it)
    1. Moving Hone from cell 3 to cell 2 saves 1,000 trips a year, leaving 160.
    2. Another Hone in cell 1 saves 90 trips a year, leaving 70.
       Hours: 27 on the copy and 300 in cell 2, of 2,000 each.

    Ruled out
    Machine  For cell  Saves up to  But
    Saw             1           70  the cell is full

    """
  routings = honed_parts() + "Clip,90,10,Deburr,0.25\nClip,90,20,Hone,0.3\n"
  expect run_tool("--max-size 4 --spare 1 --brief", routings) == CommandResult { stdout }
}

// With no Deburr, the Hone fits in the Mill's cell. Bosses go from there to the Lathe.
fn bossed_parts() -> Text {
  honed_parts(has_deburr: false) + "Boss,50,10,Mill,1\nBoss,50,20,Drill,0.5\nBoss,50,30,Lathe,0.5\n"
}

test "a move frees a place for a later step" {
  stdout = """
    6 machines and 5 parts in 2 cells
    Cell  Parts  Machines
      10      2  Grinder, Lathe, Saw
      20      3  Drill, Hone, Mill

    Transfers today: 2,090 trips a year
    Machines to move: 2, saving 970 trips a year
    Machine  From  To
    Drill      10  20
    Grinder    20  10

    Remaining transfers: 1,120 trips a year
    Trips  From               To
    1,000  Grinder (cell 10)  Hone (cell 20)
       70  Saw (cell 10)      Mill (cell 20)
       50  Drill (cell 20)    Lathe (cell 10)

    Worthwhile duplicates (each assumes the ones before it)
    1. Moving Hone from cell 20 to cell 10 saves 1,000 trips a year, leaving 120.
    2. Another Saw in cell 20 saves 70 trips a year, leaving 50.
       Hours: 7 on the copy and 130 in cell 10, of 2,000 each.
    3. Another Lathe in cell 20 saves 50 trips a year, leaving 0.
       Hours: 25 on the copy and 650 in cell 10, of 2,000 each.

    """
  floor = "machine,cell\nSaw,10\nLathe,10\nDrill,10\nMill,20\nGrinder,20\nHone,20\n"
  expect run_tool("--max-size 4 --spare 1 --brief", bossed_parts(), today: floor)
    == CommandResult { stdout }
}

test "a move counts toward --duplicates" {
  stdout = """
    6 machines and 5 parts in 2 cells
    Cell  Parts  Machines
      10      2  Grinder, Lathe, Saw
      20      3  Drill, Hone, Mill

    Transfers today: 1,120 trips a year
    Machines to move: none

    Remaining transfers: 1,120 trips a year
    Trips  From               To
    1,000  Grinder (cell 10)  Hone (cell 20)
       70  Saw (cell 10)      Mill (cell 20)
       50  Drill (cell 20)    Lathe (cell 10)

    Worthwhile duplicates (each assumes the ones before it)
    1. Moving Hone from cell 20 to cell 10 saves 1,000 trips a year, leaving 120.

    """
  floor = "machine,cell\nSaw,10\nLathe,10\nGrinder,10\nMill,20\nDrill,20\nHone,20\n"
  expect run_tool("--max-size 4 --spare 1 --duplicates 1 --brief", bossed_parts(), today: floor)
    == CommandResult { stdout }
}

test "a machine is still bought if a move would save one trip less" {
  stdout = """
    8 machines and 5 parts in 3 cells
    Cell  Parts  Machines
       1      2  Deburr, Drill, Mill
       2      2  Grinder, Lathe, Saw
       3      1  Hone, Wash

    Remaining transfers: 1,070 trips a year
    Trips  From              To
    1,000  Grinder (cell 2)  Hone (cell 3)
       70  Saw (cell 2)      Mill (cell 1)

    Worthwhile duplicates (each assumes the ones before it)
    1. Another Hone in cell 2 saves 1,000 trips a year, leaving 70.
       Hours: 300 on the copy and 1 in cell 3, of 2,000 each.
    2. Another Saw in cell 1 saves 70 trips a year, leaving 0.
       Hours: 7 on the copy and 130 in cell 2, of 2,000 each.

    """
  routings = honed_parts() + "Plug,1,10,Hone,0.3\nPlug,1,20,Wash,0.1\n"
  expect run_tool("--max-size 4 --spare 1 --brief", routings) == CommandResult { stdout }
}

test "an overloaded machine is still duplicated" {
  stdout = """
    7 machines and 5 parts in 3 cells
    Cell  Parts  Machines
       1      2  Deburr, Drill, Mill
       2      3  Grinder, Lathe, Saw
       3      0  Hone

    Remaining transfers: 1,470 trips a year
    Trips  From              To
    1,400  Grinder (cell 2)  Hone (cell 3)
       70  Saw (cell 2)      Mill (cell 1)

    Overloaded today
    Machine  Hours  Capacity
    Hone     2,100     2,000

    Worthwhile duplicates (each assumes the ones before it)
    1. Another Hone in cell 2 saves 1,000 trips a year, leaving 470.
       Hours: 1,500 on the copy and 600 in cell 3, of 2,000 each.
    2. Another Grinder in cell 3 saves 400 trips a year, leaving 70.
       Hours: 80 on the copy and 380 in cell 2, of 2,000 each.
    3. Another Saw in cell 1 saves 70 trips a year, leaving 0.
       Hours: 7 on the copy and 190 in cell 2, of 2,000 each.

    """
  spools = "Spool,400,10,Grinder,0.2\nSpool,400,20,Hone,1.5\n"
  routings = honed_parts(hone_hours: "1.5", shafts: 900) + spools
  expect run_tool("--max-size 4 --spare 1 --brief", routings) == CommandResult { stdout }
}

// Two pairs of machines, with no work in common.
const two_pairs = "{header}Pin,9,1,Hone,1\nPin,9,2,Lathe,1\nRib,5,1,Drill,1\nRib,5,2,Mill,1\n"

test "a step moves no fixed machine, and no more than --moves allows" {
  apart = "machine,cell,fixed\nHone,1,\nLathe,2,\nDrill,3,\nMill,4,\n"
  hone_moves = "1. Moving Hone from cell 1 to cell 2 saves 9 trips a year, leaving 5."
  hone_is_bought = "1. Another Hone in cell 2 saves 9 trips a year, leaving 5."
  drill_moves = "2. Moving Drill from cell 3 to cell 4 saves 5 trips a year, leaving 0."
  drill_is_bought = "2. Another Drill in cell 4 saves 5 trips a year, leaving 0."
  options = "--max-size 2 --spare 1 --brief"
  expect steps_in(run_tool("{options} --moves 2", two_pairs, today: apart))
    == [hone_moves, drill_moves]
  expect steps_in(run_tool("{options} --moves 1", two_pairs, today: apart))
    == [hone_moves, drill_is_bought]
  expect steps_in(run_tool("{options} --moves 0", two_pairs, today: apart))
    == [hone_is_bought, drill_is_bought]

  hone_fixed = apart.replace("Hone,1,", "Hone,1,yes")
  expect steps_in(run_tool(options, two_pairs, today: hone_fixed))
    == ["1. Moving Lathe from cell 2 to cell 1 saves 9 trips a year, leaving 5.", drill_moves]
  both_fixed = hone_fixed.replace("Lathe,2,", "Lathe,2,yes")
  expect steps_in(run_tool(options, two_pairs, today: both_fixed)) == [hone_is_bought, drill_moves]
}

test "a machine that's moved back to today's cell no longer counts toward --moves" {
  floor = "machine,cell,fixed\nHone,1,\nLathe,1,yes\nDrill,3,\nMill,4,\n"
  expect steps_in(run_tool("--max-size 2 --spare 1 --moves 1 --brief", two_pairs, today: floor))
    == [
      "1. Moving Hone from cell 5 to cell 1 saves 9 trips a year, leaving 5.",
      "2. Moving Drill from cell 3 to cell 4 saves 5 trips a year, leaving 0.",
    ]
}

test "a machine is bought if moving it would leave its cell below --min-size" {
  routings = "{two_pairs}Pin,9,3,Saw,1\nPin,9,4,Lathe,1\n"
  floor = "machine,cell,fixed\nHone,1,\nPress,1,\nLathe,2,\nSaw,2,\nDrill,3,\nMill,3,\n"
  expect steps_in(run_tool("--max-size 3 --spare 1 --brief", routings, today: floor))
    == ["1. Moving Hone from cell 1 to cell 2 saves 9 trips a year, leaving 0."]
  expect steps_in(run_tool("--max-size 3 --spare 1 --min-size 2 --brief", routings, today: floor))
    == ["1. Another Hone in cell 2 saves 9 trips a year, leaving 0."]
}

// Parts that are turned, and then take these hours a piece on the Mill.
fn milled(name: Str, count: Size, quantity: Int, hours: Str) -> Text {
  List
    .filled_by(count, at => {
      part = "{name}{at + 1},{quantity}"
      "{part},10,Saw,0.1\n{part},20,Lathe,0.1\n{part},30,Saw,0.1\n{part},40,Mill,{hours}\n"
    })
    .join("")
}

test "two copies share the work, if each has to take one of the large jobs" {
  stdout = """
    3 machines and 32 parts in 2 cells
    Cell  Parts  Machines
       1     32  Lathe, Saw
       2      0  Mill

    Remaining transfers: 3,960 trips a year
    Trips  From          To
    3,960  Saw (cell 1)  Mill (cell 2)

    Overloaded today
    Machine  Hours  Capacity
    Mill     3,960     2,000

    Worthwhile duplicates (each assumes the ones before it)
    1. Another Mill in cell 1 saves 1,980 trips a year, leaving 1,980.
       Hours: 1,980 on the copy and 1,980 in cell 2, of 2,000 each.

    Ruled out
    Machine  For cell  Saves up to  But
    Mill            1        1,980  the cell is full

    """
  routings = "{header}{milled("Plate", 2, 180, "1")}{milled("Pin", 30, 120, "1")}"
  expect run_tool("--max-size 3 --spare 1 --brief", routings) == CommandResult { stdout }
}

test "a copy leaves some work that saves trips, to have the hours for large jobs" {
  stdout = """
    3 machines and 42 parts in 2 cells
    Cell  Parts  Machines
       1     20  Lathe, Saw
       2     22  Mill

    Remaining transfers: 2,000 trips a year
    Trips  From          To
    2,000  Saw (cell 1)  Mill (cell 2)

    Overloaded today
    Machine  Hours  Capacity
    Mill     3,940     2,000

    Worthwhile duplicates (each assumes the ones before it)
    1. Another Mill in cell 1 saves 1,300 trips a year, leaving 700.
       Hours: 2,000 on the copy and 1,940 in cell 2, of 2,000 each.

    Ruled out
    Machine  For cell  Saves up to  But
    Mill            1          700  the cell is full

    """
  blocks = List.filled_by(22, at => "Block{at + 1},170,10,Mill,1\n").join("")
  routings = "{header}{blocks}{milled("Pin", 20, 100, "0.1")}"
  expect run_tool("--max-size 3 --spare 1 --brief", routings) == CommandResult { stdout }
}

test "a copy that the search gave up on is ranked among those that are ruled out" {
  // The Mill has just twice its hours, in jobs that are all different to the ninth place.
  var rng = random.new(1), routings = "{header}Rib,70,1,Drill,1\nRib,70,2,Saw,0\n"
  routings.add("Rod,5,1,Hone,1\nRod,5,2,Saw,0\n")
  for at in 0..20 {
    (a, b) = (rng.between(1, 99_000_000_000), rng.between(1, 99_000_000_000))
    for job, units in [a, b, 200_000_000_000 - a - b] {
      routings.add("P{at}-{job},1,1,Saw,0\nP{at}-{job},1,2,Mill,{Hours.units(units)}\n")
    }
  }

  floor = "machine,cell\nSaw,1\nMill,2\nDrill,3\nHone,4\n"
  printed = run_tool("--max-size 1 --brief", routings, today: floor).stdout
  expect printed.cut_text("Ruled out\n").1 == """
    Machine  For cell  Saves up to  But
    Drill           1           70  the cell is full
    Saw             3           70  the cell is full
    Mill            1           60  the search gave up

    """
}

const drilled_parts = header + """
  Pin,1000,10,Drill,0.1
  Pin,1000,20,Mill,0.1
  Plug,100,10,Drill,0.1
  Plug,100,20,Hone,0.1

  """

test "moving another machine takes the place of a purchase that saves no more" {
  stdout = """
    3 machines and 2 parts in 2 cells
    Cell  Parts  Machines
       1      2  Drill, Mill
       2      0  Hone

    Remaining transfers: 100 trips a year
    Trips  From            To
      100  Drill (cell 1)  Hone (cell 2)

    Worthwhile duplicates (each assumes the ones before it)
    1. Moving Hone from cell 2 to cell 1 saves 100 trips a year, leaving 0.

    """
  expect run_tool("--max-size 3 --spare 1 --brief", drilled_parts) == CommandResult { stdout }
}

test "of two moves that save as much, the first by name takes the last place" {
  stdout = """
    4 machines and 3 parts in 3 cells
    Cell  Parts  Machines
      10      3  Drill, Mill
      20      0  Wash
      30      0  Hone

    Transfers today: 200 trips a year
    Machines to move: none

    Remaining transfers: 200 trips a year
    Trips  From             To
      100  Drill (cell 10)  Hone (cell 30)
      100  Drill (cell 10)  Wash (cell 20)

    Worthwhile duplicates (each assumes the ones before it)
    1. Moving Hone from cell 30 to cell 10 saves 100 trips a year, leaving 100.
    2. Another Drill in cell 20 saves 100 trips a year, leaving 0.
       Hours: 10 on the copy and 110 in cell 10, of 2,000 each.

    """
  routings = "{drilled_parts}Rod,100,10,Drill,0.1\nRod,100,20,Wash,0.1\n"
  floor = "machine,cell\nDrill,10\nMill,10\nWash,20\nHone,30\n"
  expect run_tool("--max-size 3 --spare 1 --brief", routings, today: floor)
    == CommandResult { stdout }
}

test "the purchase stays if the other machine is fixed" {
  stdout = """
    3 machines and 2 parts in 2 cells
    Cell  Parts  Machines
      10      2  Drill, Mill
      20      0  Hone

    Transfers today: 100 trips a year
    Machines to move: none

    Remaining transfers: 100 trips a year
    Trips  From             To
      100  Drill (cell 10)  Hone (cell 20)

    Worthwhile duplicates (each assumes the ones before it)
    1. Another Drill in cell 20 saves 100 trips a year, leaving 0.
       Hours: 10 on the copy and 100 in cell 10, of 2,000 each.

    """
  floor = "machine,cell,Fixed asset,fixed\nDrill,10,A17,\nMill,10,A18,\nHone,20,A19,yes\n"
  expect run_tool("--max-size 3 --spare 1 --brief", drilled_parts, today: floor)
    == CommandResult { stdout }
}

test "a heading that's nearly `fixed` is refused, and quoted" {
  heading = each("Fixed?", "Is fixed", "fixed\u{a0}")
  routings = "{header}Pin,1000,10,Saw,0.1\nPin,1000,20,Lathe,0.1\nPin,1000,30,Furnace,0.1\n"
  floor = "machine,cell,{heading}\nSaw,10,\nLathe,10,\nFurnace,20,yes\n"
  expect run_tool("--brief", routings, today: floor)
    == refusal(1, "today.csv: line 1: the heading \"{heading}\" isn't exactly \"fixed\"")
}

// The same routings as `honed_parts`, with 0.1 hours for every operation.
fn quickly_honed_parts() -> Text {
  header + honed_parts().lines()[1..].map(row => "{row.cut_last(',').0},0.1\n").join("")
}

// The Hone has to leave a cell of four, to free a spare place.
fn with_hone_in(cell: Int) -> Text {
  "machine,cell\nSaw,10\nLathe,10\nGrinder,10\nMill,20\nDrill,20\nDeburr,20\nHone,{cell}\n"
}

test "a listed machine that a step moves back gets a line under the table" {
  stdout = """
    7 machines and 4 parts in 3 cells
    Cell  Parts  Machines
      10      2  Grinder, Lathe, Saw
      20      2  Deburr, Drill, Mill
      21      0  Hone

    Transfers today: 70 trips a year
    Machines to move: 1, adding 1,000 trips a year
    Machine  From  To
    Hone       10  21
    Step 1 puts Hone in cell 10, so don't move it to cell 21 if you take that step.

    Remaining transfers: 1,070 trips a year
    Trips  From               To
    1,000  Grinder (cell 10)  Hone (cell 21)
       70  Saw (cell 10)      Mill (cell 20)

    Worthwhile duplicates (each assumes the ones before it)
    1. Moving Hone from cell 21 to cell 10 saves 1,000 trips a year, leaving 70.
    2. Another Saw in cell 20 saves 70 trips a year, leaving 0.
       Hours: 7 on the copy and 130 in cell 10, of 2,000 each.

    """
  expect run_tool("--max-size 4 --spare 1 --brief", quickly_honed_parts(), today: with_hone_in(10))
    == CommandResult { stdout }
}

test "so does one that a step moves onward, in the full plan too" {
  stdout = """
    7 machines and 4 parts in 3 cells
    Cell  Parts  Machines
      10      2  Grinder, Lathe, Saw
      20      2  Deburr, Drill, Mill
      21      0  Hone

    Transfers today: 1,070 trips a year
    Machines to move: 1, saving 0 trips a year
    Machine  From  To
    Hone       20  21
    Step 1 puts Hone in cell 10, so don't move it to cell 21 if you take that step.

    Block chart (# is work in the part's own cell, and x is work in another)
          | G     |       |   |
          | r     | D     |   |
          | i L   | e D   |   |
          | n a   | b r M | H |
          | d t S | u i i | o |
          | e h a | r l l | n |
          | r e w | r l l | e |
    ------+-------+-------+---+
    Shaft | # # # | . . . | . |
    Pin   | # # # | . . . | x |
    ------+-------+-------+---+
    Rib   | . . . | # # # | . |
    Spar  | . . x | . # # | . |
    ------+-------+-------+---+

    Remaining transfers: 1,070 trips a year
    Trips  From               To
    1,000  Grinder (cell 10)  Hone (cell 21)
       70  Saw (cell 10)      Mill (cell 20)

    Worthwhile duplicates (each assumes the ones before it)
    1. Moving Hone from cell 21 to cell 10 saves 1,000 trips a year, leaving 70.
    2. Another Saw in cell 20 saves 70 trips a year, leaving 0.
       Hours: 7 on the copy and 130 in cell 10, of 2,000 each.
       Move Spar, operation 10.

    """
  expect run_tool("--max-size 4 --spare 1", quickly_honed_parts(), today: with_hone_in(20))
    == CommandResult { stdout }
}
