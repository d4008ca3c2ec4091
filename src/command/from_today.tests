// The cells and the listed moves of a plan from today's floor.
import server/scenarios { CommandResult }
import ../samples { header }
import ./shops { four_parts, honed_parts }
import ./tool { run_tool }

with scenarios

test "a plan from today's floor lists the moves, and uses today's numbers throughout" {
  stdout = """
    6 machines and 4 parts in 2 cells
    Cell  Parts  Machines
       9      2  Grinder, Lathe, Saw
      10      2  Deburr, Drill, Mill

    Transfers today: 2,490 trips a year
    Machines to move: 2, saving 2,270 trips a year
    Machine  From  To
    Drill       9  10
    Grinder    10   9

    Block chart (# is work in the part's own cell, and x is work in another)
         | G     |       |
         | r     | D     |
         | i L   | e D   |
         | n a   | b r M |
         | d t S | u i i |
         | e h a | r l l |
         | r e w | r l l |
    -----+-------+-------+
    Pin  | # # # | . . . |
    Axle | . # # | x . . |
    -----+-------+-------+
    Rib  | . . . | # # # |
    Spar | . . x | . # # |
    -----+-------+-------+

    Remaining transfers: 220 trips a year
    Trips  From            To
      150  Lathe (cell 9)  Deburr (cell 10)
       70  Saw (cell 9)    Mill (cell 10)

    Worthwhile duplicates (each assumes the ones before it)
    1. Another Deburr in cell 9 saves 150 trips a year, leaving 70.
       Hours: 30 on the copy and 150 in cell 10, of 2,000 each.
       Move Axle, operation 30.
    2. Another Saw in cell 10 saves 70 trips a year, leaving 0.
       Hours: 35 on the copy and 130 in cell 9, of 2,000 each.
       Move Spar, operation 10.

    """
  floor = "machine,cell\nSaw,9\nLathe,9\nDrill,9\nMill,10\nDeburr,10\nGrinder,10\n"
  expect run_tool("--max-size 4 --spare 1", four_parts, today: floor) == CommandResult { stdout }
}

test "a cell that's too large is split, even if that adds trips" {
  stdout = """
    7 machines and 4 parts in 3 cells
    Cell  Parts  Machines
     410      2  Deburr, Drill, Mill
     420      0  Press
     421      2  Grinder, Lathe, Saw

    Transfers today: 0 trips a year
    Machines to move: 3, adding 220 trips a year
    Machine  From   To
    Grinder   410  421
    Lathe     410  421
    Saw       410  421

    Remaining transfers: 220 trips a year
    Trips  From              To
      150  Lathe (cell 421)  Deburr (cell 410)
       70  Saw (cell 421)    Mill (cell 410)

    Worthwhile duplicates (each assumes the ones before it)
    1. Another Deburr in cell 421 saves 150 trips a year, leaving 70.
       Hours: 30 on the copy and 150 in cell 410, of 2,000 each.
    2. Another Saw in cell 410 saves 70 trips a year, leaving 0.
       Hours: 35 on the copy and 130 in cell 421, of 2,000 each.

    """
  floor = "machine,cell,fixed\nSaw,410,\nLathe,410,\nDrill,410,\nMill,410,yes\nDeburr,410,\nGrinder,410,\nPress,420,\n"
  expect run_tool("--max-size 4 --spare 1 --brief", four_parts, today: floor)
    == CommandResult { stdout }
}

test "a cell that's too small is closed" {
  stdout = """
    6 machines and 4 parts in 2 cells
    Cell  Parts  Machines
       1      2  Grinder, Lathe, Saw
       3      2  Deburr, Drill, Mill

    Transfers today: 1,220 trips a year
    Machines to move: 1, saving 1,000 trips a year
    Machine  From  To
    Grinder     2   1

    Remaining transfers: 220 trips a year
    Trips  From            To
      150  Lathe (cell 1)  Deburr (cell 3)
       70  Saw (cell 1)    Mill (cell 3)

    Worthwhile duplicates (each assumes the ones before it)
    1. Another Deburr in cell 1 saves 150 trips a year, leaving 70.
       Hours: 30 on the copy and 150 in cell 3, of 2,000 each.
    2. Another Saw in cell 3 saves 70 trips a year, leaving 0.
       Hours: 35 on the copy and 130 in cell 1, of 2,000 each.

    """
  floor = "machine,cell\nSaw,1\nLathe,1\nGrinder,2\nMill,3\nDrill,3\nDeburr,3\n"
  expect run_tool("--min-size 2 --max-size 4 --moves 1 --brief", four_parts, today: floor)
    == CommandResult { stdout }
}

test "if a machine is fixed, its family comes to it" {
  stdout = """
    6 machines and 4 parts in 2 cells
    Cell  Parts  Machines
       9      2  Deburr, Drill, Mill
      10      2  Grinder, Lathe, Saw

    Transfers today: 2,490 trips a year
    Machines to move: 4, saving 2,270 trips a year
    Machine  From  To
    Deburr     10   9
    Lathe       9  10
    Mill       10   9
    Saw         9  10

    Remaining transfers: 220 trips a year
    Trips  From             To
      150  Lathe (cell 10)  Deburr (cell 9)
       70  Saw (cell 10)    Mill (cell 9)

    Worthwhile duplicates (each assumes the ones before it)
    1. Another Deburr in cell 10 saves 150 trips a year, leaving 70.
       Hours: 30 on the copy and 150 in cell 9, of 2,000 each.
    2. Another Saw in cell 9 saves 70 trips a year, leaving 0.
       Hours: 35 on the copy and 130 in cell 10, of 2,000 each.

    """
  floor = "Machine,Cell,Fixed\nSaw,9,no\nLathe,9,\nDrill,9,\nMill,10,\nDeburr,10,\nGrinder,10,Yes\n"
  expect run_tool("--max-size 4 --spare 1 --brief", four_parts, today: floor)
    == CommandResult { stdout }
}

test "with no moves allowed, today's cells stay, and a fixed machine can be duplicated" {
  stdout = """
    6 machines and 4 parts in 2 cells
    Cell  Parts  Machines
       9      3  Drill, Lathe, Saw
      10      1  Deburr, Grinder, Mill

    Transfers today: 2,490 trips a year
    Machines to move: none

    Remaining transfers: 2,490 trips a year
    Trips  From            To
    1,000  Lathe (cell 9)  Grinder (cell 10)
      670  Mill (cell 10)  Drill (cell 9)
      600  Drill (cell 9)  Deburr (cell 10)
      150  Lathe (cell 9)  Deburr (cell 10)
       70  Saw (cell 9)    Mill (cell 10)

    Worthwhile duplicates (each assumes the ones before it)
    1. Another Drill in cell 10 saves 1,270 trips a year, leaving 1,220.
       Hours: 370 on the copy and 0 in cell 9, of 2,000 each.
    2. Another Grinder in cell 9 saves 1,000 trips a year, leaving 220.
       Hours: 200 on the copy and 0 in cell 10, of 2,000 each.

    Ruled out
    Machine  For cell  Saves up to  But
    Deburr          9          150  the cell is full
    Saw            10           70  the cell is full

    """
  floor =
    "machine,cell,fixed\nSaw,9,\nLathe,9,\nDrill,9,yes\nMill,10,\nDeburr,10,\nGrinder,10,yes\n"
  expect run_tool("--max-size 4 --moves 0 --brief", four_parts, today: floor)
    == CommandResult { stdout }
}

test "the one move that's allowed is the best one" {
  stdout = """
    6 machines and 4 parts in 2 cells
    Cell  Parts  Machines
       9      2  Lathe, Saw
      10      2  Deburr, Drill, Grinder, Mill

    Transfers today: 2,490 trips a year
    Machines to move: 1, saving 1,270 trips a year
    Machine  From  To
    Drill       9  10

    Remaining transfers: 1,220 trips a year
    Trips  From            To
    1,000  Lathe (cell 9)  Grinder (cell 10)
      150  Lathe (cell 9)  Deburr (cell 10)
       70  Saw (cell 9)    Mill (cell 10)

    Worthwhile duplicates (each assumes the ones before it)
    1. Another Grinder in cell 9 saves 1,000 trips a year, leaving 220.
       Hours: 200 on the copy and 0 in cell 10, of 2,000 each.
    2. Another Deburr in cell 9 saves 150 trips a year, leaving 70.
       Hours: 30 on the copy and 150 in cell 10, of 2,000 each.

    Ruled out
    Machine  For cell  Saves up to  But
    Saw            10           70  the cell is full

    """
  floor = "machine,cell\nSaw,9\nLathe,9\nDrill,9\nMill,10\nDeburr,10\nGrinder,10\n"
  expect run_tool("--max-size 4 --moves 1 --brief", four_parts, today: floor)
    == CommandResult { stdout }
}

// The same routings as `honed_parts`, with 0.1 hours for every operation.
fn quickly_honed_parts() -> Text {
  header + honed_parts().lines()[1..].map(row => "{row.cut_last(',').0},0.1\n").join("")
}

// The Hone has to leave a cell of four, to free a spare place.
fn with_hone_in(cell: Int) -> Text {
  "machine,cell\nSaw,10\nLathe,10\nGrinder,10\nMill,20\nDrill,20\nDeburr,20\nHone,{cell}\n"
}

test "a listed machine that a step moves back gets a line under the table" {
  stdout = """
    7 machines and 4 parts in 3 cells
    Cell  Parts  Machines
      10      2  Grinder, Lathe, Saw
      20      2  Deburr, Drill, Mill
      21      0  Hone

    Transfers today: 70 trips a year
    Machines to move: 1, adding 1,000 trips a year
    Machine  From  To
    Hone       10  21
    Step 1 puts Hone in cell 10, so don't move it to cell 21 if you take that step.

    Remaining transfers: 1,070 trips a year
    Trips  From               To
    1,000  Grinder (cell 10)  Hone (cell 21)
       70  Saw (cell 10)      Mill (cell 20)

    Worthwhile duplicates (each assumes the ones before it)
    1. Moving Hone from cell 21 to cell 10 saves 1,000 trips a year, leaving 70.
    2. Another Saw in cell 20 saves 70 trips a year, leaving 0.
       Hours: 7 on the copy and 130 in cell 10, of 2,000 each.

    """
  expect run_tool("--max-size 4 --spare 1 --brief", quickly_honed_parts(), today: with_hone_in(10))
    == CommandResult { stdout }
}

test "so does one that a step moves onward, in the full plan too" {
  stdout = """
    7 machines and 4 parts in 3 cells
    Cell  Parts  Machines
      10      2  Grinder, Lathe, Saw
      20      2  Deburr, Drill, Mill
      21      0  Hone

    Transfers today: 1,070 trips a year
    Machines to move: 1, saving 0 trips a year
    Machine  From  To
    Hone       20  21
    Step 1 puts Hone in cell 10, so don't move it to cell 21 if you take that step.

    Block chart (# is work in the part's own cell, and x is work in another)
          | G     |       |   |
          | r     | D     |   |
          | i L   | e D   |   |
          | n a   | b r M | H |
          | d t S | u i i | o |
          | e h a | r l l | n |
          | r e w | r l l | e |
    ------+-------+-------+---+
    Shaft | # # # | . . . | . |
    Pin   | # # # | . . . | x |
    ------+-------+-------+---+
    Rib   | . . . | # # # | . |
    Spar  | . . x | . # # | . |
    ------+-------+-------+---+

    Remaining transfers: 1,070 trips a year
    Trips  From               To
    1,000  Grinder (cell 10)  Hone (cell 21)
       70  Saw (cell 10)      Mill (cell 20)

    Worthwhile duplicates (each assumes the ones before it)
    1. Moving Hone from cell 21 to cell 10 saves 1,000 trips a year, leaving 70.
    2. Another Saw in cell 20 saves 70 trips a year, leaving 0.
       Hours: 7 on the copy and 130 in cell 10, of 2,000 each.
       Move Spar, operation 10.

    """
  expect run_tool("--max-size 4 --spare 1", quickly_honed_parts(), today: with_hone_in(20))
    == CommandResult { stdout }
}
