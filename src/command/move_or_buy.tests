// When a move takes the place of a purchase, and what the later steps see.
import server/scenarios { CommandResult }
import ../samples { header }
import ./shops { honed_parts }
import ./tool { run_tool }

with scenarios

test "a machine is moved in place of a purchase, and the step is one line" {
  stdout = """
    7 machines and 4 parts in 3 cells
    Cell  Parts  Machines
       1      2  Deburr, Drill, Mill
       2      2  Grinder, Lathe, Saw
       3      0  Hone

    Block chart (# is work in the part's own cell, and x is work in another)
          |       | G     |   |
          | D     | r     |   |
          | e D   | i L   |   |
          | b r M | n a   | H |
          | u i i | d t S | o |
          | r l l | e h a | n |
          | r l l | r e w | e |
    ------+-------+-------+---+
    Rib   | # # # | . . . | . |
    Spar  | . # # | . . x | . |
    ------+-------+-------+---+
    Shaft | . . . | # # # | . |
    Pin   | . . . | # # # | x |
    ------+-------+-------+---+

    Remaining transfers: 1,070 trips a year
    Trips  From              To
    1,000  Grinder (cell 2)  Hone (cell 3)
       70  Saw (cell 2)      Mill (cell 1)

    Worthwhile duplicates (each assumes the ones before it)
    1. Moving Hone from cell 3 to cell 2 saves 1,000 trips a year, leaving 70.
    2. Another Saw in cell 1 saves 70 trips a year, leaving 0.
       Hours: 7 on the copy and 130 in cell 2, of 2,000 each.
       Move Spar, operation 10.

    """
  expect run_tool("--max-size 4 --spare 1", honed_parts()) == CommandResult { stdout }
}

test "a machine is still bought if a move would save one trip less" {
  stdout = """
    8 machines and 5 parts in 3 cells
    Cell  Parts  Machines
       1      2  Deburr, Drill, Mill
       2      2  Grinder, Lathe, Saw
       3      1  Hone, Wash

    Remaining transfers: 1,070 trips a year
    Trips  From              To
    1,000  Grinder (cell 2)  Hone (cell 3)
       70  Saw (cell 2)      Mill (cell 1)

    Worthwhile duplicates (each assumes the ones before it)
    1. Another Hone in cell 2 saves 1,000 trips a year, leaving 70.
       Hours: 300 on the copy and 1 in cell 3, of 2,000 each.
    2. Another Saw in cell 1 saves 70 trips a year, leaving 0.
       Hours: 7 on the copy and 130 in cell 2, of 2,000 each.

    """
  routings = honed_parts() + "Plug,1,10,Hone,0.3\nPlug,1,20,Wash,0.1\n"
  expect run_tool("--max-size 4 --spare 1 --brief", routings) == CommandResult { stdout }
}

const drilled_parts = header + """
  Pin,1000,10,Drill,0.1
  Pin,1000,20,Mill,0.1
  Plug,100,10,Drill,0.1
  Plug,100,20,Hone,0.1

  """

test "moving another machine takes the place of a purchase that saves no more" {
  stdout = """
    3 machines and 2 parts in 2 cells
    Cell  Parts  Machines
       1      2  Drill, Mill
       2      0  Hone

    Remaining transfers: 100 trips a year
    Trips  From            To
      100  Drill (cell 1)  Hone (cell 2)

    Worthwhile duplicates (each assumes the ones before it)
    1. Moving Hone from cell 2 to cell 1 saves 100 trips a year, leaving 0.

    """
  expect run_tool("--max-size 3 --spare 1 --brief", drilled_parts) == CommandResult { stdout }
}

test "of two moves that save as much, the first by name takes the last place" {
  stdout = """
    4 machines and 3 parts in 3 cells
    Cell  Parts  Machines
      10      3  Drill, Mill
      20      0  Wash
      30      0  Hone

    Transfers today: 200 trips a year
    Machines to move: none

    Remaining transfers: 200 trips a year
    Trips  From             To
      100  Drill (cell 10)  Hone (cell 30)
      100  Drill (cell 10)  Wash (cell 20)

    Worthwhile duplicates (each assumes the ones before it)
    1. Moving Hone from cell 30 to cell 10 saves 100 trips a year, leaving 100.
    2. Another Drill in cell 20 saves 100 trips a year, leaving 0.
       Hours: 10 on the copy and 110 in cell 10, of 2,000 each.

    """
  routings = "{drilled_parts}Rod,100,10,Drill,0.1\nRod,100,20,Wash,0.1\n"
  floor = "machine,cell\nDrill,10\nMill,10\nWash,20\nHone,30\n"
  expect run_tool("--max-size 3 --spare 1 --brief", routings, today: floor)
    == CommandResult { stdout }
}

test "the purchase stays if the other machine is fixed" {
  stdout = """
    3 machines and 2 parts in 2 cells
    Cell  Parts  Machines
      10      2  Drill, Mill
      20      0  Hone

    Transfers today: 100 trips a year
    Machines to move: none

    Remaining transfers: 100 trips a year
    Trips  From             To
      100  Drill (cell 10)  Hone (cell 20)

    Worthwhile duplicates (each assumes the ones before it)
    1. Another Drill in cell 20 saves 100 trips a year, leaving 0.
       Hours: 10 on the copy and 100 in cell 10, of 2,000 each.

    """
  floor = "machine,cell,Fixed asset,fixed\nDrill,10,A17,\nMill,10,A18,\nHone,20,A19,yes\n"
  expect run_tool("--max-size 3 --spare 1 --brief", drilled_parts, today: floor)
    == CommandResult { stdout }
}

test "a moved machine can be duplicated, and fills its new cell" {
  stdout = """
    7 machines and 5 parts in 3 cells
    Cell  Parts  Machines
       1      3  Deburr, Drill, Mill
       2      2  Grinder, Lathe, Saw
       3      0  Hone

    Remaining transfers: 1,160 trips a year
    Trips  From              To
    1,000  Grinder (cell 2)  Hone (cell 3)
       90  Deburr (cell 1)   Hone (cell 3)
       70  Saw (cell 2)      Mill (cell 1)

    Worthwhile duplicates (each assumes the ones before it)
    1. Moving Hone from cell 3 to cell 2 saves 1,000 trips a year, leaving 160.
    2. Another Hone in cell 1 saves 90 trips a year, leaving 70.
       Hours: 27 on the copy and 300 in cell 2, of 2,000 each.

    Ruled out
    Machine  For cell  Saves up to  But
    Saw             1           70  the cell is full

    """
  routings = honed_parts() + "Clip,90,10,Deburr,0.25\nClip,90,20,Hone,0.3\n"
  expect run_tool("--max-size 4 --spare 1 --brief", routings) == CommandResult { stdout }
}

// With no Deburr, the Hone fits in the Mill's cell. Bosses go from there to the Lathe.
fn bossed_parts() -> Text {
  honed_parts(has_deburr: false) + "Boss,50,10,Mill,1\nBoss,50,20,Drill,0.5\nBoss,50,30,Lathe,0.5\n"
}

test "a move frees a place for a later step" {
  stdout = """
    6 machines and 5 parts in 2 cells
    Cell  Parts  Machines
      10      2  Grinder, Lathe, Saw
      20      3  Drill, Hone, Mill

    Transfers today: 2,090 trips a year
    Machines to move: 2, saving 970 trips a year
    Machine  From  To
    Drill      10  20
    Grinder    20  10

    Remaining transfers: 1,120 trips a year
    Trips  From               To
    1,000  Grinder (cell 10)  Hone (cell 20)
       70  Saw (cell 10)      Mill (cell 20)
       50  Drill (cell 20)    Lathe (cell 10)

    Worthwhile duplicates (each assumes the ones before it)
    1. Moving Hone from cell 20 to cell 10 saves 1,000 trips a year, leaving 120.
    2. Another Saw in cell 20 saves 70 trips a year, leaving 50.
       Hours: 7 on the copy and 130 in cell 10, of 2,000 each.
    3. Another Lathe in cell 20 saves 50 trips a year, leaving 0.
       Hours: 25 on the copy and 650 in cell 10, of 2,000 each.

    """
  floor = "machine,cell\nSaw,10\nLathe,10\nDrill,10\nMill,20\nGrinder,20\nHone,20\n"
  expect run_tool("--max-size 4 --spare 1 --brief", bossed_parts(), today: floor)
    == CommandResult { stdout }
}

test "a move counts toward --duplicates" {
  stdout = """
    6 machines and 5 parts in 2 cells
    Cell  Parts  Machines
      10      2  Grinder, Lathe, Saw
      20      3  Drill, Hone, Mill

    Transfers today: 1,120 trips a year
    Machines to move: none

    Remaining transfers: 1,120 trips a year
    Trips  From               To
    1,000  Grinder (cell 10)  Hone (cell 20)
       70  Saw (cell 10)      Mill (cell 20)
       50  Drill (cell 20)    Lathe (cell 10)

    Worthwhile duplicates (each assumes the ones before it)
    1. Moving Hone from cell 20 to cell 10 saves 1,000 trips a year, leaving 120.

    """
  floor = "machine,cell\nSaw,10\nLathe,10\nGrinder,10\nMill,20\nDrill,20\nHone,20\n"
  expect run_tool("--max-size 4 --spare 1 --duplicates 1 --brief", bossed_parts(), today: floor)
    == CommandResult { stdout }
}
