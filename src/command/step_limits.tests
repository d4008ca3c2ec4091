// How the sizes, the fixed machines and --moves limit the steps.
import server/scenarios { CommandResult }
import ../samples { header }
import ./shops { one_pin }
import ./tool { run_tool, steps_in }

with scenarios

test "a spare place is left free, and a step may take it" {
  expect run_tool("--max-size 2", in_file: one_pin).stdout.contains("in 1 cell\n")
  printed = run_tool("--max-size 2 --spare 1", in_file: one_pin).stdout
  expect printed.contains("in 2 cells\n")
  expect printed.contains(
    "1. Moving Lathe from cell 1 to cell 2 saves 100 trips a year, leaving 0.\n"
  )
  expect run_tool("--max-size 2 --spare 2", in_file: one_pin).exit_code == 2
}

// Two pairs of machines, with no work in common.
const two_pairs = "{header}Pin,9,1,Hone,1\nPin,9,2,Lathe,1\nRib,5,1,Drill,1\nRib,5,2,Mill,1\n"

test "a machine is bought if moving it would leave its cell below --min-size" {
  routings = "{two_pairs}Pin,9,3,Saw,1\nPin,9,4,Lathe,1\n"
  floor = "machine,cell,fixed\nHone,1,\nPress,1,\nLathe,2,\nSaw,2,\nDrill,3,\nMill,3,\n"
  expect steps_in(run_tool("--max-size 3 --spare 1 --brief", routings, today: floor))
    == ["1. Moving Hone from cell 1 to cell 2 saves 9 trips a year, leaving 0."]
  expect steps_in(run_tool("--max-size 3 --spare 1 --min-size 2 --brief", routings, today: floor))
    == ["1. Another Hone in cell 2 saves 9 trips a year, leaving 0."]
}

test "that purchase may leave the original with no work" {
  stdout = """
    4 machines and 1 part in 2 cells
    Cell  Parts  Machines
      10      0  Hone, Press
      20      1  Lathe, Saw

    Transfers today: 900 trips a year
    Machines to move: none

    Remaining transfers: 900 trips a year
    Trips  From            To
      900  Hone (cell 10)  Lathe (cell 20)

    Worthwhile duplicates (each assumes the ones before it)
    1. Another Hone in cell 20 saves 900 trips a year, leaving 0.
       Hours: 90 on the copy and 0 in cell 10, of 2,000 each.

    """
  routings = header + """
    Pin,900,10,Hone,0.1
    Pin,900,20,Lathe,0.1
    Pin,900,30,Saw,0.1
    Pin,900,40,Lathe,0.1

    """
  floor = "machine,cell\nHone,10\nPress,10\nLathe,20\nSaw,20\n"
  expect run_tool("--min-size 2 --max-size 3 --spare 1 --brief", routings, today: floor)
    == CommandResult { stdout }
}

test "a step moves no fixed machine, and no more than --moves allows" {
  apart = "machine,cell,fixed\nHone,1,\nLathe,2,\nDrill,3,\nMill,4,\n"
  hone_moves = "1. Moving Hone from cell 1 to cell 2 saves 9 trips a year, leaving 5."
  hone_is_bought = "1. Another Hone in cell 2 saves 9 trips a year, leaving 5."
  drill_moves = "2. Moving Drill from cell 3 to cell 4 saves 5 trips a year, leaving 0."
  drill_is_bought = "2. Another Drill in cell 4 saves 5 trips a year, leaving 0."
  options = "--max-size 2 --spare 1 --brief"
  expect steps_in(run_tool("{options} --moves 2", two_pairs, today: apart))
    == [hone_moves, drill_moves]
  expect steps_in(run_tool("{options} --moves 1", two_pairs, today: apart))
    == [hone_moves, drill_is_bought]
  expect steps_in(run_tool("{options} --moves 0", two_pairs, today: apart))
    == [hone_is_bought, drill_is_bought]

  hone_fixed = apart.replace("Hone,1,", "Hone,1,yes")
  expect steps_in(run_tool(options, two_pairs, today: hone_fixed))
    == ["1. Moving Lathe from cell 2 to cell 1 saves 9 trips a year, leaving 5.", drill_moves]
  both_fixed = hone_fixed.replace("Lathe,2,", "Lathe,2,yes")
  expect steps_in(run_tool(options, two_pairs, today: both_fixed)) == [hone_is_bought, drill_moves]
}

test "a step may use a move that the plan's own list leaves over" {
  stdout = """
    4 machines and 2 parts in 4 cells
    Cell  Parts  Machines
      10      1  Hone
      20      0  Lathe
      30      1  Drill
      40      0  Mill

    Transfers today: 1,400 trips a year
    Machines to move: none

    Remaining transfers: 1,400 trips a year
    Trips  From             To
      900  Hone (cell 10)   Lathe (cell 20)
      500  Drill (cell 30)  Mill (cell 40)

    Worthwhile duplicates (each assumes the ones before it)
    1. Moving Hone from cell 10 to cell 20 saves 900 trips a year, leaving 500.
    2. Another Drill in cell 40 saves 500 trips a year, leaving 0.
       Hours: 50 on the copy and 0 in cell 30, of 2,000 each.

    """
  routings = header + """
    Pin,900,10,Hone,0.1
    Pin,900,20,Lathe,0.1
    Rib,500,10,Drill,0.1
    Rib,500,20,Mill,0.1

    """
  floor = "machine,cell\nHone,10\nLathe,20\nDrill,30\nMill,40\n"
  expect run_tool("--moves 1 --max-size 2 --spare 1 --brief", routings, today: floor)
    == CommandResult { stdout }
}

test "a machine that's moved back to today's cell no longer counts toward --moves" {
  floor = "machine,cell,fixed\nHone,1,\nLathe,1,yes\nDrill,3,\nMill,4,\n"
  expect steps_in(run_tool("--max-size 2 --spare 1 --moves 1 --brief", two_pairs, today: floor))
    == [
      "1. Moving Hone from cell 5 to cell 1 saves 9 trips a year, leaving 5.",
      "2. Moving Drill from cell 3 to cell 4 saves 5 trips a year, leaving 0.",
    ]
}
