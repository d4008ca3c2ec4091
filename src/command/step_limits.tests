// How the sizes, the fixed machines and --moves limit the steps.
import server/scenarios
import ../samples { header }
import ./shops { one_pin }
import ./tool { run_tool, steps_in }

with scenarios

test "a spare place is left free, and a step may take it" {
  expect run_tool("--max-size 2", in_file: one_pin).stdout.contains("in 1 cell\n")
  printed = run_tool("--max-size 2 --spare 1", in_file: one_pin).stdout
  expect printed.contains("in 2 cells\n")
  expect printed.contains(
    "1. Moving Lathe from cell 1 to cell 2 saves 100 trips a year, leaving 0.\n"
  )
  expect run_tool("--max-size 2 --spare 2", in_file: one_pin).exit_code == 2
}

// Two pairs of machines, with no work in common.
const two_pairs = "{header}Pin,9,1,Hone,1\nPin,9,2,Lathe,1\nRib,5,1,Drill,1\nRib,5,2,Mill,1\n"

test "a machine is bought if moving it would leave its cell below --min-size" {
  routings = "{two_pairs}Pin,9,3,Saw,1\nPin,9,4,Lathe,1\n"
  floor = "machine,cell,fixed\nHone,1,\nPress,1,\nLathe,2,\nSaw,2,\nDrill,3,\nMill,3,\n"
  expect steps_in(run_tool("--max-size 3 --spare 1 --brief", routings, today: floor))
    == ["1. Moving Hone from cell 1 to cell 2 saves 9 trips a year, leaving 0."]
  expect steps_in(run_tool("--max-size 3 --spare 1 --min-size 2 --brief", routings, today: floor))
    == ["1. Another Hone in cell 2 saves 9 trips a year, leaving 0."]
}

test "a step moves no fixed machine, and no more than --moves allows" {
  apart = "machine,cell,fixed\nHone,1,\nLathe,2,\nDrill,3,\nMill,4,\n"
  hone_moves = "1. Moving Hone from cell 1 to cell 2 saves 9 trips a year, leaving 5."
  hone_is_bought = "1. Another Hone in cell 2 saves 9 trips a year, leaving 5."
  drill_moves = "2. Moving Drill from cell 3 to cell 4 saves 5 trips a year, leaving 0."
  drill_is_bought = "2. Another Drill in cell 4 saves 5 trips a year, leaving 0."
  options = "--max-size 2 --spare 1 --brief"
  expect steps_in(run_tool("{options} --moves 2", two_pairs, today: apart))
    == [hone_moves, drill_moves]
  expect steps_in(run_tool("{options} --moves 1", two_pairs, today: apart))
    == [hone_moves, drill_is_bought]
  expect steps_in(run_tool("{options} --moves 0", two_pairs, today: apart))
    == [hone_is_bought, drill_is_bought]

  hone_fixed = apart.replace("Hone,1,", "Hone,1,yes")
  expect steps_in(run_tool(options, two_pairs, today: hone_fixed))
    == ["1. Moving Lathe from cell 2 to cell 1 saves 9 trips a year, leaving 5.", drill_moves]
  both_fixed = hone_fixed.replace("Lathe,2,", "Lathe,2,yes")
  expect steps_in(run_tool(options, two_pairs, today: both_fixed)) == [hone_is_bought, drill_moves]
}

test "a machine that's moved back to today's cell no longer counts toward --moves" {
  floor = "machine,cell,fixed\nHone,1,\nLathe,1,yes\nDrill,3,\nMill,4,\n"
  expect steps_in(run_tool("--max-size 2 --spare 1 --moves 1 --brief", two_pairs, today: floor))
    == [
      "1. Moving Hone from cell 5 to cell 1 saves 9 trips a year, leaving 5.",
      "2. Moving Drill from cell 3 to cell 4 saves 5 trips a year, leaving 0.",
    ]
}
