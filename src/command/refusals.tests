// Options that make no sense, and limits that can't be met.
import server/scenarios
import ../samples { header }
import ./shops { four_parts, one_cell, one_pin }
import ./tool { refusal, run_tool }

with scenarios

test "size limits that can't be met are refused" {
  expect run_tool("--min-size 3", in_file: one_pin)
    == refusal(1, "2 machines can't be divided into cells of 3 to 6")
  expect run_tool("--min-size 7", in_file: one_pin).exit_code == 2
  expect run_tool("--min-size 0", in_file: one_pin).exit_code == 2

  huge = Int.max_value()
  expect run_tool("--min-size {huge} --max-size {huge}", in_file: one_pin).exit_code == 1
  expect run_tool("--max-size {huge}", in_file: one_pin).exit_code == 0
}

test "--moves needs --today, and any count from 0 up" {
  expect run_tool("--moves 1", in_file: one_pin).exit_code == 2
  expect run_tool("--moves 1", "{header}Pin,100,10,Saw,1\n")
    == refusal(2, "--moves needs --today (see --help)")
  expect run_tool("--moves=-1", four_parts, today: one_cell).exit_code == 2
  expect run_tool(
    "--moves {Int.max_value()} --max-size {Int.max_value()}",
    four_parts,
    today: one_cell,
  ).exit_code == 0
}

test "a refusal blames the sizes, or else the fixed machines, or else the moves" {
  pinned =
    "machine,cell,fixed\nSaw,1,yes\nLathe,1,\nGrinder,2,yes\nMill,3,yes\nDrill,3,\nDeburr,3,\n"
  expect run_tool("--min-size 4 --max-size 5 --moves 0", four_parts, today: pinned)
    == refusal(1, "6 machines can't be divided into cells of 4 to 5")
  expect run_tool(
    "--min-size 3 --max-size 4 {each("--brief", "--moves 0")}",
    four_parts,
    today: pinned,
  ) == refusal(1, "the fixed machines leave no way to make cells of 3 to 4")
  expect run_tool("--max-size 4 --spare 1 --moves 2 --brief", four_parts, today: one_cell)
    == refusal(1, "making cells of 1 to 3 takes at least 3 moves")
  expect run_tool("--max-size 5 --moves 0", four_parts, today: one_cell)
    == refusal(1, "making cells of 1 to 5 takes at least 1 move")
  expect run_tool("--max-size 4 --spare 1 --moves 3", four_parts, today: one_cell).exit_code == 0
}
