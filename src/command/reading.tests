// How the files are read, and how their mistakes are reported.
import server/scenarios
import ../samples { header }
import ./shops { four_parts, one_cell, one_pin }
import ./tool { refusal, run_tool }

with scenarios

test "a mistake is reported with its file and line" {
  expect run_tool("", in_file: "{header}Pin,1,10,Saw,-1\n")
    == refusal(1, "routings.csv: line 2: the hours are negative")
  expect run_tool("", header) == refusal(1, "standard input: line 1: there are no operations")
  expect run_tool("", in_file: [0xe4]) == refusal(1, "routings.csv isn't UTF-8")
  expect run_tool("x") == refusal(2, "\"x\": no such file or folder")
  expect run_tool("--capacity=-1", in_file: one_pin).exit_code == 2
}

test "a mistake in today's floor names its line or its machine" {
  expect run_tool("", four_parts, today: "{one_cell}saw,1\n")
    == refusal(1, "today.csv: line 8: saw is listed twice")
  expect run_tool("", four_parts, today: "machine,cell\nSaw,1\n")
    == refusal(1, "standard input: line 3: Lathe isn't in the list of today's cells")
  machines = "machine,capacity\nSaw,1\nPress,1\n"
  expect run_tool("", four_parts, today: "machine,cell\nSaw,1\n", machines: machines)
    == refusal(1, "today.csv: Press is in the list of machines, but has no cell")
  expect run_tool("--today x", in_file: one_pin) == refusal(2, "\"x\": no such file or folder")
}

test "a heading that's nearly `fixed` is refused, and quoted" {
  heading = each("Fixed?", "Is fixed", "fixed\u{a0}")
  routings = "{header}Pin,1000,10,Saw,0.1\nPin,1000,20,Lathe,0.1\nPin,1000,30,Furnace,0.1\n"
  floor = "machine,cell,{heading}\nSaw,10,\nLathe,10,\nFurnace,20,yes\n"
  expect run_tool("--brief", routings, today: floor)
    == refusal(1, "today.csv: line 1: the heading \"{heading}\" isn't exactly \"fixed\"")
}
