// How the files are read, and how their mistakes are reported.
import server/scenarios { CommandResult }
import ../samples { header }
import ./shops { four_parts, one_cell, one_pin }
import ./tool { refusal, run_tool }

with scenarios

test "a spreadsheet's export is read, with its own separator, order and spelling" {
  stdout = """
    4 machines and 3 parts in 2 cells
    Cell  Parts  Machines
       1      2  Drill, Mill
       2      1  Lathe, Saw

    Block chart (# is work in the part's own cell, and x is work in another)
               | D   | L   |
               | r M | a   |
               | i i | t S |
               | l l | h a |
               | l l | e w |
    -----------+-----+-----+
    Rib        | # # | . . |
    Spar; left | # # | . x |
    -----------+-----+-----+
    Pin        | . . | # # |
    -----------+-----+-----+

    Remaining transfers: 70 trips a year
    Trips  From          To
       70  Saw (cell 2)  Mill (cell 1)

    Worthwhile duplicates (each assumes the ones before it)
    1. Another Saw in cell 1 saves 70 trips a year, leaving 0.
       Hours: 6 on the copy and 100 in cell 2, of 2,000 each.
       Move Spar; left, operation 9.

    """
  rows = """
    Machine;Note;Part;Hours;Operation;Quantity
    Drill;;"Spar; left";1;100;70
    Lathe;rough;Pin;0,5;20;1000
    ;;;;;
    Mill;;Rib;1;10;600
    Saw;;PIN;0,1;10;1000
    SAW;;"Spar; left";0,083333333;9;70
    drill;;rib;0,5;20;600
    mill;;"Spar; left";2;20;70

    """
  exported = "\u{feff}" + rows.replace("\n", "\r\n")
  expect run_tool("--max-size 3 --spare 1", in_file: exported) == CommandResult { stdout }
}

test "a mistake is reported with its file and line" {
  expect run_tool("", in_file: "{header}Pin,1,10,Saw,-1\n")
    == refusal(1, "routings.csv: line 2: the hours are negative")
  expect run_tool("", header) == refusal(1, "standard input: line 1: there are no operations")
  expect run_tool("", in_file: [0xe4]) == refusal(1, "routings.csv isn't UTF-8")
  expect run_tool("x") == refusal(2, "\"x\": no such file or folder")
  expect run_tool("--capacity=-1", in_file: one_pin).exit_code == 2
}

test "a part's rows have to agree on its quantity" {
  routings = "{header}Pin,100,10,Saw,1\nRib,50,10,Mill,1\nPin,120,20,Lathe,1\n"
  expect run_tool("", routings)
    == refusal(1, "standard input: line 4: Pin has the quantity 100 on an earlier line")
}

test "a mistake in today's floor names its line or its machine" {
  expect run_tool("", four_parts, today: "{one_cell}saw,1\n")
    == refusal(1, "today.csv: line 8: saw is listed twice")
  expect run_tool("", four_parts, today: "machine,cell\nSaw,1\n")
    == refusal(1, "standard input: line 3: Lathe isn't in the list of today's cells")
  machines = "machine,capacity\nSaw,1\nPress,1\n"
  expect run_tool("", four_parts, today: "machine,cell\nSaw,1\n", machines: machines)
    == refusal(1, "today.csv: Press is in the list of machines, but has no cell")
  expect run_tool("--today x", in_file: one_pin) == refusal(2, "\"x\": no such file or folder")
}

test "a heading that's nearly `fixed` is refused, and quoted" {
  heading = each("Fixed?", "Is fixed", "fixed\u{a0}")
  routings = "{header}Pin,1000,10,Saw,0.1\nPin,1000,20,Lathe,0.1\nPin,1000,30,Furnace,0.1\n"
  floor = "machine,cell,{heading}\nSaw,10,\nLathe,10,\nFurnace,20,yes\n"
  expect run_tool("--brief", routings, today: floor)
    == refusal(1, "today.csv: line 1: the heading \"{heading}\" isn't exactly \"fixed\"")
}
