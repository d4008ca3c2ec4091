// The plan's sections, and what happens if it can't be printed.
import server/scenarios { CommandResult, start_command }
import ../main { with_tool }
import ../samples { header }
import ./shops { one_pin }
import ./tool { run_tool, saved }

with scenarios

test "a whole plan is printed" {
  stdout = """
    2 machines and 1 part in 2 cells
    Cell  Parts  Machines
       1      0  Lathe
       2      1  Saw

    Block chart (# is work in the part's own cell, and x is work in another)
        | L |   |
        | a |   |
        | t | S |
        | h | a |
        | e | w |
    ----+---+---+
    Pin | x | # |
    ----+---+---+

    Remaining transfers: 100 trips a year
    Trips  From          To
      100  Saw (cell 2)  Lathe (cell 1)

    Overloaded today
    Machine  Hours  Capacity
    Lathe      200     150.5

    Worthwhile duplicates: none found

    Ruled out
    Machine  For cell  Saves up to  But
    Lathe           2          100  two copies can't do all of its work
    Saw             1          100  the cell is full

    """
  expect run_tool("--max-size 1 --capacity 150.5", in_file: one_pin) == CommandResult { stdout }
}

test "a brief plan has the ten busiest transfers, and at most three copies are ruled out" {
  stdout = """
    4 machines and 12 parts in 4 cells
    Cell  Parts  Machines
       1      3  Drill
       2      3  Lathe
       3      3  Mill
       4      3  Saw

    Remaining transfers: 6,500 trips a year
    Trips  From            To
    1,440  Saw (cell 4)    Mill (cell 3)
    1,210  Saw (cell 4)    Lathe (cell 2)
    1,000  Saw (cell 4)    Drill (cell 1)
      810  Mill (cell 3)   Saw (cell 4)
      640  Mill (cell 3)   Lathe (cell 2)
      490  Mill (cell 3)   Drill (cell 1)
      360  Lathe (cell 2)  Saw (cell 4)
      250  Lathe (cell 2)  Mill (cell 3)
      160  Lathe (cell 2)  Drill (cell 1)
       90  Drill (cell 1)  Saw (cell 4)
       50  all others

    Worthwhile duplicates: none found

    Ruled out
    Machine  For cell  Saves up to  But
    Mill            4        2,250  the cell is full
    Saw             3        2,250  the cell is full
    Lathe           4        1,570  the cell is full

    """

  // A part goes from each machine to each other one.
  machines = ["Drill", "Lathe", "Mill", "Saw"]
  var routings = Text(header), count = 0
  for from in machines {
    for to in machines {
      if to == from { continue }
      count += 1
      part = "Pin{count},{10 * count * count}"
      routings.add("{part},10,{from},0.1\n{part},20,{to},0.1\n")
    }
  }

  expect run_tool("--max-size 1 --brief", routings) == CommandResult { stdout }
}

test "a reader that goes away ends the tool with 141" {
  with_tool(() => {
    process = start_command(saved("routings.csv", one_pin))
    process.close_output()
    expect process.wait_for_exit(1m) == 141
  })
}
