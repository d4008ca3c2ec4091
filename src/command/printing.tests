// The plan's sections, and what happens if it can't be printed.
import server/scenarios { CommandResult, start_command }
import ../main { with_tool }
import ./shops { one_pin }
import ./tool { run_tool, saved }

with scenarios

test "a whole plan is printed" {
  stdout = """
    2 machines and 1 part in 2 cells
    Cell  Parts  Machines
       1      0  Lathe
       2      1  Saw

    Block chart (# is work in the part's own cell, and x is work in another)
        | L |   |
        | a |   |
        | t | S |
        | h | a |
        | e | w |
    ----+---+---+
    Pin | x | # |
    ----+---+---+

    Remaining transfers: 100 trips a year
    Trips  From          To
      100  Saw (cell 2)  Lathe (cell 1)

    Overloaded today
    Machine  Hours  Capacity
    Lathe      200     150.5

    Worthwhile duplicates: none found

    Ruled out
    Machine  For cell  Saves up to  But
    Lathe           2          100  two copies can't do all of its work
    Saw             1          100  the cell is full

    """
  expect run_tool("--max-size 1 --capacity 150.5", in_file: one_pin) == CommandResult { stdout }
}

test "a reader that goes away ends the tool with 141" {
  with_tool(() => {
    process = start_command(saved("routings.csv", one_pin))
    process.close_output()
    expect process.wait_for_exit(1m) == 141
  })
}
