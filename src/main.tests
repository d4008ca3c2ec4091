// These tests run the real main on a simulated machine.
import server/scenarios { CommandResult, run_command, start_command, write_file }

const header = "part,quantity,operation,machine,hours\n"

fn with_tool(scene: fn()) {
  routings = "{header}Pin,100,10,Saw,1\nPin,100,20,Lathe,2\n"
  scenarios.run(main, autostart: false, files: [("in.csv", routings)], scene)
}

fn refusal(exit_code: u8, message: Str) -> CommandResult {
  CommandResult { exit_code, stderr: "cellplan: {message}\n" }
}

test "a whole plan is printed" with scenarios {
  with_tool(() => {
    stdout = """
      2 machines and 1 part in 2 cells
      Cell  Parts  Machines
         1      0  Lathe
         2      1  Saw

      Block chart (# is work in the part's own cell, and x is work in another)
          | L |   |
          | a |   |
          | t | S |
          | h | a |
          | e | w |
      ----+---+---+
      Pin | x | # |
      ----+---+---+

      Remaining transfers: 100 trips a year
      Trips  From          To
        100  Saw (cell 2)  Lathe (cell 1)

      Overloaded today
      Machine  Hours  Capacity
      Lathe      200     150.5

      Worthwhile duplicates: none found

      Ruled out
      Machine  For cell  Saves up to  But
      Lathe           2          100  two copies can't do all of its work
      Saw             1          100  the cell is full

      """
    expect run_command("in.csv --max-size 1 --capacity 150.5") == CommandResult { stdout }
  })
}

test "a spare place is left free, and a duplicate may take it" with scenarios {
  with_tool(() => {
    expect run_command("in.csv --max-size 2").stdout.contains("in 1 cell\n")
    printed = run_command("in.csv --max-size 2 --spare 1").stdout
    expect printed.contains("in 2 cells\n")
    expect printed.contains("1. Another Lathe in cell 2 saves 100 trips a year, leaving 0.\n")
    expect run_command("in.csv --max-size 2 --spare 2").exit_code == 2
  })
}

test "each machine's own capacity decides which is duplicated" with scenarios {
  with_tool(() => {
    write_file("machines.csv", "machine,capacity\nSaw,100\nLathe,199\n")
    printed = run_command("in.csv --machines machines.csv --max-size 2 --spare 1").stdout
    expect printed.contains("1. Another Saw in cell 1 saves 100 trips a year, leaving 0.\n")
    expect run_command("in.csv --machines machines.csv --capacity 9").exit_code == 2
  })
}

test "a machine has 2,000 hours unless the planner says otherwise" with scenarios {
  with_tool(() => {
    printed = run_command("--brief", input: "{header}Pin,1000,10,Saw,2\nPin,1000,20,Lathe,2.001\n")
    expect printed.stdout.contains("Machine  Hours  Capacity\nLathe    2,001     2,000\n\n")
  })
}

test "size limits that can't be met are refused" with scenarios {
  with_tool(() => {
    expect run_command("in.csv --min-size 3")
      == refusal(1, "2 machines can't be divided into cells of 3 to 6")
    expect run_command("in.csv --min-size 7").exit_code == 2
    expect run_command("in.csv --min-size 0").exit_code == 2

    huge = Int.max_value()
    expect run_command("in.csv --min-size {huge} --max-size {huge}").exit_code == 1
    expect run_command("in.csv --max-size {huge}").exit_code == 0
  })
}

test "a mistake is reported with its file and line" with scenarios {
  with_tool(() => {
    write_file("bad.csv", "{header}Pin,1,10,Saw,-1\n")
    expect run_command("bad.csv") == refusal(1, "bad.csv: line 2: the hours are negative")
    expect run_command("", input: header)
      == refusal(1, "standard input: line 1: there are no operations")
    write_file("latin.csv", [0xe4])
    expect run_command("latin.csv") == refusal(1, "latin.csv isn't UTF-8")
    expect run_command("x") == refusal(2, "\"x\": no such file or folder")
    expect run_command("in.csv --capacity=-1").exit_code == 2
  })
}

test "a reader that goes away ends the tool with 141" with scenarios {
  with_tool(() => {
    process = start_command("in.csv")
    process.close_output()
    expect process.wait_for_exit(1m) == 141
  })
}
