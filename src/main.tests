// These tests run the real main on a simulated machine.
import server/scenarios { CommandResult, run_command, start_command, write_file }

const header = "part,quantity,operation,machine,hours\n"

fn with_tool(scene: fn()) {
  routings = "{header}Pin,100,10,Saw,1\nPin,100,20,Lathe,2\n"
  scenarios.run(main, autostart: false, files: [("in.csv", routings)], scene)
}

fn refusal(exit_code: u8, message: Str) -> CommandResult {
  CommandResult { exit_code, stderr: "cellplan: {message}\n" }
}

test "the routings are read" with scenarios {
  with_tool(() => {
    expect run_command("in.csv") == CommandResult { stdout: "2 machines and 1 parts\n" }
  })
}

test "a mistake is reported with its file and line" with scenarios {
  with_tool(() => {
    write_file("bad.csv", "{header}Pin,1,10,Saw,-1\n")
    expect run_command("bad.csv") == refusal(1, "bad.csv: line 2: the hours are negative")
    expect run_command("", input: header)
      == refusal(1, "standard input: line 1: there are no operations")
    write_file("latin.csv", [0xe4])
    expect run_command("latin.csv") == refusal(1, "latin.csv isn't UTF-8")
    expect run_command("x") == refusal(2, "\"x\": no such file or folder")
    expect run_command("in.csv --capacity=-1").exit_code == 2
  })
}

test "a reader that goes away ends the tool with 141" with scenarios {
  with_tool(() => {
    process = start_command("in.csv")
    process.close_output()
    expect process.wait_for_exit(1m) == 141
  })
}
