// How the tests in this folder run the whole command.
import server/scenarios { CommandResult, run_command, write_file }
import ../main { with_tool }

// Returns the file's name, to go on a command line.
pub fn saved(name: Str, contents: [u8]) -> Text {
  write_file(name, contents)
  name
}

// Runs the command once, on a fresh machine. The routings go to its standard input, unless they're
// given `in_file`. `today` and `machines` are the contents of the files for those options.
pub fn run_tool(
  options: Str,
  routings: Str = "",
  in_file: [u8]? = none,
  today: Str? = none,
  machines: Str? = none,
) -> CommandResult {
  var arguments = Text(options), ended = CommandResult {}
  with_tool(() => {
    if in_file is some(bytes) { arguments.add(" {saved("routings.csv", bytes)}") }
    if today is some(text) { arguments.add(" --today {saved("today.csv", text)}") }
    if machines is some(text) { arguments.add(" --machines {saved("machines.csv", text)}") }
    ended = run_command(arguments, input: routings)
  })

  ended
}

// The numbered lines of a plan.
pub fn steps_in(printed: CommandResult) -> List<Text> {
  printed.stdout.lines().filter(line => line.contains(" a year, leaving ")).map(line => Text(line))
}

pub fn refusal(exit_code: u8, message: Str) -> CommandResult {
  CommandResult { exit_code, stderr: "cellplan: {message}\n" }
}
