// The command line. Only this module reads files or prints.
import cli
import cores
import csv
import io
import parallel
import system
import ./batch { Unusual }
import ./cells { form_cells }
import ./chart
import ./input
import ./layout { Limits }
import ./outcome { Outcome, are_overloads }
import ./plan { Plan }
import ./quick_input
import ./replan
import ./report
import ./shop { Hours, Shop }
import ./steps { suggest }
import ./today { Today, allows, machines_moved }
import ./transfers { Traffic }

const one_shift: Hours = 2000

type Count = Int where it >= 1
type MoveCount = Int where it >= 0, "can't be negative"
type Capacity = Hours where it >= 0, "can't be negative"

// Groups machines and parts into workshop cells, and suggests duplicate machines.
data Options {
  routings: cli.File?,    // CSV with the columns part, quantity, operation, machine and hours
  machines: cli.File?,    // CSV with the columns machine and capacity, for every machine
  capacity: Capacity?,    // the hours that each machine can work in a year (2000 by default)
  today: cli.File?,       // CSV with the columns machine, cell and optionally fixed
  max_moves: MoveCount?,  // the most machines that may change cell (no limit by default)
  min_size: Count = 1,    // the fewest machines in a cell
  max_size: Count = 6,    // the most machines in a cell
  spare: Size = 0,        // the places in each cell to keep free for duplicates
  max_steps: Count = 5,   // the most duplicates, or moves in their place, to suggest
  brief: Bool,            // leave out the chart and the long lists
}
  where min_size <= max_size - spare, "--min-size plus --spare is above --max-size",
    machines is none or capacity is none, "give --machines or --capacity, but not both",
    max_moves is none or today is not none, "--moves needs --today"

Options is cli.Cli {
  routings as "ROUTINGS",
  machines as "--machines FILE",
  capacity as "--capacity HOURS",
  today as "--today FILE",
  max_moves as "--moves N",
  min_size as "--min-size N",
  max_size as "--max-size N",
  spare as "--spare N",
  max_steps as "--duplicates N"
}

type Failure { exit_code: u8, message: Text }

const bad_input: u8 = 1
const cannot_start: u8 = 2
const lost_output: u8 = 3

fn read_all(take reader: io.Reader) -> List<u8> {
  reader.read_all() catch e { fail unreadable(e) }
}

fn read_whole(file: cli.File) -> List<u8> {
  read_all(io.reader(file.path()) catch e { fail unreadable(e) })
}

fn unreadable(problem: io.Error) -> Failure {
  Failure { exit_code: cannot_start, message: "{problem}" }
}

// Parses what came from a file, or standard input if there's none, and names it in any failure.
fn parse_csv<T: Owned>(
  file: cli.File?,
  bytes: [u8],
  parse: fn(Str) -> T fails input.Mistake | input.Unplaced | csv.ParseError | csv.RecordError,
) -> T {
  source: Text = if file is some(named) { "{named.path()}" } else { "standard input" }
  text = bytes.utf8() else fail Failure { exit_code: bad_input, message: "{source} isn't UTF-8" }
  parse(text) catch e {
    reason: Text = match e {
      input.Mistake(mistake) => "line {mistake.line}: {mistake.message}"
      input.Unplaced(lost) => "{lost.machine} is in the list of machines, but has no cell"
      csv.ParseError(problem) => "{problem}"
      csv.RecordError(problem) => "{problem}"
    }

    fail Failure { exit_code: bad_input, message: "{source}: {reason}" }
  }
}

// A piece stays in a core's cache while it's parsed.
const piece_size = 1 << 19

// This is none if the routings need the plain reader.
fn read_in_pieces(path: Path, inventory: input.Inventory) -> Shop? {
  file = io.open(path) catch _ { return none }
  size = file.size() catch _ { return none }
  quick_input.read_routings(size, inventory, piece_size, (at, edit buffer) => {
    count = file.read_at(at, edit buffer) catch _ { fail Unusual {} }
    if count < buffer.size { fail Unusual {} }
  }) catch _ {
    return none
  }
}

fn parse_in_pieces(bytes: [u8], inventory: input.Inventory) -> Shop? {
  quick_input.read_routings(bytes.size, inventory, piece_size, (at, edit buffer) => {
    buffer.copy_from(bytes[at..at + buffer.size])
  }) catch _ {
    return none
  }
}

fn read_shop(file: cli.File?, inventory: input.Inventory) -> Shop {
  reader = io.reader_or_stdin(file?.path()) catch e { fail unreadable(e) }
  if file is some(named) and reader.size() is not none {
    if read_in_pieces(named.path(), inventory) is some(workshop) { return workshop }
  }

  // A stream can only be read once, so it's kept whole in case there's a mistake to report.
  is_stream = file is none or reader.size() is none
  bytes = read_all(reader)
  if is_stream and parse_in_pieces(bytes, inventory) is some(workshop) { return workshop }
  parse_csv(file, bytes, text => input.read_routings(text, inventory))
}

// The search fills cells to save trips, so it gets a lower limit if places are to stay free.
fn limits_for(workshop: Shop, options: Options) -> Limits {
  claim if succeeds {
    result.least == options.min_size and result.most == options.max_size - options.spare
  }

  claim every cell_count: Size {
    room = cell_count * (options.max_size - options.spare)
    if cell_count * options.min_size <= workshop.machines.size <= room { succeeds }
  }

  limits = Limits { least: options.min_size, most: options.max_size - options.spare }
  if not limits.can_hold(workshop.machines.size) {
    machines = workshop.machines.size.with_noun("machine", "machines")
    message = "{machines} can't be divided into cells of {limits.least} to {limits.most}"
    fail Failure { exit_code: bad_input, message }
  }

  limits
}

fn plan_moves(
  workshop: Shop,
  traffic: Traffic,
  today: Today,
  limits: Limits,
  options: Options,
) -> Plan {
  claim every placement: List<Size> {
    moves = machines_moved(placement, today.places)
    if allows(placement, today.places, limits) and moves <= (options.max_moves else moves) {
      succeeds
    }
  }

  has_list = options.machines is not none
  replan.plan_from(today, workshop, traffic, limits, options.max_moves, has_list) catch refusal {
    cells = "cells of {limits.least} to {limits.most}"
    message = match refusal {
      :fixed_machines => "the fixed machines leave no way to make {cells}"
      :too_few_moves(fewest) => "making {cells} takes at least {fewest.with_noun("move", "moves")}"
    }

    fail Failure { exit_code: bad_input, message }
  }
}

fn plan_cells(workshop: Shop, traffic: Traffic, today: Today?, options: Options) -> Plan {
  limits = limits_for(workshop, options)
  start = today else return Plan.without_today(form_cells(workshop, traffic, limits))
  plan_moves(workshop, traffic, start, limits, options)
}

// The runtime stops a program that has lost 64 MB of output, so far less is written at a time.
const write_size = 1 << 20

// Fails as soon as any output is lost.
fn print(bytes: [u8]) {
  io.with_stdout(add => for piece in bytes.chunks(write_size) { add(piece) }) catch e {
    fail Failure { exit_code: lost_output, message: "the output is incomplete: {e.text()}" }
  }
}

fn print_plan(outcome: Outcome, is_brief: Bool) {
  Outcome { planned, homes, overloads, traffic, trips, advice, after } = outcome
  (machines, cells, numbers) = (outcome.own_machines(), planned.cells, planned.numbers)

  // The chart is written in whole pages, so the sections above it begin its first page.
  var unprinted = concat([report.cell_section(machines, cells, numbers, homes), "\n"])
  if report.move_section(machines, planned, advice.steps) is some(section) {
    unprinted.extend("{section}\n")
  }

  // The other long sections are formatted while the chart is printed.
  (_, (transfer_section, step_section)) = parallel.both_complete(
    () => if not is_brief {
      chart.print_chart(after.workshop, cells, homes, advice.originals(), edit unprinted, print)
      unprinted.push('\n')
    },
    () => (
      report.transfer_section(after.workshop, cells, numbers, traffic, trips, is_brief),
      report.step_section(after, numbers, advice.steps, is_brief),
    ),
  )

  print(unprinted)
  print(transfer_section)
  if report.overload_section(machines, overloads) is some(section) { print("\n{section}") }
  print("\n{step_section}")
  if report.ruled_out_section(after, numbers, advice.ruled_out) is some(section) {
    print("\n{section}")
  }
}

// Everything is worked out and checked before anything is printed.
fn plan_shop(take workshop: Shop, today: Today?, options: Options) {
  spec given = old workshop

  // The plan is for the shop that was read, and its cells meet the options.
  claim before report.cell_section(machines, cells, _, homes) {
    machines == given.machines
      and cells.cell_of.size == given.machines.size
      and cells.limits.least == options.min_size
      and cells.limits.most == options.max_size - options.spare
      and cells.has_no_closed_cell()
      and homes.size == given.parts.size
      and every at, home in homes { cells.is_home(home, given.routing_at(at)) }
  }

  // The listed moves lead from today's floor to the cells that are shown, by the numbers shown.
  claim if succeeds { report.move_section called }
  claim before report.move_section(machines, planned, _) {
    machines == given.machines
      and if today is some(start) {
        planned.follows_from(start.places, given)
          and planned.respects(start.places, options.max_moves)
      } else {
        planned.changeover is none
      }
  }

  claim before report.move_section(_, planned, _) {
    report.cell_section called and every report.cell_section(_, cells, numbers, _) returned _ {
      planned.cells == cells and planned.numbers == numbers
    }
  }

  claim before report.overload_section(machines, overloads) {
    machines == given.machines and are_overloads(overloads, given)
  }

  // A step that moves a machine is held to today's floor too, by the numbers shown.
  claim before report.cell_section(_, _, numbers, _) {
    suggest called and every suggest(_, _, leeway) returned _ {
      if today is some(start) {
        leeway.places == start.places
          and leeway.max_moves == options.max_moves
          and leeway.numbers == numbers
      }
    }
  }

  // The transfers are that shop's, and the sizes hold after the steps. A claim can't follow the
  // calls that format those two sections, since they run side by side.
  claim before print_plan(outcome, _) {
    outcome.traffic.workshop == given
      and outcome.after.cells.limits.least == options.min_size
      and outcome.after.cells.limits.most == options.max_size
  }

  traffic = Traffic(workshop)
  planned = plan_cells(workshop, traffic, today, options)
  outcome = Outcome(workshop, traffic, planned, options.spare, options.max_steps)
  print_plan(outcome, options.brief)
}

fn run(options: Options) {
  // Any other way of writing could lose output without failing.
  claim never uses Stdout except [print]

  cores.use_huge_pages()
  inventory = if options.machines is some(file) {
    parse_csv(file, read_whole(file), input.read_machines)
  } else {
    input.Inventory.any_machine(options.capacity else one_shift)
  }

  if options.today is some(file) {
    (places, placed) = parse_csv(file, read_whole(file), text => input.read_today(text, inventory))
    plan_shop(read_shop(options.routings, placed), Today(places), options)
  } else {
    plan_shop(read_shop(options.routings, inventory), none, options)
  }
}

fn main() -> u8 {
  options = cli.read<Options>("cellplan") catch e { return cli.report(e) }
  run(options) catch failure {
    return io.report(failure.exit_code, "cellplan: {system.unquoted_line(failure.message)}")
  }

  0
}
