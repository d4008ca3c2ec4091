// Machines' hours, and the copies that end an overload.
import random
import server/scenarios { CommandResult }
import ../samples { header }
import ../shop { Hours }
import ./shops { honed_parts, one_pin }
import ./tool { run_tool }

with scenarios

test "a machine has 2,000 hours unless the planner says otherwise" {
  printed = run_tool("--brief", "{header}Pin,1000,10,Saw,2\nPin,1000,20,Lathe,2.001\n")
  expect printed.stdout.contains("Machine  Hours  Capacity\nLathe    2,001     2,000\n\n")
}

test "each machine's own capacity decides which is chosen" {
  machines = "machine,capacity\nSaw,100\nLathe,199\n"
  printed = run_tool("--max-size 2 --spare 1", in_file: one_pin, machines: machines).stdout
  expect printed.contains(
    "1. Moving Saw from cell 2 to cell 1 saves 100 trips a year, leaving 0.\n"
  )
  expect run_tool("--capacity 9", in_file: one_pin, machines: machines).exit_code == 2
}

test "a listed machine is held to its own hours, and gets a cell even if it's idle" {
  stdout = """
    3 machines and 1 part in 3 cells
    Cell  Parts  Machines
       1      0  Lathe
       2      0  Press
       3      1  Saw

    Remaining transfers: 100 trips a year
    Trips  From          To
      100  Saw (cell 3)  Lathe (cell 1)

    Overloaded today
    Machine  Hours  Capacity
    Lathe      201     150.5

    Worthwhile duplicates: none found

    Ruled out
    Machine  For cell  Saves up to  But
    Lathe           3          100  two copies can't do all of its work
    Saw             1          100  the cell is full

    """
  routings = "{header}Pin,100,10,Saw,1\nPin,100,20,Lathe,2.001\n"
  machines = "machine,capacity\nSaw,100\nLathe,150.5\nPress,2000\n"
  expect run_tool("--max-size 1 --brief", routings, machines: machines) == CommandResult { stdout }
}

test "a second copy is ruled out if the one that's there has the hours" {
  stdout = """
    4 machines and 3 parts in 3 cells
    Cell  Parts  Machines
      10      1  Drill
      20      0  Hone
      30      2  Mill, Saw

    Transfers today: 3,600 trips a year
    Machines to move: none

    Remaining transfers: 3,600 trips a year
    Trips  From             To
    1,000  Drill (cell 10)  Saw (cell 30)
    1,000  Mill (cell 30)   Drill (cell 10)
      500  Drill (cell 10)  Hone (cell 20)
      500  Hone (cell 20)   Mill (cell 30)
      300  Hone (cell 20)   Saw (cell 30)
      300  Mill (cell 30)   Hone (cell 20)

    Worthwhile duplicates (each assumes the ones before it)
    1. Another Drill in cell 30 saves 2,000 trips a year, leaving 1,600.
       Hours: 100 on the copy and 50 in cell 10, of 2,000 each.
    2. Another Hone in cell 30 saves 1,100 trips a year, leaving 500.
       Hours: 80 on the copy and 0 in cell 20, of 2,000 each.

    Ruled out
    Machine  For cell  Saves up to  But
    Drill          30          500  the one that's there has the hours

    """
  routings = header + """
    Pin,1000,10,Mill,0.1
    Pin,1000,20,Drill,0.1
    Pin,1000,30,Saw,0.1
    Rib,500,10,Drill,0.1
    Rib,500,20,Hone,0.1
    Rib,500,30,Mill,0.1
    Rod,300,10,Mill,0.1
    Rod,300,20,Hone,0.1
    Rod,300,30,Saw,0.1

    """
  floor = "machine,cell\nDrill,10\nHone,20\nMill,30\nSaw,30\n"
  expect run_tool("--moves 0 --max-size 5 --duplicates 2 --brief", routings, today: floor)
    == CommandResult { stdout }
}

test "an overloaded machine is still duplicated" {
  stdout = """
    7 machines and 5 parts in 3 cells
    Cell  Parts  Machines
       1      2  Deburr, Drill, Mill
       2      3  Grinder, Lathe, Saw
       3      0  Hone

    Remaining transfers: 1,470 trips a year
    Trips  From              To
    1,400  Grinder (cell 2)  Hone (cell 3)
       70  Saw (cell 2)      Mill (cell 1)

    Overloaded today
    Machine  Hours  Capacity
    Hone     2,100     2,000

    Worthwhile duplicates (each assumes the ones before it)
    1. Another Hone in cell 2 saves 1,000 trips a year, leaving 470.
       Hours: 1,500 on the copy and 600 in cell 3, of 2,000 each.
    2. Another Grinder in cell 3 saves 400 trips a year, leaving 70.
       Hours: 80 on the copy and 380 in cell 2, of 2,000 each.
    3. Another Saw in cell 1 saves 70 trips a year, leaving 0.
       Hours: 7 on the copy and 190 in cell 2, of 2,000 each.

    """
  spools = "Spool,400,10,Grinder,0.2\nSpool,400,20,Hone,1.5\n"
  routings = honed_parts(hone_hours: "1.5", shafts: 900) + spools
  expect run_tool("--max-size 4 --spare 1 --brief", routings) == CommandResult { stdout }
}

// Parts that are turned, and then take these hours a piece on the Mill.
fn milled(name: Str, count: Size, quantity: Int, hours: Str) -> Text {
  List
    .filled_by(count, at => {
      part = "{name}{at + 1},{quantity}"
      "{part},10,Saw,0.1\n{part},20,Lathe,0.1\n{part},30,Saw,0.1\n{part},40,Mill,{hours}\n"
    })
    .join("")
}

test "two copies share the work, if each has to take one of the large jobs" {
  stdout = """
    3 machines and 32 parts in 2 cells
    Cell  Parts  Machines
       1     32  Lathe, Saw
       2      0  Mill

    Remaining transfers: 3,960 trips a year
    Trips  From          To
    3,960  Saw (cell 1)  Mill (cell 2)

    Overloaded today
    Machine  Hours  Capacity
    Mill     3,960     2,000

    Worthwhile duplicates (each assumes the ones before it)
    1. Another Mill in cell 1 saves 1,980 trips a year, leaving 1,980.
       Hours: 1,980 on the copy and 1,980 in cell 2, of 2,000 each.

    Ruled out
    Machine  For cell  Saves up to  But
    Mill            1        1,980  the cell is full

    """
  routings = "{header}{milled("Plate", 2, 180, "1")}{milled("Pin", 30, 120, "1")}"
  expect run_tool("--max-size 3 --spare 1 --brief", routings) == CommandResult { stdout }
}

test "a copy leaves some work that saves trips, to have the hours for large jobs" {
  stdout = """
    3 machines and 42 parts in 2 cells
    Cell  Parts  Machines
       1     20  Lathe, Saw
       2     22  Mill

    Remaining transfers: 2,000 trips a year
    Trips  From          To
    2,000  Saw (cell 1)  Mill (cell 2)

    Overloaded today
    Machine  Hours  Capacity
    Mill     3,940     2,000

    Worthwhile duplicates (each assumes the ones before it)
    1. Another Mill in cell 1 saves 1,300 trips a year, leaving 700.
       Hours: 2,000 on the copy and 1,940 in cell 2, of 2,000 each.

    Ruled out
    Machine  For cell  Saves up to  But
    Mill            1          700  the cell is full

    """
  blocks = List.filled_by(22, at => "Block{at + 1},170,10,Mill,1\n").join("")
  routings = "{header}{blocks}{milled("Pin", 20, 100, "0.1")}"
  expect run_tool("--max-size 3 --spare 1 --brief", routings) == CommandResult { stdout }
}

test "a copy that the search gave up on is ranked among those that are ruled out" {
  // The Mill has just twice its hours, in jobs that are all different to the ninth place.
  var rng = random.new(1), routings = "{header}Rib,70,1,Drill,1\nRib,70,2,Saw,0\n"
  routings.add("Rod,5,1,Hone,1\nRod,5,2,Saw,0\n")
  for at in 0..20 {
    (a, b) = (rng.between(1, 99_000_000_000), rng.between(1, 99_000_000_000))
    for job, units in [a, b, 200_000_000_000 - a - b] {
      routings.add("P{at}-{job},1,1,Saw,0\nP{at}-{job},1,2,Mill,{Hours.units(units)}\n")
    }
  }

  floor = "machine,cell\nSaw,1\nMill,2\nDrill,3\nHone,4\n"
  printed = run_tool("--max-size 1 --brief", routings, today: floor).stdout
  expect printed.cut_text("Ruled out\n").1 == """
    Machine  For cell  Saves up to  But
    Drill           1           70  the cell is full
    Saw             3           70  the cell is full
    Mill            1           60  the search gave up

    """
}
