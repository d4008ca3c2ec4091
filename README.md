# cellplan

Parts in a workshop can spend days traveling between machines. This command groups the machines so that parts travel less, and shows which machines are worth buying a second time.

- A *routing* is the list of operations that make a part, in order. Each operation is done on one machine.
- A *cell* is a small group of machines that stand together, and do most of the work on a family of parts.
- A *trip* is one piece going from one cell to another. The *transfers* are a year's trips, listed by the machines that they go between.
- A *step* is a suggestion for saving more trips once the cells are formed. It either buys a *duplicate*, which is a copy of a machine for another cell, or moves a machine that you already have.
- A machine is *overloaded* if it has more hours of work in a year than it can do.

## An example
From the top of this project, build the command and plan the example shop:

    stet build -o tmp/cellplan
    tmp/cellplan example/routings.csv --machines example/machines.csv --duplicates 2

It prints this plan:

    13 machines and 15 parts in 3 cells
    Cell  Parts  Machines
       1      5  CMM, Deburr, Drill, Mill
       2      5  Furnace, Grinder, Hone, Lathe, Saw
       3      5  Press, Riveter, Router, Welder

    Block chart (# is work in the part's own cell, and x is work in another)
                 |         | F G       |   R     |
                 |   D     | u r       |   i R W |
                 |   e D   | r i   L   | P v o e |
                 |   b r M | n n H a   | r e u l |
                 | C u i i | a d o t S | e t t d |
                 | M r l l | c e n h a | s e e e |
                 | M r l l | e r e e w | s r r r |
    -------------+---------+-----------+---------+
    Pump housing | # # # # | . . . . . | . . . . |
    Wing rib     | # # # # | . . . . . | . . . . |
    Spar fitting | # # # # | . . . . x | . . . . |
    Seat rail    | # # # . | . . . . . | . . . . |
    Flap track   | # . # # | x . . . . | . . . . |
    -------------+---------+-----------+---------+
    Valve spool  | . . . . | # # # # . | . . . . |
    Hinge pin    | . . . . | # # . # # | . . . . |
    Bushing      | . . . . | . . # # # | . . . . |
    Gear axle    | x . . . | # # # # # | . . . . |
    Actuator rod | x . . . | # # . # # | . . . . |
    -------------+---------+-----------+---------+
    Air duct     | . . . . | . . . . . | # # # # |
    Skin panel   | . . . . | . . . . . | # # # . |
    Clip         | . . . . | . . . . . | # . # . |
    Heat shield  | . . . . | x . . . . | # . # # |
    Bracket      | . x . . | . . . . . | # # # . |
    -------------+---------+-----------+---------+

    Remaining transfers: 3,440 trips a year
    Trips  From              To
      900  Grinder (cell 2)  CMM (cell 1)
      550  Deburr (cell 1)   Press (cell 3)
      550  Router (cell 3)   Deburr (cell 1)
      360  Saw (cell 2)      Mill (cell 1)
      300  Furnace (cell 2)  Welder (cell 3)
      300  Press (cell 3)    Furnace (cell 2)
      240  Hone (cell 2)     CMM (cell 1)
      120  Furnace (cell 2)  Mill (cell 1)
      120  Mill (cell 1)     Furnace (cell 2)

    Overloaded today
    Machine  Hours  Capacity
    Mill     1,920     1,800

    Worthwhile duplicates (each assumes the ones before it)
    1. Another CMM in cell 2 saves 1,140 trips a year, leaving 2,300.
       Hours: 210 on the copy and 690 in cell 1, of 1,800 each.
       Move Actuator rod, operation 50.
       Move Gear axle, operation 60.
    2. Another Deburr in cell 3 saves 1,100 trips a year, leaving 1,200.
       Hours: 28 on the copy and 520 in cell 1, of 1,800 each.
       Move Bracket, operation 20.

    Ruled out
    Machine  For cell  Saves up to  But
    Welder          2          300  the cell is full
    Mill            2          120  the cell is full

The numbered lines are the steps, and everything above them shows the shop before any step is taken. "Ruled out" lists copies that might save trips but aren't suggested, and says why.

If moving one of your machines would save as many trips as a duplicate, the step is that move, and there's nothing to buy. If you add `--max-size 5 --spare 1`, the first step is this one line:

    1. Moving Hone from cell 3 to cell 2 saves 3,840 trips a year, leaving 3,440.

A purchase that ends an overload is never replaced by a move. A step doesn't move a machine that's overloaded or is itself a copy, and doesn't leave a cell below `--min-size`. It may leave a cell empty, which closes it.

## Input and options
The routings are CSV, in a file or on standard input, with a row for each operation. `quantity` is the part's pieces a year, `operation` is a whole number that orders its routing, and `hours` is the machine's time for one piece.

    part,quantity,operation,machine,hours
    Hinge pin,2400,10,Saw,0.05
    Hinge pin,2400,20,Lathe,0.2

| Option | Default | Meaning |
|-|-|-|
| `--min-size N`, `--max-size N` | 1, 6 | The machines in a cell, counting duplicates |
| `--spare N` | 0 | Places in each cell to keep free for duplicates, or moves in their place |
| `--capacity HOURS` | 2000 | The hours that each machine can work in a year |
| `--machines FILE` | | In place of that, CSV with `machine` and `capacity` for every machine |
| `--today FILE` | | Plan from today's floor, as below |
| `--moves N` | no limit | With `--today`, the most machines that may change cell, counting the suggested steps |
| `--duplicates N` | 5 | The most steps to suggest, whether purchases or moves |
| `--brief` | | No chart or operations to move, and only the ten largest transfers |

Full cells save trips, but have no room for a duplicate. If the plan rules one out because "the cell is full", raise both `--max-size` and `--spare` by one, which gives the same cells with room. If it says "the search gave up", that copy of an overloaded machine may or may not be possible.

The exit code is 1 for a mistake in the data or limits that can't be met, 2 for a wrong option or a file that can't be read, and 3 if the output was lost.

## Planning from today's floor
If your machines already stand in cells, the plan can start from there. `--today` takes CSV with a row for every machine, even one with no work. `cell` is a whole number from 1 to 999,999,999. `fixed` is yes for a machine that can't move, or else no or blank, and the column may be left out. If it is, a heading that only contains the word, such as `Fixed?`, is refused.

    machine,cell,fixed
    Lathe,10,
    Furnace,20,yes

Every section of the plan then uses your cell numbers, and any new cells are numbered on from the highest. This command allows three moves:

    tmp/cellplan example/routings.csv --today example/today.csv --moves 3

After the cells, its plan has this section:

    Transfers today: 19,270 trips a year
    Machines to move: 3, saving 12,230 trips a year
    Machine  From  To
    Lathe      10  20
    Router     10  40
    Saw        10  20

The plan seeks the fewest trips, and then the fewest moves. If today's cells break the size limits, machines have to move even if that adds trips. If the fixed machines leave no layout, or `--moves` is too low, it says so, with the fewest moves that would do. The suggested steps come after these moves, and may use what's left of `--moves`. If one moves a listed machine again, a line under the table says so. With `--max-size 5 --spare 1` and no `--moves`, that's:

    Step 1 puts Hone in cell 20, so don't move it to cell 41 if you take that step.

NOTES.md has the finer rules.

## Limits
- The searches aren't sure to find the cells with the fewest trips. About one small shop in a thousand has better ones. With `--today`, 400 machines and a tight `--moves`, longer searches saved up to a tenth more.
- Each step is weighed alone, so a later one can make a purchase needless.
- Your limits outrank a move, and a purchase doesn't say which one kept it. A machine that's moved back to today's cell doesn't count toward `--moves`.
- Copies share a machine's work by whole visits. A *visit* is all of a part's pieces, for all of its consecutive operations on that machine. So "two copies can't do all of its work" means without splitting a visit.
- If an overloaded machine has more than 19 visits, the search for the best way to share them may stop early. If it has a copy by then, it keeps it, and the plan doesn't say that a better one may exist. The saving can be far below the best. Of 2,849 randomly drawn Mills near twice their capacity that got a copy, 95 saved less than the best. The worst saved 1 trip where 183 were possible.
- If that search stops early with no copy, an exact search takes over, which can give up too. It did for four of some 4,000 machines that were drawn to be hard to share.
- Names that differ in their inner spaces are different machines, even if it's a doubled or a no-break space.
- A quoted cell can span rows, so two ditto marks (") in a column of notes hide the rows after the first, up to and including the second's.
- Hundreds of steps can take many seconds. So can cells of dozens of machines, and they can take a minute or more if a thousand machines form no families. The search doesn't give up sooner to save time.
- Memory grows with the square of the number of machines. Reading takes more time and memory if a part's rows aren't together, or if the CSV has quotes. Standard input is kept whole while it's read.

These times are for four cores with AVX-512, and are about a fifth longer without it. `python3 test/support/large_catalog.py tmp` writes the second catalog.

| Machines | Parts | Full plan, to a file | `--brief` | Memory |
|-|-|-|-|-|
| 300 | 30,000 | 0.04 s | 0.04 s | 28 MB |
| 400 | 150,000 | 0.13 s | 0.11 s | 62 MB |
| 1,000 | 100,000 | 0.20 s | 0.16 s | 69 MB |
| 200 | 500,000 | 0.34 s | 0.24 s | 150 MB |

`--today` adds one to two seconds for 400 machines, and up to four for 1,000. If nearly every machine is overloaded, the second catalog takes 2 s.

## What is proved, and what is only tested
SPEC.md makes three promises:

1. **Every machine and part belongs to exactly one cell, and the size limits always hold.** It's proved that each part gets one of the cells, and that no other does more of its operations. The machines and the sizes are checked on every run, before the steps and after each.
2. **Transfer counts equal a plain walk through the routings.** This is proved for the total, for each line of the list, and for what the listed moves and each step save.
3. **A duplicate is suggested only if it saves trips without overloading either copy.** This is checked on every run. The trips and hours that are checked are proved to be right, and a later duplicate is proved not to overload an earlier one.

There's a proof that these checks can't be skipped. If one failed, the program would stop without printing a plan. The same goes for the checks that no fixed machine moves, that `--moves` is kept to, and that no copy is bought for a cell where one like it has the hours.

It's also proved that just the overloaded machines are listed, that a step changes only what it says, and that the listed moves lead from today's floor to the printed cells. Your limits are refused only if no layout could meet them with the `--spare` places left free.

The proofs begin with the shop as it was read, and end with the figures that are handed to the printing code. They cover every run that finishes. These jobs are only tested:
- Reading the files is tested, apart from the proved arithmetic of a single row. The tests compare a quick reader with a plain one.
- Printing is tested by scripts that recount whole plans from their routings.
- How good the cells, the moves and the steps are is tested against slow, plain searches. That includes the rule that a move replaces a purchase, everything under "Ruled out", and that the number of moves in a refusal is enough.
- The comparisons of machines and parts are tested against plain versions, and only their vector sums are proved. A slip there could give worse cells, but no wrong figure.

## Finding your way in the code
1. `src/quick_input.stet` reads the routings on all cores. If they have a mistake, the plain reader in `src/input.stet` goes through them again to say where.
2. `src/cells.stet` forms the cells. Vector code compares every machine with every other, and every part with every other. That gives two drafts, and a search improves both.
3. With `--today`, `src/replan.stet` works out the fewest moves that meet the limits, and searches on from there. Either way, the result is a `Plan`.
4. `src/steps.stet` chooses the steps one at a time. `src/duplicates.stet` searches for each copy, `src/floor.stet` checks and measures each step, and `src/ruled_out.stet` lists the copies that can't be suggested.
5. `src/outcome.stet` gathers the figures, and `src/main.stet` prints them with `src/report.stet` and `src/chart.stet`.

The claims stand beside the code, and `stet prove` proves them. `stet test --scripts` runs each module's tests, the tests of the whole command in `src/command/`, and the scripts in `test/`. `slow/overloads.py` is run by hand, and times the large catalog at ten capacities.
