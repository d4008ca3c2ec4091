# cellplan

Groups machines and parts into workshop cells, and shows which duplicate machines would save the most trips. A *trip* is one piece going from one cell to another.

    stet build -o tmp/cellplan
    tmp/cellplan example/routings.csv --machines example/machines.csv

It prints the cells, a block chart, the remaining transfers, any overloaded machines and the duplicates. Here's part of that:

    13 machines and 15 parts in 3 cells
    Cell  Parts  Machines
       1      5  CMM, Deburr, Drill, Mill
       2      5  Furnace, Grinder, Hone, Lathe, Saw
       3      5  Press, Riveter, Router, Welder
    ...
    Spar fitting | # # # # | . . . . x | . . . . |
    Seat rail    | # # # . | . . . . . | . . . . |
    Flap track   | # . # # | x . . . . | . . . . |
    -------------+---------+-----------+---------+
    Valve spool  | . . . . | # # # # . | . . . . |
    Hinge pin    | . . . . | # # . # # | . . . . |
    ...
    Remaining transfers: 3,440 trips a year
    Trips  From              To
      900  Grinder (cell 2)  CMM (cell 1)
    ...
    Worthwhile duplicates (each assumes the ones before it)
    1. Another CMM in cell 2 saves 1,140 trips a year, leaving 2,300.
       Hours: 210 on the copy and 690 in cell 1, of 1,800 each.
       Move Actuator rod, operation 50.
       Move Gear axle, operation 60.

If moving one of your machines would save as many trips as a duplicate, the step is that move, and there's nothing to buy. With `--max-size 5 --spare 1`, the first step is:

    1. Moving Hone from cell 3 to cell 2 saves 3,840 trips a year, leaving 3,440.

A purchase that ends an overload stays. A machine can't move if it's overloaded, fixed or itself a copy, if that would go past `--moves`, or if the cell that it leaves would be below `--min-size`. A cell that's left empty closes.

## Input
The routings are CSV, in a file or on standard input, with a row for each operation. `quantity` is the part's pieces a year, `operation` is a whole number that orders its routing, and `hours` is the machine's time for one piece.

    part,quantity,operation,machine,hours
    Hinge pin,2400,10,Saw,0.05
    Hinge pin,2400,20,Lathe,0.2

| Option | Default | Meaning |
|-|-|-|
| `--min-size N`, `--max-size N` | 1, 6 | The machines in a cell, counting duplicates |
| `--spare N` | 0 | Places in each cell to keep free for duplicates, or moves in their place |
| `--capacity HOURS` | 2000 | The hours that each machine can work in a year |
| `--machines FILE` | | In place of that, CSV with `machine` and `capacity` for every machine |
| `--today FILE` | | Plan from today's floor, as below |
| `--moves N` | no limit | With `--today`, the most machines that may change cell, counting the suggested steps |
| `--duplicates N` | 5 | The most steps to suggest, whether purchases or moves |
| `--brief` | | No chart or operations to move, and only the ten largest transfers |

Full cells save trips, but have no room for a duplicate. If the plan rules one out because "the cell is full", raise both `--max-size` and `--spare` by one, which gives the same cells with room. If it says "the search gave up", that copy of an overloaded machine may or may not be possible.

The exit code is 1 for a mistake in the data or limits that can't be met, 2 for a wrong option or a file that can't be read, and 3 if the output was lost.

## Planning from today's floor
`--today` takes CSV with a row for every machine, even one with no work. `cell` is a whole number from 1 to 999,999,999. `fixed` is yes for a machine that can't move, or else no or blank, and the column may be left out. If it is, a heading that only contains the word, such as `Fixed?`, is refused.

    machine,cell,fixed
    Lathe,10,
    Furnace,20,yes

The plan then uses your cell numbers, and numbers any new cells on from the highest. After the cells, it lists the moves. This is from `tmp/cellplan example/routings.csv --today example/today.csv --moves 3`:

    Transfers today: 19,270 trips a year
    Machines to move: 3, saving 12,230 trips a year
    Machine  From  To
    Lathe      10  20
    Router     10  40
    Saw        10  20

It seeks the fewest trips, and then the fewest moves. If today's cells break the size limits, machines have to move even if that adds trips. If the fixed machines leave no layout, or `--moves` is too low, it says so, with the fewest moves that would do. The suggested steps come after these moves, and may use what's left of `--moves`. If one moves a listed machine again, a line under the table says so. With `--max-size 5 --spare 1` and no `--moves`, that's:

    Step 1 puts Hone in cell 20, so don't move it to cell 41 if you take that step.

NOTES.md has the exact rules.

## Limits
- Your limits outrank a move, and a purchase doesn't say which one kept it. A machine that's moved back to today's cell doesn't count toward `--moves`.
- Each step is weighed alone, so a later one can make a purchase needless.
- Names that differ in their inner spaces are different machines, even if it's a doubled or a no-break space.
- A quoted cell can span rows, so two ditto marks (") in a column of notes hide the rows after the first, up to and including the second's.
- Hundreds of steps can take many seconds.
- Copies share a machine's work by whole visits. A *visit* is all of a part's pieces, for all of its consecutive operations on that machine. So "two copies can't do all of its work" means without splitting a visit.
- If an overloaded machine has more than 19 visits, the search for the best way to share them may stop early. If it has a copy by then, it keeps it, and the plan doesn't say that a better one may exist. The saving can be far below the best. Of 2,849 randomly drawn Mills near twice their capacity that got a copy, 95 saved less than the best. The worst saved 1 trip where 183 were possible.
- The search for cells doesn't give up sooner to save time.

## How it works
1. The routings are read in pieces on all cores (`src/quick_input.stet`). If they have a mistake, a plain reader goes through them again to say where (`src/input.stet`). Either way, one more walk adds up the machines' hours (`src/shop_checks.stet`).
2. Vector code compares every machine with every other, and every part with every other, on usage masks and quantities (`src/machine_likeness.stet`, `src/part_likeness.stet`). Alike parts are put side by side first, so a bound rules out most blocks of parts at once, and a machine that few of a block's parts use is counted singly. The answers are exact.
3. The most typical parts and the most alike machines give two drafts of the cells (`src/grouping.stet`), and a search improves both (`src/search.stet`). It isn't sure to find the fewest trips possible.
4. With `--today`, the fewest moves that meet the limits are worked out exactly (`src/today.stet`). Another search starts from those, and from good cells that ignore `--moves` (`src/replan.stet`, `src/move_search.stet`). If nothing is fixed and moves aren't limited, those are step 3's cells, and otherwise steps 2 and 3 are left out. This search has a set amount of work, so it's further from the best on larger shops. With 400 machines and a tight `--moves`, longer searches saved up to a tenth more.
5. Duplicates are chosen one at a time, each the one that then saves most (`src/duplicates.stet`). If an overloaded machine has more than 19 visits from parts, the search for the best way to share them may stop early. If it has no copy by then, an exact search by total hours takes over (`src/knapsack.stet`), which gives up if there are too many totals. If it has one, that may not be the best. That's rare with jobs of all sizes, but of some 4,000 drawn machines near twice their capacity, with many jobs of about one size, one in twelve got a smaller saving than the best, and four were given up on. Each duplicate is then replaced by a move, if one does as well and the limits allow it.

These times are for four cores with AVX-512, and take about a fifth longer without it. `test/catalog.py tmp` writes the second catalog.

| Machines | Parts | Full plan, to a file | `--brief` | Memory |
|-|-|-|-|-|
| 300 | 30,000 | 0.04 s | 0.04 s | 28 MB |
| 400 | 150,000 | 0.13 s | 0.11 s | 62 MB |
| 1,000 | 100,000 | 0.20 s | 0.16 s | 69 MB |
| 200 | 500,000 | 0.34 s | 0.24 s | 150 MB |

`--today` adds one to two seconds for 400 machines, and up to four for 1,000. A step that moves a machine walks all the routings again, which is about a millisecond for the second catalog.

Reading takes longer and more memory if a part's rows aren't together, or if cells are quoted. Standard input is kept whole while it's read. If nearly every machine is overloaded, the second catalog takes 2 s. Cells of dozens of machines take seconds, and up to a minute or more if a thousand machines form no families. Memory also grows with the square of the number of machines.

## How sure it is
The proofs are about the shop as it was read, and end at the figures that are handed to the printing code. They cover every run that finishes. They don't say that the cells or the steps are the best, or that no step was missed.

**Proved:**
- *Transfers.* The total equals a plain walk through the routings. Each line, in the full list or the brief one, is between two cells and has the walk's count for its two machines. No pair comes twice, and the busiest comes first. The full list adds up to the total, and the brief one leaves out nothing that's busier than a line it shows.
- *Hours.* A machine's load is the sum of its operations' loads, before and after each duplicate. A machine is listed as overloaded just when that sum is above its capacity.
- *Suggested steps.* Each move or purchase saves just the trips that it says, from the total that the one before left. It says rightly which cell the machine is in, after the earlier steps. A move changes nothing but that machine's cell.
- *Duplicates.* A copy has its original's capacity, and takes the listed operations from it. Each one's hours are those of the operations that it then has. Every other operation stays where it was, and all keep their numbers and hours. A later duplicate never overloads an earlier one, or its original.
- *Parts.* Each has one of the printed cells. No other cell does more of its operations, and a tie goes to the one that it reaches first. That's before the suggested steps: a part isn't given a new cell after one, even if its own closes.
- *Machines to move.* Making just the moves in that list on today's floor gives the printed cells, and no two of those share a number. Each listed machine does change cell, and comes once. Today's trips, and the change in them, equal a plain walk through the routings.
- *Refusals.* The size limits are refused only if no cells could meet them with the `--spare` places left free. Fixed machines or `--moves` are blamed only if no such cells could keep to them too. If a refusal says that it takes at least so many moves, fewer won't do. That so many are enough is only tested.
- *Storing an operation* keeps its machine, number and hours, and giving it to a copy changes only its machine.
- *One row of the routings.* Vector code reads rows with no quotes and plainly written numbers. It splits such a row at just its separators, and gives it the operation number that's written, and a load of its quantity times its hours. The plain reader's load is that product too.
- *The comparisons' vector code.* For a table of parts, it gives the same sums as taking those parts one at a time.

**Checked on every run,** with a proof that the check can't be skipped. If one failed, the program would stop without printing a plan.
- Each machine is in exactly one cell, and each cell is within the size limits, before the steps and after each. Only a step can leave a cell empty, which closes it.
- No fixed machine moves, and no more machines are out of today's cells than `--moves` allows, in the plan or after any step. A plan from today's floor leaves the `--spare` places free.
- A step that moves a machine saves trips, and that machine is neither a copy nor overloaded.
- Today's cells are in the order that the count of the fewest moves relies on.
- Each duplicate's saving is above zero, and neither it nor its original has more work than hours. No machine like it that's already in its cell has the hours for its work.
- No routing is empty, no two parts share a stored operation, and every operation is on one of the shop's machines.

**Only tested:**
- The rest of reading: matching names, giving each machine its capacity and today's cell, seeing which are fixed, gathering rows into parts, joining the pieces, and refusing mistakes. So is reading a row that has quotes or a number such as `.5`, and the rows around it. Tests compare the quick reader with the plain one, and check that vector code doesn't give up on ordinary rows.
- The rest of the comparisons: listing each part's machines, the bounds that skip blocks, counting rare machines singly, and comparing parts with the same machines once. Tests compare the whole answers with plain versions. A slip here could give worse cells, but no wrong figure.
- The searches pass the checks above, and give the same answers as plain versions. On small shops each duplicate is the best there is. The cells are the best on 60 fixed small cases, but about one small shop in a thousand has better ones. "Ruled out" comes from the search, so it's only tested too.
- That two copies are said to be too few only if they are, and that a copy which the search gives up on is listed. Tests compare machines of many like jobs with a plain table of every load, and draw others that are built to be shared.
- That no step buys a machine when an allowed move would save as many trips, unless it ends an overload, and which move is taken. Tests compare each step with a plain search that tries every move, and `test/audit.py` and `test/today.py` weigh each printed purchase against the moves.
- The search for moves: that it leaves a floor that meets the limits alone unless it saves trips, that it does no worse than without `--today`, and that no machine could go back alone and no renumbering needs fewer moves. So is the choice of new cells' numbers. It found the best floor for each of 13,000 drawn shops of up to ten machines, and the tests keep 120 smaller draws. `test/today.py` recounts printed plans and refusals.
- Printing, including the chart, rounding hours up, the lines about machines that a step moves again, and that each part is shown once. `test/lost_output.py` checks the exit code when a plan can't be written. `test/audit.py` recounts printed plans from their routings, and `test/catalog.py` checks that a large catalog's plans are as they were before the program was tuned. `slow/overloads.py` times that catalog at ten capacities.

The claims stand beside the code, and the lemmas are in `src/proofs/`. `stet prove --list-claims` lists them.
