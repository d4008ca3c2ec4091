# Notes
README.md says what a cell, a routing, a trip and a step are.

## Rules that must always hold
1. Each of my machines and each of my parts is in exactly one cell.
2. No cell is smaller or larger than I allowed, even after any of the suggested steps.
3. Every count of trips is what I'd get by walking each piece through its routing. That goes for the transfers, today's trips and the change in them.
4. The listed transfers add up to the total, and none stays inside a cell.
5. A machine's hours are the sum, over its operations, of the quantity times the hours for one piece.
6. Each suggested step, a move or a purchase, saves trips, and just as many as it says, from the total that the one before left.
7. A suggested duplicate leaves neither copy with more work than it has hours.
8. A duplicate changes nothing in my routings but the machine of the operations that it lists. A move changes nothing but its machine's cell.
9. I'm not told to buy a machine for a cell that already has one like it with the hours for that work.
10. Unless it ends an overload, no step buys a machine when one allowed move would then save at least as many trips. The step is such a move instead: that same machine's to that same cell if it qualifies, or else the one that saves most, then the first by name, then the one to the lowest cell number. A move is only looked for in place of a purchase.
11. I'm told that two copies can't do a machine's work only if they can't.
12. A fixed machine never moves. No more machines are out of today's cells than I allowed, after the listed moves or after any step, so one that moves twice counts once. A purchase isn't a move, and a fixed machine can be duplicated.
13. Making just the listed moves on today's floor gives the printed cells.
14. I'm refused a plan only if no layout meets my sizes, fixed machines and moves together. The refusal blames the sizes if no cells could meet them, or else the fixed machines if they leave no layout, or else `--moves`.

## Other rules
The plan:
- A part belongs to the cell that does most of its operations. A tie goes to the one that it reaches first. A cell may have no parts of its own.
- Arriving for the first operation and leaving after the last aren't trips.
- Hours are compared exactly, and printed loads are rounded up to a whole hour, or to the capacity if they fit it and that comes first.
- The same data and options always give the same cells, moves and steps, whatever the order of the rows.

The steps:
- A duplicate is worthwhile if it saves even one trip by itself. It has the capacity of its original.
- A duplicate takes whole visits from one existing copy, and may take them all. No step gives work to a copy that's already suggested.
- An overloaded machine is duplicated only if the one copy ends its overload, so the copy may also take work that saves no trips. The machine may be moved after that.
- Later steps and "Ruled out" see a moved machine in its new cell, where it can be duplicated or moved again. The place that it left is free.
- "Ruled out" lists at most three copies that a full cell, too much work or rule 9 prevents, or that the search gave up on, once the steps are taken. A copy that `--duplicates` left no turn to look for isn't listed.
- If a machine's visits can't be shared between two copies, or the search can't tell whether they can, it's never duplicated. That's then the reason in "Ruled out" for any cell, full or not.

The input:
- Names match in any case, and are shown as first spelled, looking in the list of machines, then today's floor, then the routings. They can't be blank or have control characters.
- A part's rows must agree on its quantity, and can't repeat an operation number.
- A list of machines and today's floor must each have every machine that the routings use, once. If both are given, they list the same machines. A listed machine with no work still takes a place in a cell.
- Columns may come in any order, and other columns and empty rows are ignored. A column that's used can't come twice. Commas, tabs, bars or semicolons separate them. With semicolons, the decimal mark is a comma.
- A quantity is from 0 to 4,294,967,295. Hours have up to nine decimal places, and a machine's yearly total can reach about 9 billion. Anything else is refused, and never rounded.
- A heading that's nearly `fixed` is recognized in any case, and the refusal quotes the first one.

With `--today`:
- Today's cells also break the size limits if they lack the `--spare` places. Cells may close or open.
- A cell in which a machine stays keeps its number. New cells are numbered in order of their first machines' names, even past 999,999,999. The list of cells and the chart follow the numbers' order.
- The plan may miss the best layout, but:
  - If today's cells meet the limits, machines move only if that saves trips.
  - With nothing fixed and no `--moves`, it has no more trips than without `--today`, unless the size limits force them to make a place for a machine with no work.
  - No moved machine could go back alone without adding trips or breaking a limit.
  - No renumbering that leaves the fixed machines their numbers needs fewer moves.
- The moves are listed in name order, and in full even with `--brief`. The lines under them come in that order too, and each names the first step that moves its machine again.
