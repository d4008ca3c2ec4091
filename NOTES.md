# Notes

## Open questions
- **Should a search that stops early with a copy look on for a better one?** The owner asked that other answers stay as they are, so the exact search by totals runs only if there's no copy yet. Running it always would often save more trips on a machine near twice its capacity, and so change some plans.

## Rules that must always hold
1. Each of my machines and each of my parts is in exactly one cell.
2. No cell is smaller or larger than I allowed, even after any of the suggested steps.
3. The transfers are what I'd count by walking each piece through its routing.
4. Each suggested step, a move or a purchase, saves trips, and just as many as it says, from the total that the one before left.
5. A suggested duplicate leaves neither copy with more work than it has hours.
6. My size limits are refused only if no cells could meet them.
7. A machine's hours are the sum, over its operations, of the quantity times the hours for one piece.
8. A duplicate changes nothing in my routings but the machine of the operations that it lists. A move changes nothing but its machine's cell.
9. The listed transfers add up to the total, and none stays inside a cell.
10. I'm not told to buy a machine for a cell that already has one like it with the hours for that work.
11. A fixed machine never moves, and no more machines move than I allowed, counting the suggested steps.
12. Making just the listed moves on today's floor gives the printed cells. Today's trips, and the change in them, are what I'd count by walking the routings.
13. I'm refused a plan only if no layout meets my sizes, fixed machines and moves together.
14. Unless it ends an overload, no step buys a machine when one allowed move would then save as many trips.
15. I'm told that two copies can't do a machine's work only if they can't.

## Other rules
- A part belongs to the cell that does most of its operations. A tie goes to the one that it reaches first. A cell may have no parts of its own.
- Arriving for the first operation and leaving after the last aren't trips.
- A duplicate is worthwhile if it saves even one trip, since the planner gives no prices.
- Each duplicate has to save trips by itself, so none are weighed in pairs. No step moves work to a copy that's already suggested. A duplicate has the capacity of its original.
- A search that stops early with a copy suggests it, and doesn't say that a better one may exist. The search for cells doesn't give up sooner to save time.
- A duplicate takes whole visits from one existing copy: all of a part's pieces, and all of its consecutive operations there. It may take all of that copy's work.
- An overloaded machine is duplicated only if the one copy ends its overload, so the copy may also take work that saves no trips. A machine whose visits can't be shared between two copies is never duplicated, and has too much work for any cell, full or not.
- Each duplicate is chosen first. If moving that same machine to that cell, with all of its work, would save at least as many trips, the step is that move. Otherwise, unless the copy ends an overload, it's any allowed move that saves at least as many: the one that saves most, then the first by name, then the one to the lowest cell number. If there's no duplicate to suggest, no move is looked for.
- A move is one line, even without `--brief`. It's numbered with the duplicates, counts toward `--duplicates`, and may take a `--spare` place.
- A machine isn't moved while it's overloaded, but may be once a copy has ended that. A copy is never moved.
- Later steps and "Ruled out" see a moved machine in its new cell, where it can be duplicated or moved again. The place that it left is free, and a cell that's left empty closes. The cells, moves, chart, transfers and overloads are printed as they are before the steps.
- "Ruled out" lists at most three copies that a full cell, too much work or rule 10 prevents, once the suggested steps are taken. They aren't suggestions.
- A copy is ranked among those, as "the search gave up", if the search stopped early with no copy and can't tell whether there is one. If it can't even tell whether the machine's visits can be shared, that's the reason for any cell, full or not. A copy that `--duplicates` left no turn to look for isn't listed.
- Hours are compared exactly, and printed loads are rounded up to a whole hour, or to the capacity if they fit it and that comes first.
- The same data and options always give the same cells, moves and duplicates, whatever the order of the rows.
- Names match in any case, and are shown as first spelled, looking in the list of machines, then today's floor, then the routings. They can't be blank or have control characters.
- A part's rows must agree on its quantity, and can't repeat an operation number.
- A list of machines must have each one that the routings use, once. A listed machine with no work still gets a cell.
- Columns may come in any order, and other columns and empty rows are ignored. A column that's used can't come twice. Commas, tabs, bars or semicolons separate them. With semicolons, the decimal mark is a comma.
- A quantity is from 0 to 4,294,967,295. Hours have up to nine decimal places, and a machine's yearly total can reach about 9 billion. Anything else is refused, and never rounded.

With `--today`:
- Today's floor lists every machine once, and one with no work still takes a place. With `--machines`, both list the same machines. A cell's number is from 1 to 999,999,999, and `fixed` is yes, no or blank.
- If it has no `fixed` column, a heading that contains "fixed" in any case is refused. The message quotes the first such heading.
- Today's cells may break the size limits, and they also do if they lack the `--spare` places. Cells may close or open.
- A cell in which a machine stays keeps its number. New cells are numbered on from today's highest, in order of their first machines' names, even past 999,999,999. Every section uses these numbers, and the list of cells and the chart follow their order.
- The plan seeks the fewest trips, and then the fewest moves. It may miss the best, but:
  - If today's cells meet the limits, machines move only if that saves trips.
  - With nothing fixed and no `--moves`, it has no more trips than without `--today`, unless the size limits force them to make a place for a machine with no work.
  - No moved machine could go back alone without adding trips or breaking a limit.
  - No renumbering that leaves the fixed machines their numbers needs fewer moves.
- The suggested steps come after the listed moves. After each, at most `--moves` machines are out of today's cells, so a machine that moves twice counts once, and one that's moved back doesn't count. A purchase isn't a move, and a fixed machine can be duplicated.
- The moves are listed in name order, and in full even with `--brief`. Under them, in that order, a line for each one that a step moves again names the first such step.
- A refusal blames the sizes if no cells could meet them, or else the fixed machines if they leave no layout, or else `--moves`, with the fewest that would do.
