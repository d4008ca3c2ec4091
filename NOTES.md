# Notes

## Open questions
- **May a machine with no work cost trips?** With nothing fixed and no `--moves`, a plan should have no more trips than it has without `--today`. But a machine that only today's floor lists takes a place too, and with `--min-size` above 1 there may be none for it. Six busy machines fit cells of 2 to 3 as 3 and 3, and a seventh makes that 3, 2 and 2. Rule 2 wins then, and the plan may have more trips.

## Rules that must always hold
1. Each of my machines and each of my parts is in exactly one cell.
2. No cell is smaller or larger than I allowed, even after I buy the duplicates.
3. The transfers are what I'd count by walking each piece through its routing.
4. A suggested duplicate saves trips, and just as many as it says.
5. A suggested duplicate leaves neither copy with more work than it has hours.
6. My size limits are refused only if no cells could meet them.
7. A machine's hours are the sum, over its operations, of the quantity times the hours for one piece.
8. A duplicate changes nothing in my routings but the machine of the operations that it lists, and its saving starts from the total that the one before left.
9. The listed transfers add up to the total, and none stays inside a cell.
10. I'm not told to buy a machine for a cell that already has one like it with the hours for that work.
11. A fixed machine never moves, and no more machines move than I allowed.
12. Making just the listed moves on today's floor gives the printed cells. Today's trips, and the change in them, are what I'd count by walking the routings.
13. I'm refused a plan only if no layout meets my sizes, fixed machines and moves together.

## Other rules
- A part belongs to the cell that does most of its operations. A tie goes to the one that it reaches first. A cell may have no parts of its own.
- Arriving for the first operation and leaving after the last aren't trips.
- A duplicate is worthwhile if it saves even one trip, since the planner gives no prices.
- Each duplicate has to save trips by itself, so none are weighed in pairs. No step moves work to a copy that's already suggested. A duplicate has the capacity of its original.
- A search that stops early doesn't say so, and the search for cells doesn't give up sooner to save time.
- A duplicate takes whole visits from one existing copy: all of a part's pieces, and all of its consecutive operations there. It may take all of that copy's work.
- An overloaded machine is duplicated only if the one copy ends its overload, so the copy may also take work that saves no trips. A machine whose visits can't be shared between two copies is never duplicated, and has too much work for any cell, full or not.
- "Ruled out" lists at most three copies that a full cell, too much work or rule 10 prevents, once the suggested ones are bought. They aren't suggestions.
- Hours are compared exactly, and printed loads are rounded up to a whole hour, or to the capacity if they fit it and that comes first.
- The same data and options always give the same cells, moves and duplicates, whatever the order of the rows.
- Names match in any case, and are shown as first spelled, looking in the list of machines, then today's floor, then the routings. They can't be blank or have control characters.
- A part's rows must agree on its quantity, and can't repeat an operation number.
- A list of machines must have each one that the routings use, once. A listed machine with no work still gets a cell.
- Columns may come in any order, and other columns and empty rows are ignored. A column that's used can't come twice. Commas, tabs, bars or semicolons separate them. With semicolons, the decimal mark is a comma.
- A quantity is from 0 to 4,294,967,295. Hours have up to nine decimal places, and a machine's yearly total can reach about 9 billion. Anything else is refused, and never rounded.

With `--today`:
- Today's floor lists every machine once, and one with no work still takes a place. With `--machines`, both list the same machines. A cell's number is from 1 to 999,999,999, and `fixed` is yes, no or blank.
- Today's cells may break the size limits, and they also do if they lack the `--spare` places. Cells may close or open.
- A cell in which a machine stays keeps its number. New cells are numbered on from today's highest, in order of their first machines' names, even past 999,999,999. Every section uses these numbers, and the list of cells and the chart follow their order.
- The plan seeks the fewest trips, and then the fewest moves. It may miss the best, but:
  - If today's cells meet the limits, machines move only if that saves trips.
  - With nothing fixed and no `--moves`, it has no more trips than without `--today` (but see the open question).
  - No moved machine could go back alone without adding trips or breaking a limit.
  - No renumbering that leaves the fixed machines their numbers needs fewer moves.
- Duplicates come after the moves, and aren't moves. A fixed machine can be duplicated.
- The moves are listed in name order, and in full even with `--brief`.
- A refusal blames the sizes if no cells could meet them, or else the fixed machines if they leave no layout, or else `--moves`, with the fewest that would do.
