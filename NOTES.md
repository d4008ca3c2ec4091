# Notes

## Open questions
- **Does a duplicate count toward its cell's size?** The spec says that size limits always hold, so it does, and a full cell gets no duplicate. `--spare` keeps places free for them.
- **When is a machine overloaded?** The spec gives no capacities. "Machine hours" is read as hours for each piece at each operation, and a machine has 2,000 hours a year unless the planner says otherwise. A duplicate has the capacity of its original.
- **May a comparison pass over parts that can't be alike?** The spec says that every part is compared with every other, using SIMD. Every part still gets its exact score against all of the others, but a bound settles whole blocks of them without a look at each, and parts with the same machines are compared once.
- **Should a plan move work to a copy that it has already bought?** A later duplicate can make that worthwhile. For now the trips stay in the total, and "Ruled out" may say that the one that's there has the hours. The alternative is a step in the plan that buys nothing.
- **Should duplicates be weighed in pairs?** Each has to save trips by itself. So a part that leaves its cell for two machines in a row, both in one other cell, gets no suggestion, though copies of both would keep it home.
- **Should a plan say when the search for a duplicate stopped early?** It's silent now, and may show a smaller saving than the best, or none. README.md says when that can happen.
- **May the search for cells give up sooner?** A thousand machines with no families, in cells of 12 or more, take from 20 seconds to over a minute. A limit on its work would be quicker, but would leave more trips.

## Rules that must always hold
1. Each of my machines and each of my parts is in exactly one cell.
2. No cell is smaller or larger than I allowed, even after I buy the duplicates.
3. The transfers are what I'd count by walking each piece through its routing.
4. A suggested duplicate saves trips, and just as many as it says.
5. A suggested duplicate leaves neither copy with more work than it has hours.
6. My size limits are refused only if no cells could meet them.
7. A machine's hours are the sum, over its operations, of the quantity times the hours for one piece.
8. A duplicate changes nothing in my routings but the machine of the operations that it lists, and its saving starts from the total that the one before left.
9. The listed transfers add up to the total, and none stays inside a cell.
10. I'm not told to buy a machine for a cell that already has one like it with the hours for that work.

## Other rules
- A part belongs to the cell that does most of its operations. A tie goes to the one that it reaches first. A cell may have no parts of its own.
- Arriving for the first operation and leaving after the last aren't trips.
- A duplicate is worthwhile if it saves even one trip, since the planner gives no prices.
- A duplicate takes whole visits from one existing copy: all of a part's pieces, and all of its consecutive operations there. It may take all of that copy's work.
- An overloaded machine is duplicated only if the one copy ends its overload, so the copy may also take work that saves no trips. A machine whose visits can't be shared between two copies is never duplicated, and has too much work for any cell, full or not.
- "Ruled out" lists at most three copies that a full cell, too much work or rule 10 prevents, once the suggested ones are bought. They aren't suggestions.
- Hours are compared exactly, and printed loads are rounded up to a whole hour, or to the capacity if they fit it and that comes first.
- The same data and options always give the same cells and duplicates, whatever the order of the rows.
- Names match in any case, and are shown as first spelled. They can't be blank or have control characters.
- A part's rows must agree on its quantity, and can't repeat an operation number.
- A list of machines must have each one that the routings use, once. A listed machine with no work still gets a cell.
- Columns may come in any order, and other columns and empty rows are ignored. A column that's used can't come twice. Commas, tabs, bars or semicolons separate them. With semicolons, the decimal mark is a comma.
- A quantity is from 0 to 4,294,967,295. Hours have up to nine decimal places, and a machine's yearly total can reach about 9 billion. Anything else is refused, and never rounded.
