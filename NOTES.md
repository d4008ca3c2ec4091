# Notes

## Open questions
- **Does a duplicate count toward its cell's size?** The spec says that size limits always hold, so it does, and a full cell gets no duplicate. `--spare` keeps places free for them.
- **When is a machine overloaded?** The spec gives no capacities. "Machine hours" is read as hours for each piece at each operation, and a machine has 2,000 hours a year unless the planner says otherwise. A duplicate has the capacity of its original.

## Rules that must always hold
1. Each of my machines and each of my parts is in exactly one cell.
2. No cell is smaller or larger than I allowed, even after I buy the duplicates.
3. The transfers are what I'd count by walking each piece through its routing.
4. A suggested duplicate saves trips, and just as many as it says.
5. A suggested duplicate leaves neither copy with more work than it has hours.
6. My size limits are refused only if no cells could meet them.
