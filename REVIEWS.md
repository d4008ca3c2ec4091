# Reviews

## 2027-01-08, at bdb6610
I found two bugs, and have four questions for the owner. Below, `cellplan` is the built program.

### Bugs
**1. "Ruled out" says that two copies can't do a machine's work when they can.** Here the Mill has two jobs of 180 hours and thirty of 120, and the default 2,000 hours a year.

    awk 'BEGIN { print "part,quantity,operation,machine,hours"
      for (i = 1; i <= 32; i++) { p = "P" i "," (i <= 2 ? 180 : 120)
        print p ",10,Saw,0.1\n" p ",20,Lathe,0.1\n" p ",30,Saw,0.1\n" p ",40,Mill,1" } }' |
      cellplan --max-size 3 --spare 1 --brief

The right answer is another Mill in cell 1, saving 1,980 trips. Each Mill takes one large job and fifteen small ones, which is 1,980 hours, and cell 1 has a free place. The program printed:

    Worthwhile duplicates: none found

    Ruled out
    Machine  For cell  Saves up to  But
    Mill            1        3,960  two copies can't do all of its work

NOTES.md lets a search stop early in silence, but this reason is false. It tells the planner that a second Mill wouldn't end the overload. With 22 parts and `--capacity 1400` the copy is found, and with 24 and `--capacity 1520` it isn't. It's rare: it came up once in 6,000 drawn machines that had 20 to 60 jobs and 1.9 to 2 times their capacity.

**2. A large plan that can't be written exits with 101, and not 3.**

    test/catalog.py tmp
    cellplan tmp/routings.csv --machines tmp/machines.csv > /dev/full

README.md says that the exit code is 3 if the output was lost. The program exited with 101, the code for a panic, and "The program couldn't write its standard output and lost 64 MB of it, so it was stopped." A plan of 66 MB gave 3, and one of 74 MB gave 101. This catalog's is 147 MB.

### For the owner to decide
**1. Should a move win a tie with a purchase?** Rule 14 says that I'm not told to buy when I could move my own and save as many trips. The ticket and NOTES.md only look at moving the same machine to the same cell, so in a tie the names decide whether I buy. With `--max-size 3 --spare 1`:

    part,quantity,operation,machine,hours
    Pin,1000,10,Drill,0.1
    Pin,1000,20,Mill,0.1
    Plug,100,10,Drill,0.1
    Plug,100,20,Hone,0.1

This gives "Another Drill in cell 2 saves 100 trips a year, leaving 0", though moving the Hone saves the same 100. Rename Hone to Bore, and it gives "Moving Bore from cell 1 to cell 2 saves 100 trips a year, leaving 0". Of 392 drawn plans with `--spare` and round quantities, 16 had such a purchase. More rarely, it's the bought machine itself that could save as much by moving to a different cell.

**2. Should a purchase say when only a limit kept it from being a move?** This is NOTES.md's first open question, and I tried it. With `--min-size 2`, a Hone that shares its cell with one other machine is still bought, with "0 in cell 1" for the old one's hours. That's the ticket's complaint, and nothing says that a lower `--min-size` would save the purchase.

**3. Should a heading that's nearly `fixed` be refused?** That column is optional and other columns are ignored. So if it's headed `Fixed?`, or has a no-break space after it, machines marked yes are moved with no warning.

**4. Are long lists of steps quick enough?** On the catalog above, 100 steps took 15 s with `--max-size 8 --spare 2 --duplicates 100 --capacity 1100000`. And 1,600 took 32 s with `--min-size 2 --max-size 10 --spare 8 --duplicates 2000 --capacity 9000000`. README.md gives no times for more than the default five.

### What I tried, and found right
- *Steps.* I recounted 10,400 drawn plans step by step, with ties, zero and huge quantities, overloads, fixed machines and `--moves`. Every figure and limit held. Each step saved as much as the best duplicate, where there were few enough visits to try them all.
- *Today's floor.* For 5,000 shops of up to eight machines, the plan or the refusal matched a search of every floor.
- *Reading.* 1,500 drawn files gave the same plan however they were written: separators, quotes, notes of several lines, padding, CR LF, and the order of rows and columns. I also tried odd numbers and names, a file given twice or cut short, one replaced while in use, links, pipes, a slow reader, the plan as input and the largest options.
- *Speed.* With five steps, no run took more than about 2 s. That covers 900 drawn shops with overloads, 3,000 machines, routings of 5,000 operations, and the catalog from five very different floors.
