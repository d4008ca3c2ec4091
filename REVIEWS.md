# Reviews
The bugs in the two reviews below are fixed, and the owner has settled their questions. README.md gives the limits that remain.

## 2027-01-08, at bdb6610
I found two bugs, and have four questions for the owner. Below, `cellplan` is the built program.

### Bugs
**1. "Ruled out" says that two copies can't do a machine's work when they can.** Here the Mill has two jobs of 180 hours and thirty of 120, and the default 2,000 hours a year.

    awk 'BEGIN { print "part,quantity,operation,machine,hours"
      for (i = 1; i <= 32; i++) { p = "P" i "," (i <= 2 ? 180 : 120)
        print p ",10,Saw,0.1\n" p ",20,Lathe,0.1\n" p ",30,Saw,0.1\n" p ",40,Mill,1" } }' |
      cellplan --max-size 3 --spare 1 --brief

The right answer is another Mill in cell 1, saving 1,980 trips. Each Mill takes one large job and fifteen small ones, which is 1,980 hours, and cell 1 has a free place. The program printed:

    Worthwhile duplicates: none found

    Ruled out
    Machine  For cell  Saves up to  But
    Mill            1        3,960  two copies can't do all of its work

NOTES.md lets a search stop early in silence, but this reason is false. It tells the planner that a second Mill wouldn't end the overload. With 22 parts and `--capacity 1400` the copy is found, and with 24 and `--capacity 1520` it isn't. It's rare: it came up once in 6,000 drawn machines that had 20 to 60 jobs and 1.9 to 2 times their capacity.

**2. A large plan that can't be written exits with 101, and not 3.**

    test/catalog.py tmp
    cellplan tmp/routings.csv --machines tmp/machines.csv > /dev/full

README.md says that the exit code is 3 if the output was lost. The program exited with 101, the code for a panic, and "The program couldn't write its standard output and lost 64 MB of it, so it was stopped." A plan of 66 MB gave 3, and one of 74 MB gave 101. This catalog's is 147 MB.

### For the owner to decide
**1. Should a move win a tie with a purchase?** Rule 14 says that I'm not told to buy when I could move my own and save as many trips. The ticket and NOTES.md only look at moving the same machine to the same cell, so in a tie the names decide whether I buy. With `--max-size 3 --spare 1`:

    part,quantity,operation,machine,hours
    Pin,1000,10,Drill,0.1
    Pin,1000,20,Mill,0.1
    Plug,100,10,Drill,0.1
    Plug,100,20,Hone,0.1

This gives "Another Drill in cell 2 saves 100 trips a year, leaving 0", though moving the Hone saves the same 100. Rename Hone to Bore, and it gives "Moving Bore from cell 1 to cell 2 saves 100 trips a year, leaving 0". Of 392 drawn plans with `--spare` and round quantities, 16 had such a purchase. More rarely, it's the bought machine itself that could save as much by moving to a different cell.

**2. Should a purchase say when only a limit kept it from being a move?** This is NOTES.md's first open question, and I tried it. With `--min-size 2`, a Hone that shares its cell with one other machine is still bought, with "0 in cell 1" for the old one's hours. That's the ticket's complaint, and nothing says that a lower `--min-size` would save the purchase.

**3. Should a heading that's nearly `fixed` be refused?** That column is optional and other columns are ignored. So if it's headed `Fixed?`, or has a no-break space after it, machines marked yes are moved with no warning.

**4. Are long lists of steps quick enough?** On the catalog above, 100 steps took 15 s with `--max-size 8 --spare 2 --duplicates 100 --capacity 1100000`. And 1,600 took 32 s with `--min-size 2 --max-size 10 --spare 8 --duplicates 2000 --capacity 9000000`. README.md gives no times for more than the default five.

### What I tried, and found right
- *Steps.* I recounted 10,400 drawn plans step by step, with ties, zero and huge quantities, overloads, fixed machines and `--moves`. Every figure and limit held. Each step saved as much as the best duplicate, where there were few enough visits to try them all.
- *Today's floor.* For 5,000 shops of up to eight machines, the plan or the refusal matched a search of every floor.
- *Reading.* 1,500 drawn files gave the same plan however they were written: separators, quotes, notes of several lines, padding, CR LF, and the order of rows and columns. I also tried odd numbers and names, a file given twice or cut short, one replaced while in use, links, pipes, a slow reader, the plan as input and the largest options.
- *Speed.* With five steps, no run took more than about 2 s. That covers 900 drawn shops with overloads, 3,000 machines, routings of 5,000 operations, and the catalog from five very different floors.

## 2027-01-08, at 3debebc
The code is as it was, so the two bugs above still stand. I looked where that review didn't, and found no new bug. I have five more questions for the owner. The first three are gaps that README.md or NOTES.md names, and that can cost a planner something.

### For the owner to decide
**1. Should the plan say when it gave up looking for a duplicate?** README.md says that stopping early seldom costs anything, and its one example is 2% of a saving. It can cost the whole duplicate. Here the Mill has 22 jobs of 170 hours and twenty of 10.

    awk 'BEGIN { print "part,quantity,operation,machine,hours"
      for (i = 1; i <= 22; i++) print "Big" i ",170,10,Mill,1"
      for (i = 1; i <= 20; i++) { p = "P" i ",100"
        print p ",10,Saw,0.1\n" p ",20,Lathe,0.1\n" p ",30,Saw,0.1\n" p ",40,Mill,0.1" } }' |
      cellplan --max-size 3 --spare 1 --brief

Another Mill in cell 1 would end the overload, and save 1,300 of the 2,000 trips. It would take eleven large jobs and thirteen small ones, which is 2,000 hours, and leave 1,940. The program lists the overload, says "Worthwhile duplicates: none found", and rules nothing out. Unlike bug 1 above it says nothing false, so mending that bug's reason wouldn't mend this.

I drew machines with 1.8 to 2 times their capacity, from 9 to 40 large jobs of about one size and up to 150 small ones. Of 2,880 that had a worthwhile copy, 84 got none, and 26 more got one that saved less than the best. With a wider range of loads and sizes, it was 1 in 2,927.

**2. Should a purchase be dropped if a later step makes it needless?** Rule 14 says that I'm not told to buy when I could move my own and save as many trips. The ticket weighs each step by itself, and the program follows it. With `--max-size 3 --spare 1`:

    part,quantity,operation,machine,hours
    Pin,400,10,Saw,0.1
    Pin,400,20,Bore,0.1
    Pin,400,30,Saw,0.1
    Pin,400,40,Drill,0.1
    Rod,300,10,Drill,0.1
    Rod,300,20,Mill,0.1
    Rod,300,30,Hone,0.1
    Rod,300,40,Press,0.1
    Cap,50,10,Mill,0.1
    Cap,50,20,Hone,0.1
    Cap,50,30,Press,0.1
    Cap,50,40,Hone,0.1

The steps are:

    1. Another Drill in cell 1 saves 400 trips a year, leaving 350.
    2. Moving Mill from cell 2 to cell 3 saves 50 trips a year, leaving 300.

That leaves the old Drill alone in cell 2. Moving it to cell 1 and moving the Mill also leaves 300, with nothing to buy. This isn't a tie, as the earlier question 1 was. Of 18,940 drawn plans with `--spare` and a purchase, 153 ended with two like machines whose work one could do, with no more trips.

**3. Should a move and its undoing both be listed?** This is NOTES.md's second open question, and the example shop has it. With `--today example/today.csv --max-size 5 --spare 1`, "Machines to move" sends the Hone from cell 20 to a new cell 41. The first step is then "Moving Hone from cell 41 to cell 20 saves 3,840 trips a year". Nothing says that the two cancel, so a planner who works down the page moves the Hone twice for nothing. A step moved a machine back in 1,565 of 14,224 drawn plans with `--today` and `--spare`.

**4. Should a note that swallows rows get a warning?** In a file that's typed by hand, two ditto marks are the two ends of one quoted cell:

    part,quantity,operation,machine,hours,note
    Pin,100,10,Saw,1,dry
    Pin,100,20,Mill,1,"
    Pin,100,30,Hone,1,"

That's valid CSV, so the plan has "2 machines and 1 part", and the Hone's operation is lost without a word. Any rows between the two marks go too. A spreadsheet's export would quote the marks.

**5. Should names that look the same be one machine?** `CNC Mill` with a space and with a no-break space are two machines, which are printed alike. If each has 1,200 hours, the real Mill's overload isn't listed. The same goes for a doubled or a zero-width space.

### What I tried, and found right
- *Ruled out.* In 35,000 drawn plans, I recounted its lines after the steps: the three largest, their savings and their reasons. Raising `--max-size` and `--spare` by one always gave the same cells. No step left an earlier copy with no work.
- *Today's floor, on larger shops.* In 1,071 plans of up to about 100 machines, with idle and fixed ones, NOTES.md's four promises for the search held. "At least N moves" was always enough. A `--moves` just below the plan's own never gave fewer trips.
- *Known answers.* I built 4,000 shops of up to 300 machines that can have no trips, and 3,843 got none. Each of the rest needed unrelated families paired up to fill cells, with `--min-size` within one of `--max-size`.
- *Files of many pieces.* 400 drawn files of up to 10 MB gave the same plan from a file, from a pipe on one core, and through the plain reader. They had long and accented names, changes of case, and notes that look like rows and run across pieces. The catalog's plan is the same on one to four cores, and a mistake on its last line is named in a second.
- *Odd files.* CR line endings, Latin-1, a title line, bare inch marks, short rows and the wrong decimal mark are refused. A million empty rows or 16,000 empty columns do no harm.
- *Speed.* No run took more than 3 s. I tried cells of 1 to 1,000 machines, today's floor as one cell or a cell for each, a million parts, one routing of 500,000 operations, and 200,000 parts of the largest quantities.
