# Reviews

## 2027-01-08, of 0357ca9
**No bug was found.**

### What was tried
All of it was on the built program, in a terminal.
- 300 random pairs of files, with ties, comments, CR LF and byte order marks, and 50 random keys on
  each. The table's counts, shares, savings, gains, marks and order, the line numbers, and the box's
  overlaps and moves all matched a model that was written for this review.
- About 70 odd files: signs, exponents and commas in numbers, stray quotes, lone CRs, UTF-16, control
  characters, a row twice, one trace after another, files cut short, and times near 2^63. Also a link,
  a pipe, and a file replaced while in use.
- A million requests in six shapes, among them all tied, each with its own app or task, and 2,000
  components. Loading took 0.6 to 1.8 s, a key at most 1.9 s, and memory at most 420 MB.
- Every width from 28 to 99, screens as short as 3 rows, long and wide names, resizing, the mouse,
  Ctrl-Z, and the edges of what the prompt accepts.

### For the owner to decide
These follow the ticket or NOTES.md, but could mislead a user. The worst is first. Unless it says
otherwise, the power table's row is `radio,0.4,180,60,5000`, and amounts are in nanojoules.

1. **A request whose first cell begins with `#` is skipped without a word.** Columns may come in any
   order, so that cell may be a name or a note.

       task,app,component,start_ms,end_ms
       #general sync,Chat,radio,0,4000
       poll,Mail,radio,1000,2000

   Chat is missing, the total is 480,000,000, and Mail saves 477,600,000. With a space before the `#`,
   the total is 1,020,000,000 and Mail saves 0. The ticket asks for this, and it lets her comment a row
   out. Should the program say how many comments would have made good rows?
2. **A file that's cut short inside its last cell can still load.** With the one request
   `0,1000,radio,A,b`, a power table that ends at `radio,0.4,180,60,50` gives a total of 183,000,000,
   where the whole table gives 480,000,000. A trace that's cut inside a task's name gets a new task.
   The only sign is the missing line break, which the ticket allows. Should that get a warning?
3. **Deleting a row's requests from the file can lower the total by more than its saving.** With
   `0,1000,radio,Mail,poll` and `60000,61000,radio,Chat,x`, Chat saves 477,600,000. Delete its line, and
   the total falls by 501,600,000, since the trace is now a minute shorter and has less idle drain. The
   saving is right for a fixed period, but she can't give that period, so she can't compare two
   recordings' totals. Should she be able to?
4. **Odd nanojoules can add up on one wakeup.** The case in NOTES.md is as it says: the long request on
   the heart sensor is charged 198,866, where an exact split gives 126,320. That's 0.5% of that trace's
   total, and no saving changes. Is that close enough?
