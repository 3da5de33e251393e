# Reviews

## 2027-01-08, of 0357ca9
**No bug was found.**

### What was tried
All of it was on the built program, in a terminal.
- 300 random pairs of files, with ties, comments, CR LF and byte order marks, and 50 random keys on
  each. The table's counts, shares, savings, gains, marks and order, the line numbers, and the box's
  overlaps and moves all matched a model that was written for this review.
- About 70 odd files: signs, exponents and commas in numbers, stray quotes, lone CRs, UTF-16, control
  characters, a row twice, one trace after another, files cut short, and times near 2^63. Also a link,
  a pipe, and a file replaced while in use.
- A million requests in six shapes, among them all tied, each with its own app or task, and 2,000
  components. Loading took 0.6 to 1.8 s, a key at most 1.9 s, and memory at most 420 MB.
- Every width from 28 to 99, screens as short as 3 rows, long and wide names, resizing, the mouse,
  Ctrl-Z, and the edges of what the prompt accepts.

### For the owner to decide
These follow the ticket or NOTES.md, but could mislead a user. The worst is first. Unless it says
otherwise, the power table's row is `radio,0.4,180,60,5000`, and amounts are in nanojoules.

1. **A request whose first cell begins with `#` is skipped without a word.** Columns may come in any
   order, so that cell may be a name or a note.

       task,app,component,start_ms,end_ms
       #general sync,Chat,radio,0,4000
       poll,Mail,radio,1000,2000

   Chat is missing, the total is 480,000,000, and Mail saves 477,600,000. With a space before the `#`,
   the total is 1,020,000,000 and Mail saves 0. The ticket asks for this, and it lets her comment a row
   out. Should the program say how many comments would have made good rows?
2. **A file that's cut short inside its last cell can still load.** With the one request
   `0,1000,radio,A,b`, a power table that ends at `radio,0.4,180,60,50` gives a total of 183,000,000,
   where the whole table gives 480,000,000. A trace that's cut inside a task's name gets a new task.
   The only sign is the missing line break, which the ticket allows. Should that get a warning?
3. **Deleting a row's requests from the file can lower the total by more than its saving.** With
   `0,1000,radio,Mail,poll` and `60000,61000,radio,Chat,x`, Chat saves 477,600,000. Delete its line, and
   the total falls by 501,600,000, since the trace is now a minute shorter and has less idle drain. The
   saving is right for a fixed period, but she can't give that period, so she can't compare two
   recordings' totals. Should she be able to?
4. **Odd nanojoules can add up on one wakeup.** The case in NOTES.md is as it says: the long request on
   the heart sensor is charged 198,866, where an exact split gives 126,320. That's 0.5% of that trace's
   total, and no saving changes. Is that close enough?

## 2027-01-08, a second review, of 16cbd58
**One bug was found, and it's in speed.** No figure was wrong.

### The bug
**On a large trace, holding ↓ freezes the screen, and half a minute of it takes up to two minutes.**

Input: a million requests from 1,000 apps, with sample/power.csv, on a screen of 80 by 24.

    awk 'BEGIN { print "start_ms,end_ms,component,app,task"
      for (i = 0; i < 1000000; i++) print i*600 "," i*600+900 ",radio,app" i%1000 ",sync" }' > trace.csv

Press Enter to open the radio, and hold ↓, which here repeated 30 times a second.

The right answer: the cursor can be seen to move, and stops about when she lets go. Otherwise she can't
tell when to let go. The work is small, since End reaches the last row in 0.15 s, and on a screen of 19
rows the same keys never fall behind.

What it did:

| ↓ held for | The cursor stopped after | Longest time with nothing drawn |
|-|-|-|
| 10 s | 32 s | 17 s |
| 30 s | 89 s | 51 s |
| 30 s, with a wait of 30 | 120 s | 64 s |

Ctrl-C waits its turn too: pressed at the end of the 10 s, it took another 19 s. With 300 apps, 100
notches of the mouse wheel took 10 s. Each key alone is within the README's half second, and with
100,000 requests the screen keeps up.

### What was tried
All of it was on the built program, in a terminal, and it's what the review above left out.
- About 6,000 screens of 200 random traces, against a model that was written for this review: the
  details' verdict, "On all components", the timeline's three lanes and its times, and the cursor's
  row's percentage and rounded amounts. All matched, but for one block in a timeline's short last
  column, which was an eighth too high.
- 1,200 random keys, clicks and turns of the wheel in long lists. The cursor was always in view. Keys
  and the mouse changed nothing behind the help, the box or the prompt.
- Paging through the box both ways, which skipped no word, a box of a million overlaps, and names of up
  to 1 MB. Pasting and editing in the prompt.
- Names with emoji, flags, accents, tabs, escape codes and right-to-left text. None moved a figure.
- Signals, a closed terminal, redirected input and output, odd arguments, and odd values of TERM. A
  signal or Ctrl-C always left the terminal as it had been.
- A byte order mark after a comment, NULs at the end of a file, and half-blank lingering cells.

### For the owner to decide
The worst is first. The power table's row is `radio,0.4,180,60,5000`, and amounts are in nanojoules.

1. **Names that look the same can be two apps, and each then hides the other's saving.** Give
   `0,1000,radio,Café,a` twice, once with `é` as U+00E9 and once as `e` and U+0301. There are two rows
   called Café, and each saves 0. Spelled alike, there's one, which saves 477,600,000. A zero-width space
   splits a name too. NOTES.md says that names have to match exactly. Should these count as one name?
2. **Long names go past the README's limits for a million tasks,** which are 400 MB and a second and a
   half for a key, or about two with a wait. With 90-character names of Android jobs, it took 520 MB and
   2.1 s, or 2.9 s to set a wait. With Russian names of 55 letters, it took 555 MB, 3.0 s and 3.8 s. Is
   that fast enough? If so, the README should say that its figures are for short names.
3. **A trace can't be piped in, and the refusal doesn't say why.** `cat trace.csv | tmp/main /dev/stdin
   power.csv` ends with `can't use the terminal: the path or the operation is invalid`. So does any run
   whose standard input isn't the terminal. Nothing promises that it works. Should it?
