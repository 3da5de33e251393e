# Who Kept the Watch Awake

A full-screen terminal program that drills into a smartwatch's battery drain, by component, app, task
and wakeup. Each row shows its **share** of the energy, and the **saving** if it alone vanished.
That's often much less, because someone else would have kept the radio on anyway.

    stet build
    tmp/main sample/trace.csv sample/power.csv

Keys are read from standard input, so that has to be the terminal, and a trace can't be piped to it.

Press Enter to open the radio. Analytics is charged 5.6% of the total, but removing it saves nothing,
since it only uploads while Music is fetching audio. Removing Music saves 15.7%. Mark both with Space,
and together they save 24.4%.

| Key | What it does |
|-|-|
| ↑ ↓ PgUp PgDn Home End | Move |
| → or Enter | Open the row |
| ←, Backspace or Esc | Go back up |
| i | Open a box with the row's whole names, every task that overlaps a wakeup, and what waiting moves. The keys that move scroll it, and Esc, Enter or i closes it |
| Space | Mark or unmark the row. Marks can be on any levels and components |
| a | Mark or unmark this app or task on all components |
| c | Clear the marks |
| s | Sort by share, by saving, by gain while a wait is set, or by name or time |
| u | Switch between exact nanojoules and rounded amounts |
| w | Set the longest wait, in seconds from 0 to 86400 with up to three decimals. Enter accepts it, and Esc cancels. Nothing, or 0, turns waiting off |
| ? and q | Help, which the keys that move scroll, and quit |

A name that's too wide for its column loses its middle, as in `com.goo…d.apps.fitness`. So names that
differ only in the middle may still look alike. Press `i` to read them whole. Its box needs a screen
of at least 3 rows, and 5 columns more than the name's widest character.

## If the work only waited
A task can rarely be removed, but it can often wait and share the radio with another. While a wait is
set, each row shows its **gain**, which is how much less would be drawn if that row alone waited.

On the sample, open the radio, press `w` and enter `30`. Chat gains 1,904,844,000 nJ by moving 7 of its
8 wakeups, and `i` lists them. Mail gains 1,755,149,200. Mark both, and they gain 4,215,033,600, which
is more than the two added, since they now wait as one group. Weather's gain is -2,384,000, so waiting
can cost energy.

A group waits on each component by itself, and requests outside the group never move.
1. A wakeup stays if a request outside the group is running at its start. Lingering doesn't count.
2. Otherwise, if a request outside the group starts no more than the wait after it, it moves to the
   first such start.
3. The rest are batched. The earliest, and all of the rest that start no more than the wait after it,
   start with the last of them. That's repeated until none is left.

The gain is what's drawn above idle as recorded, less what's drawn after those moves, lingering
included, even past the trace's end. It has these limits:
- This is one simple way to wait, which may not be the best.
- Requests that run together are taken to last no longer.
- Work that depends on a moved request doesn't follow it.

## The files
Both are CSV, in UTF-8. The trace has a line for each request, in any order, timed in whole
milliseconds by any one clock.

    # recorder 4.2
    start_ms,end_ms,component,app,task
    # Pressed play here
    0,4000,radio,Music,fetch audio
    1000,2000,radio,Mail,poll

The power table has each component's whole draw in each state, with up to three decimals. A component
is active while any request holds it, lingers for `linger_ms` after the last one, and is otherwise
idle. Leave the last two cells blank if it doesn't linger.

    component,idle_mw,active_mw,linger_mw,linger_ms
    # Measured on the bench, at 3.85 V
    radio,0.4,180,60,5000
    screen,0.9,55,,

In both, a line whose first character is `#` is a comment. It may come anywhere, and counts in every
line number that the program gives. A `#` anywhere else is ordinary text, even after only spaces.

But below the header, such a line is refused if it would be a good row, with the `#` as part of its
first cell, as `#general,Chat,radio,0,4000` is when the task comes first. Quote that cell to keep the
row, or put `#,` before it to skip it. Every other line that begins with `#` is a comment. So a row
that begins with `#` and also has a mistake is skipped without a word.

Names of components, apps and tasks that Unicode calls canonically equivalent are one name, in both
files, and are shown composed (NFC). So it doesn't matter how `é` is encoded. Any other difference,
such as case or a zero-width space, makes two names, even if they look the same.

A file that's cut short inside its last cell may still load, as if that cell were shorter.

Requests that overlap split their cost evenly, apart from odd nanojoules. NOTES.md has the details.
Deleting a trace's first or last requests shortens it, so it has less idle drain too. Its total can
then fall by more than their saving.

## Time and memory
A million requests load in about a second and 200 MB, and each key then takes under half a second.
If every one has an app or a task of its own, allow 400 MB and a second and a half for a key.
While a wait is set, a key takes under a second, or about two if every request has its own task.
These figures are for short names. A million tasks with 90-character names took over 500 MB.

The keys that move, and the mouse wheel, keep up even when they're held. On a large trace, the details
are filled in once the cursor rests.

## What's proved
When a trace loads:
- Each line below the header that isn't empty or a comment becomes exactly one wakeup, with that
  line's number in the file, comments counted. No other line becomes one.
- No line below the header that would be a good row is skipped as a comment, in either file, and the
  power table has as many components as rows. Judging whether a row is good is only tested.
- The trace runs from its first request to the end of the last lingering.
- The total is what the components drew in that time, and the shares plus the idle drain equal it
  exactly. Working these out can't overflow or panic.
- Each wakeup's share is the even split that NOTES.md describes, odd nanojoules included. It's never
  negative, or more than that request would draw above idle by itself.

Below, a *group* is the wakeups of one row, of "These rows together" or of "Marked". Whatever you have
opened, sorted or marked, and for any wait:
- A group's count and share are those of its own wakeups, and no others.
- Its saving is exactly how much less would be drawn with the whole group gone, lingering included.
  That's over the same period, so idle drain is never saved.
- No saving is negative or larger than its share. It's zero if requests outside the group are running
  on the same component whenever the group's are.
- A group's gain is exactly how much less would be drawn if it alone moved by the three rules above,
  idle drain aside. It's never more than its saving.
- Under those rules, every wakeup keeps its length, never starts earlier, and never starts more than
  the wait later.
- Setting a wait changes no mark, count, share or saving, nor the total.
- When you open a row, each of its wakeups is in exactly one of the rows inside, and their shares add
  up to its own.
- "These rows together", "Other wakeups" and "Idle drain" add up to the total.
- Marking a row, here or on all components, marks just its wakeups, or unmarks them if they were all
  marked. Only marking and clearing change the marks. A row is unmarked, partly marked or wholly
  marked as none, some or all of its wakeups are.

The proofs cover the figures as they're worked out. Reading the times, names and draws from their
cells, handling keys and drawing the screen are only tested.

The proofs also rest on a few short definitions: what's drawn in each millisecond (src/drain.stet), how
that's split (src/fair.stet), which wakeups a row stands for (`is_in` and `is_in_anywhere`, in
src/breakdown.stet), and the three rules of waiting (`Group`, in src/waiting.stet).

## What's only tested
- That the definitions are the right ones. The draw is compared with a state machine, and the shares
  with the Shapley value, for up to five requests whose costs divide evenly. Where they don't, a
  share can be well off that value, as NOTES.md shows. The moves and gains are compared with a model
  that follows the three rules step by step, and runs the state machine again.
- The rest of reading: that a good file is accepted, that each cell gives the right time, name or
  draw, and that a mistake is refused with its line. Good files are generated, and so is the place
  of a mistake in a trace.
- That a trace is read or refused just as if its comments were empty lines, on generated files, and
  that a line that begins with `#` is refused just when it would load with a space before it. That
  a comment is refused if it isn't UTF-8 or goes on after a lone CR, and that the details and the box
  count comments as lines, on examples.
- All that's put on the screen, which key does what, the cursor and the order of the rows. On
  generated traces and keys, the table's exact amounts, counts, percentages, bars and sums, and the
  shares, savings, overlaps and moves in the details are read off the drawn screen and compared with a
  slow model, and so is the box of names. Rounding is tried on generated amounts.
- That keys lead to the same screen at any pace, on generated keys and pauses, and that the built
  program keeps up with every way of moving, on a million requests.
- That the help scrolls as the box does, on generated keys.
- What the prompt accepts, and that a narrow screen keeps a gain's sign and digits.
- That a long name loses just its middle and moves no figure, that every name and overlap can be read
  whole in the box, and that the box leaves the screen as it was. These are tried on generated names,
  screen sizes and keys.
- That each column of the timeline has the model's energy, that a higher draw never has a lower
  block, and that the timeline adds up to its row's saving.
- That the order of a file's lines changes no share, and that how a name is encoded changes nothing.

## What's checked as it runs
Reading, working out savings and gains, and the screen aren't proved free of panics, apart from making a bar.
Their arithmetic and indexes are checked as they run, so a slip there can't wrap into a wrong number.

## The code, in src/
| Files | What they do |
|-|-|
| sheet, power, trace | Read the two files |
| drain, fair | Define what a component draws and how that's split, for the proofs |
| shares, savings, gains, sweep, ledger | Work out shares, savings, gains and totals |
| waiting | Defines how a group waits, and works out its moves |
| breakdown, explorer | The tree of rows, the cursor and the marks |
| view, figures_table, details, names_box, overlaps, moves, wait_prompt, timeline, wording | The screen and its keys |
| proofs/ | Lemmas |
| model.tests | The slow version that tests compare with |
