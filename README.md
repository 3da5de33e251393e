# Who Kept the Watch Awake

This program helps a power engineer find out what drains a smartwatch's battery. You give it a trace of
the requests that tasks made to keep a component on, such as the radio, and a table of what each
component draws. It fills the terminal with a table that you open by component, app and task, down to
single requests, which it calls wakeups.

Each row shows its **share** of the energy, and the **saving** if it alone vanished. The saving is often
much less, because someone else would have kept the radio on anyway. Amounts are in nanojoules (nJ).

## Try it
Build the program, and run it in a terminal on the sample.

    stet build
    tmp/main sample/trace.csv sample/power.csv

1. Press Enter to open the radio, which lists the apps that used it.
2. The cursor is on Music. The details below the table say that removing it saves 15.7% of the total.
   Press Space to mark it.
3. Press ↓ three times to reach Analytics. It's charged 5.6% of the total, but removing it saves
   nothing, since it only uploads while Music is fetching audio.
4. Press Space to mark it too. The line "Marked" says that removing both saves 24.4%.
5. Press `q` to quit.

| Key | What it does |
|-|-|
| ↑ ↓ PgUp PgDn Home End | Move |
| → or Enter | Open the row |
| ←, Backspace or Esc | Go back up |
| i | Open a box with the row's whole names, every task that overlaps a wakeup, and what waiting moves. The keys that move scroll it, and Esc, Enter or i closes it |
| Space | Mark or unmark the row. Marks can be on any levels and components |
| a | Mark or unmark this app or task on all components |
| c | Clear the marks |
| s | Sort by share, by saving, by gain while a wait is set, or by name or time |
| u | Switch between exact nanojoules and rounded amounts |
| w | Set the longest wait, in seconds from 0 to 86400 with up to three decimals. Enter accepts it, and Esc cancels. Nothing, or 0, turns waiting off |
| ? and q | Help, which the keys that move scroll, and quit |

## If the work only waited
A task can rarely be removed, but it can often wait and share the radio with another. While a wait is
set, each row shows its **gain**, which is how much less would be drawn if that row alone waited.

On the sample, open the radio, press `w` and enter `30`. Chat gains 1,904,844,000 nJ by moving 7 of its
8 wakeups, and `i` lists them. Mail gains 1,755,149,200. Mark both, and they gain 4,215,033,600, which
is more than the two added, since they now wait as one group. Weather's gain is -2,384,000, so waiting
can cost energy.

A group waits on each component by itself, and requests outside the group never move.
1. A wakeup stays if a request outside the group is running at its start. Lingering doesn't count.
2. Otherwise, if a request outside the group starts no more than the wait after it, it moves to the
   first such start.
3. The rest are batched. The earliest, and all of the rest that start no more than the wait after it,
   start with the last of them. That's repeated until none is left.

The gain is what's drawn above idle as recorded, less what's drawn after those moves, lingering
included, even past the trace's end.

## Your own files
Both files are CSV, in UTF-8. The trace has a line for each request, in any order, timed in whole
milliseconds by any one clock.

    # recorder 4.2
    start_ms,end_ms,component,app,task
    # Pressed play here
    0,4000,radio,Music,fetch audio
    1000,2000,radio,Mail,poll

The power table has each component's whole draw in each state, with up to three decimals. A component
is active while any request holds it, lingers for `linger_ms` after the last one, and is otherwise
idle. Leave the last two cells blank if it doesn't linger.

    component,idle_mw,active_mw,linger_mw,linger_ms
    # Measured on the bench, at 3.85 V
    radio,0.4,180,60,5000
    screen,0.9,55,,

In both, a line whose first character is `#` is a comment. It may come anywhere, and counts in every
line number that the program gives. A `#` anywhere else is ordinary text, even after only spaces.

But below the header, such a line is refused if it would be a good row, with the `#` as part of its
first cell, as `#general,Chat,radio,0,4000` is when the task comes first. Quote that cell to keep the
row, or put `#,` before it to skip it. Every other line that begins with `#` is a comment.

Names of components, apps and tasks that Unicode calls canonically equivalent are one name, in both
files, and are shown composed (NFC). So it doesn't matter how `é` is encoded.

## Limits

### In the figures
- Requests that overlap split their cost evenly, apart from odd nanojoules. Those can add up on one
  wakeup and put its share well off an exact split, as NOTES.md shows.
- Deleting a trace's first or last requests shortens it, so it has less idle drain too. Its total can
  then fall by more than their saving.
- A gain is for one simple way to wait, which may not be the best. Requests that run together are taken
  to last no longer, and work that depends on a moved request doesn't follow it.

### In the files
- A row that begins with `#` and also has a mistake is taken for a comment, and skipped without a word.
- A file that's cut short inside its last cell may still load, as if that cell were shorter.
- Names that aren't canonically equivalent are two names, even if they look the same. A difference of
  case, or a zero-width space, is enough.

### In the terminal
- Keys are read from standard input, so that has to be the terminal, and a trace can't be piped to it.
- A name that's too wide for its column loses its middle, as in `com.goo…d.apps.fitness`. So names that
  differ only in the middle may still look alike. Press `i` to read them whole.
- The box that `i` opens needs a screen of at least 3 rows, and 5 columns more than the name's widest
  character.

### In time and memory
- A million requests load in about a second and 200 MB, and each key then takes under half a second.
  If every one has an app or a task of its own, allow 400 MB and a second and a half for a key.
- While a wait is set, a key takes under a second, or about two if every request has its own task.
- Those figures are for short names. A million tasks with 90-character names took over 500 MB.
- The keys that move, and the mouse wheel, keep up even when they're held. On a large trace, the details
  are filled in only once the cursor rests.

## What's proved
`stet prove` checks these statements for every input. They're about the figures as they're worked out,
and not about how they're drawn on the screen.

When a trace loads:
- Each line below the header that isn't empty or a comment becomes exactly one wakeup, with that
  line's number in the file, comments counted. No other line becomes one.
- No line below the header that would be a good row is skipped as a comment, in either file, and the
  power table has as many components as rows. Judging whether a row is good is only tested.
- The trace runs from its first request to the end of the last lingering.
- The total is what the components drew in that time, and the shares plus the idle drain equal it
  exactly. Working these out can't overflow or panic.
- Each wakeup's share is the even split that NOTES.md describes, odd nanojoules included. It's never
  negative, or more than that request would draw above idle by itself.

Below, a *group* is the wakeups of one row, of "These rows together" or of "Marked". Whatever you have
opened, sorted or marked, and for any wait:
- A group's count and share are those of its own wakeups, and no others.
- Its saving is exactly how much less would be drawn with the whole group gone, lingering included.
  That's over the same period, so idle drain is never saved.
- No saving is negative or larger than its share. It's zero if requests outside the group are running
  on the same component whenever the group's are.
- A group's gain is exactly how much less would be drawn if it alone moved by the three rules above,
  idle drain aside. It's never more than its saving.
- Under those rules, every wakeup keeps its length, never starts earlier, and never starts more than
  the wait later.
- Setting a wait changes no mark, count, share or saving, nor the total.
- When you open a row, each of its wakeups is in exactly one of the rows inside, and their shares add
  up to its own.
- "These rows together", "Other wakeups" and "Idle drain" add up to the total.
- Marking a row, here or on all components, marks just its wakeups, or unmarks them if they were all
  marked. Only marking and clearing change the marks. A row is unmarked, partly marked or wholly
  marked as none, some or all of its wakeups are.

The proofs rest on these short definitions, which you have to read and trust.

| What's defined | Its name | Its file, in src/ |
|-|-|-|
| Which lines of a file count as rows | `lines_of`, `is_below_header` and `is_row` | sheet.stet |
| What's drawn in each millisecond, and what a saving is | `draw`, `energy` and `saving` | drain.stet |
| How that's split into shares | `share`, with the two layers of drain.stet | fair.stet |
| The three rules of waiting | `Group` | waiting.stet |
| What a gain is | `gain`, with `energy_from` of drain.stet | gains.stet |
| Which wakeups a row of the screen stands for | `is_in` and `is_in_anywhere` | breakdown.stet |
| What a group's figures are, over all components | `of_group` and `of_choice` | ledger.stet |

## What's only tested
`stet test --scripts` tries the rest on examples, and most of it on generated inputs too.

**Whether the definitions are the right ones** is tested against slow models that were written apart
from them. One follows the watch a millisecond at a time, and another applies the three rules of waiting
step by step. Shares are also compared with the Shapley value, a standard way to split a cost fairly,
but only for up to five requests whose costs divide evenly.

**Reading what's in the cells** is tested. The tests check that a good file is accepted and gives the
right times, names and draws, and that a mistake is refused with its line. They check that comments act
as empty lines do, unless they're damaged, and that a line that begins with `#` is refused just when it
would be a good row. They also check that the order of the lines changes no share, and that how a name
is encoded changes nothing.

**The screen and the keys** are tested, including the cursor and the order of the rows. The tests press
keys, read the table, the details and the box off the screen, and compare them with a slow model. They
also check that:
- Amounts are rounded rightly, and a narrow screen keeps their signs and digits.
- A long name loses just its middle, and moves no figure.
- Every name and overlap can be read whole in the box, which leaves the screen as it was.
- The help scrolls as the box does, and the prompt accepts just the waits that it should.
- The timeline in the details has the right energy in each column, never has a lower block for a higher
  draw, and adds up to its row's saving.
- Keys lead to the same screen at any pace, and the built program keeps up with every way of moving, on
  a million requests.

Reading, working out savings and gains, and the screen aren't proved free of panics, apart from making
a bar. Their arithmetic and indexes are checked as they run, so a slip there can't wrap into a wrong
number.

## The code
NOTES.md has the rules that a change has to keep. These files are in src/.

| Files | What they do |
|-|-|
| main | Loads the files that the command line names, and takes over the terminal |
| sheet, power, trace | Read the two files. sheet finds the rows and comments, and the others judge each row |
| drain, fair | Define what a component draws and how that's split, for the proofs |
| shares, savings, sweep, ledger | Work out shares, savings and totals |
| waiting, gains | Define how a group waits and what it gains, and work those out |
| breakdown, listing, explorer | Keep the tree of rows, the sorted rows that are open, and the cursor and the marks |
| view | Lays out the screen, handles the keys and opens the dialogs |
| figures_table, details | Draw the table, and the details below it |
| help, names_box, wait_prompt | Draw what's in the three dialogs |
| timeline, overlaps, moves | Work out what the details and the box say of a row |
| wording, styles | Give the whole screen its wording and its styles |
| promises | Proves the promises that are about the definitions themselves. The others are claims beside the code |
| proofs/ | Has the lemmas, which are only steps of the proofs |

The tests of x.stet are beside it, in x.tests. The others are in these files.

| Files | What they do |
|-|-|
| accents, comments, long_names and pace (.tests, in src/) | Each tests one subject that spans several modules |
| src/whole_screen.tests | Compares the table, the details and the box with the slow model |
| src/testing/model.tests | Is the slow model |
| files, examples, glyphs and screens (.tests, in src/testing/) | Give tests their files, their traces, long names, and a screen to drive |
| test/keys.stet, test/sample.stet | Name the keys and the sample's files, for tests and scripts alike |
| million_requests, held_keys and redirected (.stet, in test/) | Run the built program on a terminal, by test/player.stet |
