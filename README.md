# Who Kept the Watch Awake

A full-screen terminal program that drills into a smartwatch's battery drain, by component, app, task
and wakeup. Each row shows its **share** of the energy, and the **saving** if it alone vanished.
That's often much less, because someone else would have kept the radio on anyway.

    stet build
    tmp/main sample/trace.csv sample/power.csv

Press Enter to open the radio. Analytics is charged 5.6% of the total, but removing it saves nothing,
since it only uploads while Music is fetching audio. Removing Music saves 15.7%. Mark both with Space,
and together they save 24.4%.

| Key | What it does |
|-|-|
| ↑ ↓ PgUp PgDn Home End | Move |
| → or Enter | Open the row |
| ←, Backspace or Esc | Go back up |
| Space | Mark or unmark the row. Marks can be on any levels and components |
| a | Mark or unmark this app or task on all components |
| c | Clear the marks |
| s | Sort by share, by saving, or by name or time |
| u | Switch between exact nanojoules and rounded amounts |
| ? and q | Help and quit |

## The files
Both are CSV, in UTF-8. The trace has a line for each request, in any order, timed in whole
milliseconds by any one clock.

    start_ms,end_ms,component,app,task
    0,4000,radio,Music,fetch audio
    1000,2000,radio,Mail,poll

The power table has each component's whole draw in each state, with up to three decimals. A component
is active while any request holds it, lingers for `linger_ms` after the last one, and is otherwise
idle. Leave the last two cells blank if it doesn't linger.

    component,idle_mw,active_mw,linger_mw,linger_ms
    radio,0.4,180,60,5000
    screen,0.9,55,,

Requests that overlap split their cost evenly. NOTES.md has the details. A million requests load in
about a second and 200 MB, and each key then takes under half a second.

## What's proved
These hold for any loaded trace, against src/drain.stet, which defines the draw in each millisecond.
- The total is what the components drew, and the wakeups' shares plus the idle drain equal it exactly.
- Splitting a component's wakeups into groups loses none of their shares.
- The saving worked out for any group of wakeups, on one component or several, is exactly how much
  less would be drawn with all of them gone, lingering included.
- That saving is never negative, and it's zero if other requests entirely cover the group's.

## What's only tested
- Which wakeups belong to each row and to the marks. Every row's saving, and the marks' after any
  keys, is compared with a slow second run of generated traces.
- That shares are fair (they match the Shapley value, where it divides evenly), that none is
  negative, and that no saving is larger than its share.
- Reading the files, the timeline, and all that's put on the screen.

That nothing overflows or panics isn't proved. Arithmetic is checked as it runs, and a trace whose
energy might not fit in 64 bits is refused when it's read.

## The code, in src/
| Files | What they do |
|-|-|
| sheet, power, trace | Read the two files |
| drain | Defines what a component draws, for the proofs |
| shares, savings, ledger | Work out shares, savings and totals |
| breakdown, explorer | The tree of rows, the cursor and the marks |
| view, figures_table, details, timeline, wording | The screen and its keys |
| model.tests | The slow version that tests compare with |
