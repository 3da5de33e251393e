# Notes

## Rules that must always hold
1. The shares and the idle drain add up to exactly what the watch drew, in whole energy units. When I
   open a row, the shares inside it add up to that row's share.
2. A saving is what I'd really get: the total, less the total of the same trace without those
   requests, lingering included. The other requests don't move. For a group, that's worked out with
   all of them gone at once.
3. No saving is negative, or larger than the share beside it. A request that's entirely covered by
   others shows no saving.
4. A gain is exactly what I'd get if the trace had been recorded with those moves, idle drain aside.
   It's never more than the saving beside it.
5. Waiting loses no work. Every wakeup keeps its length, never starts earlier, and never starts more
   than the wait later.
6. Setting a wait never changes a mark, a share, a saving or the total. Nor does it change the trace's
   length or idle drain, even if a wakeup moves past the end.
7. No request is silently dropped. A line below the header that would be a good row is counted, or
   the file is refused. A file with a mistake is refused, with the first line that's wrong.
8. Only a line that begins with `#` is a comment, and every line number that the program gives is that
   line's own number in my file, with the comments counted.
   - Below the header, such a line would be a good row if the file would load with it as the only row.
     So it's refused even if, as a row, it would list a component twice, or be too far from other
     requests.
   - Above the header, it's a comment even if it would make a good header. So any first cell that
     begins with `#` needs quotes, or a space before it.
   - A comment that isn't UTF-8 is a mistake. So is one that goes on after a lone CR, since an editor
     may show what follows as a row.
   - A file that has only comments is refused at line 1, unless one of them has a mistake of its own.
9. How an accent is encoded never changes a figure.
10. A long name never pushes a figure out of its column or costs it a digit.
11. For any row, I can read the whole of its names, however long they are, and for any wakeup, every
    task that overlaps it. Opening, scrolling and closing the box that shows them never changes the
    marks, the cursor or a figure.
12. However fast I press keys, I end on the same screen.

## Other rules

### The figures
- Times are whole milliseconds and draws are whole microwatts, so the energy unit is the nanojoule.
- A shared cost is split moment by moment. The lingering draw is split among the wakeups that would
  each have kept the component awake at that moment, whether running or lingering. The rest of the
  active draw is split among those that are running. Apart from odd nanojoules, this is the Shapley
  value.
- When a stretch of time can't be split evenly, the odd nanojoules all go to the wakeup that stays
  longest, or to the earliest of those that tie. That moves no app on the sample's radio by more than
  2 nJ. But if a 2.1 s request on the sample's heart sensor outlasts 2,000 of 100 ms that start 1 ms
  apart, it's charged 198,866 nJ, which is 57% more than an exact split. They add up like that where
  many requests overlap and the draw is small. Savings and totals aren't affected.
- Idle drain is each component's idle draw over the whole trace, even while the component is awake.
  Wakeups pay only for what's drawn above that, so one that overlaps nothing saves exactly its share.
- The order of the file's lines never changes a share or a saving.

### The files
- A request holds its component up to but not including `end_ms`, so it lasts at least 1 ms. One
  with no length is refused.
- A component's draws have to rise from idle to lingering to active, or removing a request could
  cost energy. If `linger_ms` is 0, `linger_mw` isn't used, and may be any draw.
- A trace is refused if its components, all active throughout, would draw more than 2^63 - 1 nJ.
  The message names the lines at both ends, since either may be the wrong one.
- Columns are found by name, in any order or case, and others are ignored. One that's needed can't
  be there twice. Spaces around a cell are dropped, as are plain spaces and tabs outside its quotes.
- Each row is one line. A cell may be quoted, but a line break inside it is refused, even if the column
  is ignored, since a stray quote would otherwise swallow the rows below it.
- Empty lines are skipped, but a line that has only spaces or commas is refused.
- A mistake in a file is reported before any trouble with the terminal. If neither standard input nor
  standard output is the terminal, the refusal names standard input.

### The screen
- Rows that tie are in order of their names, or for wakeups, their times.
- On a narrow screen the bar, the count and the percentage go first, and then the names. Share, Saving
  and Gain are kept, with their signs and every digit. A figure is only cut off, with `…`, if those
  columns alone don't fit. With rounded amounts, the three need 37 columns.
- The path loses its middle as a name does, as one text. Of the room beside the `…`, a third, rounded
  down, goes to the start and the rest to the end. Room is counted in screen columns. A character is
  never split, even from its accents, so either part may fall short. A wakeup's time and length aren't
  a name, and are cut off at their end if they don't fit.
- The details need a screen of 20 rows. On a trace of 20,000 requests or more, moving the cursor blanks
  them below their first line, until it has rested for a tenth of a second. They never show another
  row's figures.
- A wakeup overlaps each task that keeps its component awake at the same time, if only by lingering.
  That may be its own task. Each is listed once, in order of time. If they don't all fit on their line
  in the details, it counts them instead, as in `Line 3. Overlaps 2 tasks: press i.`
- The box that `i` opens has the row's component, app and task, as far as it has them, and a wakeup's
  line and overlaps. While a wait is set, it ends with each of the row's wakeups that moves, in order of
  their recorded times. Names wrap there. It opens at its top, and has a scrollbar if there's more.
- A wakeup only counts as moved if its start changes, so the last of a batch doesn't.
- The wait is written in seconds, as in `wait 0.5 s`, and so is the longest move in the details.

### The keys
- Marking a row that's partly marked marks the rest of it. Marks last until she clears them or quits.
- While the help, the box or the prompt is open, the table's keys do nothing. `q` quits from the help
  and the box, but not from the prompt. Where there's no row, `i` does nothing.
- The prompt that `w` opens takes digits with at most one point, as in `30`, `0.5` or `.5`. A sign, a
  space or a fourth decimal is refused, even if that's a 0. What was refused stays there to be edited.
- The wait lasts until she changes it or quits. Changing it keeps the cursor on its row, and the rows
  sorted. Turning it off while they're sorted by gain sorts them by saving.
- Esc is always a key of its own. So on most terminals, Alt with a letter acts as Esc and that letter.
