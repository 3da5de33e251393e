// Generates long names. What's expected of them comes from the widths in the table below, and never
// from the program's own way of measuring.
import random
import /test/keys { enter, home }
import ../trace { Trace }
import ./files { power_file, read_files, trace_header }
import ./screens { Screen, screen_after }

// One character as she sees it. A tab is drawn as spaces, up to the next multiple of 8 columns.
pub table Glyph | written: Str | drawn: Str | width: Size {
  capital       | "W"          | "W"        | 1
  a             | "a"          | "a"        | 1
  t             | "t"          | "t"        | 1
  c             | "c"          | "c"        | 1
  h             | "h"          | "h"        | 1
  digit         | "7"          | "7"        | 1
  slash         | "/"          | "/"        | 1
  space         | " "          | " "        | 1
  arrow         | "›"          | "›"        | 1
  wide          | "漢"         | "漢"       | 2
  accented      | "q\u{301}"   | "q\u{301}" | 1
  composing     | "e\u{301}"   | "\u{e9}"   | 1
  flag          | "🇩🇪"         | "🇩🇪"       | 2
  thumb         | "👍🏽"         | "👍🏽"       | 2
  escape        | "\x1b"       | "?"        | 1
  separator     | "\u{2028}"   | "?"        | 1
  tab           | "\t"         | " "        | 1
}

// Spaces around a cell are dropped, so a name begins and ends with something else. A generated list
// would seldom be long enough.
pub fn any_name(edit rng: random.Rng, longest: Size) -> List<Glyph> {
  middle = List.filled_by(rng.below(longest), _ => Glyph.all[rng.below(Glyph.all.size)])
  [Glyph.c] + middle + [Glyph.digit]
}

pub fn written(name: [Glyph]) -> Text { name.map(glyph => glyph.written).join("") }

pub fn drawn(name: [Glyph]) -> Text { name.map(glyph => glyph.drawn).join("") }

pub fn width(name: [Glyph]) -> Int { name.sum(glyph => glyph.width) }

pub data Names { component: Text = "c", app: Text = "a", task: Text = "t" }

// Each request is on the first one's component, and overlaps all the others.
pub fn trace_named(requests: [Names]) -> Trace {
  powers = power_file("{requests[0].component},1,900,,")
  var text = "{trace_header}\n"
  for at, names in requests {
    text.add("{at},{9000 - at},{requests[0].component},{names.app},{names.task}\n")
  }

  read_files(text, powers)
}

pub type FewOthers = Int where 1 <= it <= 4

// The first request is the longest, so its app, its task and its wakeup are each the top row. Each
// of the other tasks overlaps it twice.
pub fn at_overlapped_wakeup(others: [List<Glyph>], size: (Int, Int)) -> Screen {
  once = List.filled_by(others.size, at => Names { app: "b", task: "{written(others[at])}{at}" })
  screen_after("{enter}ss{home}{enter}{enter}", trace_named([Names {}] + once + once), size)
}
