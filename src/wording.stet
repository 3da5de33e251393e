// How places, times and amounts are written.
import unicode
import extra/tui
import ./breakdown { Place }
import ./trace { Trace }

pub fn name(loaded: Trace, place: Place) -> Text {
  match place {
    :watch => "Watch"
    :component(component) => loaded.components[component].name
    :app(_, app) => loaded.apps[app]
    :task(_, task) => loaded.tasks[task].name
    :wakeup(component, at) => {
      wakeup = loaded.components[component].wakeups[at]
      "{clock(wakeup.start)} {duration(wakeup.end - wakeup.start)}"
    }
  }
}

pub fn path(loaded: Trace, place: Place) -> Text {
  parent = place.parent(loaded) else return name(loaded, place)
  "{path(loaded, parent)} › {name(loaded, place)}"
}

// Text that's wider than `columns` loses its middle. Long names tend to begin alike, so the end
// gets two thirds of the room.
pub fn shortened(text: Str, columns: Size) -> Text {
  if tui.display_width(text) <= columns { return text }
  if columns == 0 { return "" }

  spaced = without_tabs(text)
  room = columns - 1
  "{start_within(spaced, room / 3)}…{end_within(spaced, room - room / 3)}"
}

expect [0, 1, 2, 4, 5].map(n => shortened("abcde", n)) == ["", "…", "…e", "a…de", "abcde"]

const tab_width = 8

// A tab's width depends on what's before it, so it's settled before any of that is left out.
fn without_tabs(text: Str) -> Text {
  var spaced = "", padding = 0
  for part in text.split('\t') {
    spaced.add(" ".repeat(padding))
    spaced.add(part)
    padding = tab_width - tui.display_width(part) % tab_width
  }

  spaced
}

// These measure as the screen does. unicode.truncate gives no room to a control character, but it's
// drawn as a question mark.
fn start_within(text: Str, columns: Size) -> Str {
  var end = 0, width = 0
  for character in unicode.graphemes(text) {
    width += tui.display_width(character)
    if width > columns { break }
    end += character.size
  }

  text[..end]
}

fn end_within(text: Str, columns: Size) -> Str {
  var start = text.size, width = 0
  while start > 0 {
    previous = unicode.grapheme_start(text, start - 1)
    width += tui.display_width(text[previous..start])
    if width > columns { break }
    start = previous
  }

  text[start..]
}

// A time since the trace began.
pub fn clock(ms: Int) -> Text {
  seconds = ms / 1000
  "{seconds / 3600}:{(seconds / 60 % 60).zero_pad(2)}:{(seconds % 60).zero_pad(2)}.{(ms % 1000).zero_pad(3)}"
}

expect clock(0) == "0:00:00.000" and clock(90_061_007) == "25:01:01.007"

pub fn duration(ms: Int) -> Text {
  if ms < 1000 { return "{ms} ms" }
  in_seconds(ms)
}

pub fn in_seconds(ms: Int) -> Text { "{Thousandths.units(ms).text().without_trailing_zeros()} s" }

pub fn draw(microwatts: Int) -> Text {
  "{Thousandths.units(microwatts).text().without_trailing_zeros()} mW"
}

type Thousandths = Decimal(3)

expect [999, 1000, 1250, 100_000].map(duration) == ["999 ms", "1 s", "1.25 s", "100 s"]

// Only exact amounts are sure to add up on the screen.
pub table Units | other: Units {
  exact         | :rounded
  rounded       | :exact
}

pub fn energy(nanojoules: Int, units: Units) -> Text {
  if nanojoules < 0 { return "-{energy(-nanojoules, units)}" }
  if units is :exact { return nanojoules.with_commas() }
  if nanojoules < 1000 { return "{nanojoules} nJ" }

  // This takes the first unit in which the amount rounds to less than 1,000.
  var scale = 1000
  for unit in ["µJ", "mJ", " J", "kJ", "MJ", "GJ"] {
    hundredths = nanojoules.mul_div(100, scale, :half_even) else panic("it's made smaller")
    if hundredths < 100_000 { return "{Hundredths.units(hundredths)} {unit}" }
    scale *= 1000
  }

  panic("an Int holds less than 10 GJ")
}

pub fn energy_with_unit(nanojoules: Int, units: Units) -> Text {
  amount = energy(nanojoules, units)
  if units is :exact { "{amount} nJ" } else { amount.replace("  ", " ") }
}

type Hundredths = Decimal(2)

expect energy(1_234_567, :exact) == "1,234,567"
expect Units.all.map(units => energy(-1_234_567, units)) == ["-1,234,567", "-1.23 mJ"]

expect [0, 999, 1000, 999_994, 999_996, 2_500_000_000, Int.max_value()].map(
  n => energy(n, :rounded)
) == ["0 nJ", "999 nJ", "1.00 µJ", "999.99 µJ", "1.00 mJ", "2.50  J", "9.22 GJ"]

// Only nothing is written as 0%.
pub fn percent(part: Int, whole: Int) -> Text {
  require 0 <= part <= whole

  if part == 0 { return "0%" }
  tenths = part.mul_div(1000, whole, :half_even) else panic("a part is no more than the whole")
  if tenths == 0 { "<0.1%" } else { "{tenths / 10}.{tenths % 10}%" }
}

expect percent(0, 0) == "0%" and percent(1, 9999) == "<0.1%" and percent(2, 3) == "66.7%"
expect percent(Int.max_value(), Int.max_value()) == "100.0%"
