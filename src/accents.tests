// A name is one name, however its accents are encoded.
import random
import /test/keys { enter }
import ./testing/examples
import ./testing/files {
  mistake_in, power_file, power_header, read_files, trace_file, trace_header,
}
import ./testing/model { Requests }
import ./testing/screens { screen_after }
import ./trace

test "an accent that's written two ways is one name, which is composed" {
  found =
    examples.with_small_powers("0,9,radio,Cafe\u{301},cafe\u{301}\n0,9,radio,Caf\u{e9},caf\u{e9}")
  expect found.apps == ["Caf\u{e9}"] and found.tasks == [trace.Task { app: 0, name: "caf\u{e9}" }]
}

test "any other difference makes two names" {
  other = each("mail", "Mail\u{200b}", "M\u{e1}il", "\u{ff2d}ail", "\u{41c}ail")
  expect examples.with_small_powers("0,9,radio,Mail,a\n0,9,radio,{other},a").apps == ["Mail", other]
}

fn apps_at_once(first: Str, second: Str) -> List<Text> {
  loaded = examples.with_sample_powers("0,1000,radio,{first},a\n0,1000,radio,{second},a")

  screen_after(enter, loaded).lines()[2..4]
}

test "an app doesn't hide its own saving by writing its accent two ways" {
  expect apps_at_once("Caf\u{e9}", "Cafe\u{301}")
    == ["Caf\u{e9} 2 477,600,000 97.6% 477,600,000", ""]
}

test "a zero-width space makes another app" {
  expect apps_at_once("Mail", "Mail\u{200b}").all(line => line.ends_with(" 1 238,800,000 48.8% 0"))
}

test "a request finds its component, however each file writes the accent" {
  loaded =
    read_files(trace_file("0,1000,cam\u{e9}ra,Mail,a"), power_file("came\u{301}ra,0.4,180,60,5000"))

  lines = screen_after("", loaded).lines()
  expect lines[2].starts_with("cam\u{e9}ra 1 ") and lines.has("= Total 480,000,000 100.0%")
}

test "a component can't be listed twice by writing its accent two ways" {
  (first, second) = each(("\u{e9}", "e\u{301}"), ("e\u{301}", "\u{e9}"))
  expect mistake_in(powers: power_file("cam{first}ra,1,2,,\ncam{second}ra,1,2,,"))
    == "3: cam\u{e9}ra is listed twice"
}

// Each list has canonically equivalent spellings from the Unicode standard, with the composed
// first.
const spellings: List<List<Text>> = [
  ["\u{e9}", "e\u{301}", "e\u{341}"],
  ["\u{c5}", "A\u{30a}", "\u{212b}"],
  ["\u{1ead}", "a\u{323}\u{302}", "a\u{302}\u{323}", "\u{e2}\u{323}", "\u{1ea1}\u{302}"],
  ["\u{d55c}", "\u{1112}\u{1161}\u{11ab}", "\u{d558}\u{11ab}"],
  ["\u{915}\u{93c}", "\u{958}"],
  ["K", "\u{212a}"],
  ["f"],
]

// Writes both files, asking `spell` for each name by its position in `spellings`, and reads them.
fn read_spelled(requests: Requests, spell: fn(Size) -> Text) -> trace.Trace {
  var powers = Text(power_header), rows = Text(trace_header)
  for component in 0..3 { powers.add("\n{spell(component)},1,3,2,4") }
  for request in requests {
    rows.add("\n{request.start},{request.start + request.length},{spell(request.component)},")
    rows.add("{spell(request.app)}{spell(request.app + 3)},{spell(request.task + 4)}")
  }

  read_files(rows, powers)
}

test "how a name is encoded never changes what's read" (requests: Requests, seed: Int) {
  var rng = random.new(seed)
  composed = read_spelled(requests, at => spellings[at][0])
  expect read_spelled(requests, at => spellings[at][rng.below(spellings[at].size)]) == composed
  expect composed.components.map(part => part.name) == spellings[..3].map(ways => ways[0])
}
