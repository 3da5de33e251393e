// The power table, which says what each component draws.
import ./sheet { Sheet }

type Milliwatts = Decimal(3)

// A component draws `active` while any request holds it, then `lingering` for `linger_ms`, and
// `idle` otherwise. Each is its whole draw in that state, in microwatts.
pub data Power { idle: Int, lingering: Int, active: Int, linger_ms: Int }
  where 0 <= idle <= lingering <= active and linger_ms >= 0

pub type PowerTable = Map<Text, Power>

const columns = ["component", "idle_mw", "active_mw", "linger_mw", "linger_ms"]

pub fn read_table(file: [u8]) -> PowerTable {
  // No row is dropped: there's a component for each line below the header that isn't empty or a
  // comment, and any line there that would be a good row is one of those.
  spec lines = sheet.lines_of(file)
  claim if succeeds { result.size == sheet.row_count(lines) }
  claim if succeeds {
    every line: Size {
      if sheet.is_below_header(lines, line)
          and Sheet.open(file, columns).would_be_row(line, is_component) returns true {
        sheet.is_row(lines, line)
      }
    }
  }

  var powers = PowerTable()
  var rows = Sheet.open(file, columns)
  spec opened = rows
  while rows.read_next_row(is_component) {
    invariant rows.lines == lines and rows.names == opened.names
    invariant every line: Size {
      if line <= rows.line
          and sheet.is_below_header(lines, line)
          and opened.would_be_row(line, is_component) {
        sheet.is_row(lines, line)
      }
    }

    (name, draws) = read_component(rows.row(), above: powers)
    powers[name] = draws
  }

  powers
}

// Every check of a row is made here. `above` has the components of the rows above it.
fn read_component(row: sheet.Row, above: PowerTable) -> (Text, Power) {
  name = row.name("component")
  if above.has(name) { fail row.mistake("{name} is listed twice") }
  (name, read_power(row))
}

// Whether the row would be accepted if it were the only one.
fn is_component(row: sheet.Row) -> Bool {
  _ = read_component(row, above: PowerTable()) catch _ { return false }
  true
}

fn read_power(row: sheet.Row) -> Power {
  idle = microwatts(row, "idle_mw")
  active = microwatts(row, "active_mw")
  if active < idle { fail row.mistake("active_mw is below idle_mw") }

  // A component that doesn't linger may leave both cells blank.
  if row.cell("linger_mw").is_empty() and row.cell("linger_ms").is_empty() {
    return Power { idle, lingering: idle, active, linger_ms: 0 }
  }

  lingering = microwatts(row, "linger_mw")
  linger_ms = row.milliseconds("linger_ms")
  if linger_ms == 0 { return Power { idle, lingering: idle, active, linger_ms } }
  if not idle <= lingering <= active {
    fail row.mistake("linger_mw has to be between idle_mw and active_mw")
  }

  Power { idle, lingering, active, linger_ms }
}

fn microwatts(row: sheet.Row, column: Str) -> Int {
  if Milliwatts.read(row.cell(column)) is some(draw) and draw >= 0 { return draw.units }
  fail row.mistake("{column} has to be a number of milliwatts, 0 or more, with up to 3 decimals")
}
