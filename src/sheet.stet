// Reads the CSV files that the user gives us, and says where their mistakes are.
import csv
import unicode

pub data Mistake { line: Size, message: Text }

// A file whose header has been read. Each row is one line. If a quoted cell could run on, as CSV
// usually allows, a stray quote would swallow the rows below it. `line` is the one that was read
// last.
pub unique type Sheet {
  pub readonly lines: List<[u8]>,
  pub readonly names: List<Text>,
  pub readonly line: Size,
  reader: csv.LineReader,
}

pub type Row { pub readonly line: Size, names: [Text], cells: [Text] }

const byte_order_mark = "\u{feff}"

const csv_options = csv.Options {
  leniency: csv.Leniency { trim_around_quotes: true },
  max_row_bytes: Size.largest(),  // The whole file is in memory already.
}

pub spec fn lines_of(file: [u8]) -> [[u8]] {
  (file.strip_prefix(byte_order_mark) else file).line_list()
}

// Whether a line is neither empty nor a comment.
spec fn has_cells(line: [u8]) -> Bool { line.size > 0 and line[0] != '#' }

// Whether the line with this number is below the header, which is the first that has cells.
pub spec fn is_below_header(lines: [[u8]], line: Int) -> Bool {
  1 <= line <= lines.size and any above in 0..line - 1 { has_cells(lines[above]) }
}

pub spec fn is_row(lines: [[u8]], line: Int) -> Bool {
  is_below_header(lines, line) and has_cells(lines[line - 1])
}

pub spec fn row_count(lines: [[u8]]) -> Int { max(lines.count(line => has_cells(line)) - 1, 0) }

spec fn Sheet.has_read_header(self) -> Bool {
  @line <= @lines.size and any above in 0..@line { has_cells(@lines[above]) }
}

fn begins_with_hash(line: [u8]) -> Bool { line.first() == '#' }

// The header has to name each of `columns` once, in any order, and may name others too.
pub fn Sheet.open(file: [u8], columns: [Str]) -> Sheet {
  from file
  require not columns.is_empty()
  claim if succeeds { result.lines == lines_of(file) }
  claim if succeeds { result.has_read_header() }

  // It stops at the header, so all of the rows are still to come.
  claim if succeeds {
    row_count(result.lines[..result.line]) == 0 and not is_below_header(result.lines, result.line)
  }

  lines = (file.strip_prefix(byte_order_mark) else file).lines()
  header = lines.find_where(bytes => not bytes.is_empty() and not begins_with_hash(bytes))
  for above, bytes in lines[..header else lines.size] {
    if begins_with_hash(bytes) { check_comment(bytes, above + 1) }
  }

  at = header else fail missing_column(1, columns[0])
  line = at + 1
  var reader = csv.line_reader_with(csv_options)
  read_cells(edit reader, lines[at], line, [])
  names = reader.row.map(name => unicode.trim(name).lower_ascii())
  for column in columns {
    count = names.count(name => name == column)
    if count == 0 { fail missing_column(line, column) }
    if count > 1 { fail malformed(line, :duplicate_column) }
  }

  Sheet { lines, names, line, reader }
}

const row_or_comment = `this could be a row or a comment: quote its first cell to keep it, or put "#," before it to skip it`

// Reads the next `row`, or returns false at the file's end. It checks each line on the way, so
// mistakes are found in the file's order. One that begins with # is refused if it would be a good
// row, which `is_good` judges, and is otherwise a comment.
pub fn Sheet.read_next_row(edit self, is_good: fn(Row) -> Bool) -> Bool {
  proved require @has_read_header()
  claim @lines == old @lines and @names == old @names and @has_read_header()
  claim if succeeds {
    if result { @line > old @line and is_row(@lines, @line) } else { @line == @lines.size }
  }

  // It passes over no row, and no line that would be a good one.
  claim if succeeds {
    every passed: Size {
      if old @line < passed <= @line and not (result and passed == @line) {
        not is_row(@lines, passed) and not @would_be_row(passed, is_good)
      }
    }
  }

  claim if succeeds {
    row_count(@lines[..@line]) == row_count(@lines[..old @line]) + Int(result)
  }

  while @line < @lines.size {
    invariant every passed: Size {
      if old @line < passed <= @line {
        not is_row(@lines, passed) and not @would_be_row(passed, is_good)
      }
    }

    invariant @lines[..@line].count(each => has_cells(each))
      == @lines[..old @line].count(each => has_cells(each))

    @line += 1
    bytes = @lines[@line - 1]
    if begins_with_hash(bytes) {
      if @would_be_row(@line, is_good) { fail Mistake { line: @line, message: row_or_comment } }
      check_comment(bytes, @line)
    } else if not bytes.is_empty() {
      read_cells(edit @reader, bytes, @line, @names)
      return true
    }
  }

  false
}

// The row that was read last.
pub fn Sheet.row(self) -> Row { Row { line: @line, names: @names, cells: @reader.row } }

// Whether the line would be a good row, with any # as part of its first cell.
pub fn Sheet.would_be_row(self, line: Size, is_good: fn(Row) -> Bool) -> Bool {
  bytes = @lines[line - 1]
  if bytes.is_empty() { return false }

  // It has a reader of its own, since a stray quote would leave that waiting for the next line.
  var reader = csv.line_reader_with(csv_options)
  read_cells(edit reader, bytes, line, @names) catch _ { return false }
  is_good(Row { line, names: @names, cells: reader.row })
}

fn check_comment(bytes: [u8], line: Size) {
  // An editor may show what follows a lone CR as a row, which the comment would swallow.
  if bytes.trim_end_chars("\r").has('\r') { fail malformed(line, :bare_cr) }
  if bytes.utf8() is none { fail malformed(line, :invalid_utf8) }
}

// Leaves the cells in `reader.row`. There are no `names` until the header has been read.
fn read_cells(edit reader: csv.LineReader, bytes: [u8], line: Size, names: [Text]) {
  if bytes.has('\r') { fail malformed(line, :bare_cr) }
  match reader.add_line(bytes) {
    :row => {}
    :need_input => fail Mistake { line, message: "a quote isn't closed on this line" }
    :invalid(kind) => fail malformed(line, kind)
  }

  if names.size > 0 and reader.row.size != names.size { fail malformed(line, :wrong_cell_count) }
}

fn missing_column(line: Size, column: Str) -> Mistake {
  Mistake { line, message: "the header has no column called {column}" }
}

fn malformed(line: Size, kind: csv.ErrorKind) -> Mistake {
  Mistake { line, message: "{kind.message()}" }
}

pub fn Row.mistake(self, message: Str) -> Mistake { Mistake { line: @line, message } }

pub fn Row.cell(self, column: Str) -> Str {
  at = @names.find_where(name => name == column) else panic("the header was checked")
  unicode.trim(@cells[at])
}

// A name is composed, so that it's the same name however its accents are encoded.
pub fn Row.name(self, column: Str) -> Text {
  name = @cell(column)
  if name.is_empty() { fail @mistake("{column} is blank") }
  unicode.nfc(name)
}

pub fn Row.milliseconds(self, column: Str) -> Int {
  claim if succeeds { result >= 0 }

  if @cell(column).to_int() is some(ms) and ms >= 0 { return ms }
  fail @mistake("{column} has to be a whole number of milliseconds, 0 or more")
}
