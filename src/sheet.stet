// Reads the CSV files that the user gives us, and says where their mistakes are.
import csv
import unicode

pub data Mistake { line: Size, message: Text }

// A file whose header has been read. Each row is one line. If a quoted cell could run on, as CSV
// usually allows, a stray quote would swallow the rows below it.
pub unique type Sheet {
  pub readonly lines: List<[u8]>,
  reader: csv.LineReader,
  names: List<Text> = [],
  line: Size = 1,
}

pub type Row { pub readonly line: Size, names: [Text], cells: [Text] }

const byte_order_mark = "\u{feff}"

const csv_options = csv.Options {
  leniency: csv.Leniency { trim_around_quotes: true },
  max_row_bytes: Size.largest(),  // The whole file is in memory already.
}

pub spec fn lines_of(file: [u8]) -> [[u8]] {
  (file.strip_prefix(byte_order_mark) else file).line_list()
}

// Whether a line is neither empty nor a comment.
spec fn has_cells(line: [u8]) -> Bool { line.size > 0 and line[0] != '#' }

// Whether the line with this number is below the header, which is the first that has cells.
pub spec fn is_below_header(lines: [[u8]], line: Int) -> Bool {
  1 <= line <= lines.size and any above in 0..line - 1 { has_cells(lines[above]) }
}

pub spec fn is_row(lines: [[u8]], line: Int) -> Bool {
  is_below_header(lines, line) and has_cells(lines[line - 1])
}

pub spec fn row_count(lines: [[u8]]) -> Int { max(lines.count(line => has_cells(line)) - 1, 0) }

fn is_comment(line: [u8]) -> Bool { line.first() == '#' }

fn is_skipped(line: [u8]) -> Bool { line.is_empty() or is_comment(line) }

// The header has to name each of `columns` once, in any order, and may name others too.
pub fn Sheet.open(file: [u8], columns: [Str]) -> Sheet {
  from file
  claim if succeeds { result.lines == lines_of(file) }

  lines = (file.strip_prefix(byte_order_mark) else file).lines()
  var sheet = Sheet { lines, reader: csv.line_reader_with(csv_options) }
  if sheet.lines.find_where(line => not is_skipped(line)) is some(at) {
    sheet.go_to(at + 1)
    sheet.names = sheet.reader.row.map(name => unicode.trim(name).lower_ascii())
  } else {
    sheet.finish()
  }

  for column in columns {
    count = sheet.names.count(name => name == column)
    if count == 0 {
      fail Mistake { line: sheet.line, message: "the header has no column called {column}" }
    }

    if count > 1 { fail malformed(sheet.line, :duplicate_column) }
  }

  sheet
}

// The numbers of the lines below the header that aren't empty or comments. A line that begins
// with # is only a comment there if it wouldn't be a good row.
pub fn Sheet.row_lines(self, is_good: fn(Row) -> Bool) -> List<Size> {
  claim every line: Size {
    result.count_of(line)
      == if is_row(@lines, line)
          or (is_below_header(@lines, line) and @would_be_row(line, is_good)) {
            1
          } else {
            0
          }
  }

  claim if every line in result { is_row(@lines, line) } { result.size == row_count(@lines) }

  var numbers = List<Size>(), has_header = false
  for at, line in @lines {
    invariant has_header == any above in 0..at { has_cells(@lines[above]) }
    invariant if every number in numbers { is_row(@lines, number) } {
      numbers.size + Int(has_header) == @lines[..at].count(above => has_cells(above))
    }

    if has_header {
      if not is_skipped(line) or @would_be_row(at + 1, is_good) { numbers.push(at + 1) }
    } else {
      has_header = not is_skipped(line)
    }
  }

  numbers
}

const row_or_comment = `this could be a row or a comment: quote its first cell to keep it, or put "#," before it to skip it`

// Reads the header or one of the `row_lines`, after checking the comments on the way down to it.
pub fn Sheet.go_to(edit self, line: Size) {
  claim @lines == old @lines
  claim if succeeds { @line == line and not is_comment(@lines[line - 1]) }

  @check_comments_above(line)
  if is_comment(@lines[line - 1]) { fail Mistake { line, message: row_or_comment } }
  read_cells(edit @reader, @lines[line - 1], line, @names)
  @line = line
}

// Leaves the cells in `reader.row`. There are no `names` until the header has been read.
fn read_cells(edit reader: csv.LineReader, bytes: [u8], line: Size, names: [Text]) {
  if bytes.has('\r') { fail malformed(line, :bare_cr) }
  match reader.add_line(bytes) {
    :row => {}
    :need_input => fail Mistake { line, message: "a quote isn't closed on this line" }
    :invalid(kind) => fail malformed(line, kind)
  }

  if names.size > 0 and reader.row.size != names.size { fail malformed(line, :wrong_cell_count) }
}

// Whether the line would be a good row, with any # as part of its first cell.
pub fn Sheet.would_be_row(self, line: Size, is_good: fn(Row) -> Bool) -> Bool {
  bytes = @lines[line - 1]
  if bytes.is_empty() { return false }

  // It has a reader of its own, since a stray quote would leave that waiting for the next line.
  var reader = csv.line_reader_with(csv_options)
  read_cells(edit reader, bytes, line, @names) catch _ { return false }
  is_good(Row { line, names: @names, cells: reader.row })
}

// Checks the comments below the last row.
pub fn Sheet.finish(self) { @check_comments_above(@lines.size + 1) }

// Starts from the line that was read last, so that mistakes are found in the file's order.
fn Sheet.check_comments_above(self, end: Size) {
  for line in @line..end {
    bytes = @lines[line - 1]
    if not is_comment(bytes) { continue }

    // An editor may show what follows a lone CR as a row, which the comment would swallow.
    if bytes.trim_end_chars("\r").has('\r') { fail malformed(line, :bare_cr) }
    if bytes.utf8() is none { fail malformed(line, :invalid_utf8) }
  }
}

pub fn Sheet.row(self) -> Row { Row { line: @line, names: @names, cells: @reader.row } }

fn malformed(line: Size, kind: csv.ErrorKind) -> Mistake {
  Mistake { line, message: "{kind.message()}" }
}

pub fn Row.mistake(self, message: Str) -> Mistake { Mistake { line: @line, message } }

pub fn Row.cell(self, column: Str) -> Str {
  at = @names.find_where(name => name == column) else panic("the header was checked")
  unicode.trim(@cells[at])
}

// A name is composed, so that it's the same name however its accents are encoded.
pub fn Row.name(self, column: Str) -> Text {
  name = @cell(column)
  if name.is_empty() { fail @mistake("{column} is blank") }
  unicode.nfc(name)
}

pub fn Row.milliseconds(self, column: Str) -> Int {
  claim if succeeds { result >= 0 }

  if @cell(column).to_int() is some(ms) and ms >= 0 { return ms }
  fail @mistake("{column} has to be a whole number of milliseconds, 0 or more")
}
