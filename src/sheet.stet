// Reads the CSV files that the user gives us, and says where their mistakes are.
import csv
import unicode

pub data Mistake { line: Size, message: Text }

pub type Row { pub readonly line: Size, reader: read csv.Reader }

// Calls `handle` for each row below the header. That has to name all of `columns`, in any order,
// and may name others too.
pub fn each_row(text: Str, columns: [Str], handle: fn(Row) fails Mistake) {
  {
    var reader = csv.named_reader(text, ',')
    reader.rename_columns(name => name.trim().lower_ascii())
    for column in columns {
      if not reader.names.any(name => name == column) {
        fail Mistake { line: reader.line, message: "the header has no column called {column}" }
      }
    }

    while reader.next() { handle(Row { line: reader.line, reader }) }
  } catch csv.ParseError(e) {
    fail Mistake { line: e.line, message: "{e.kind.message()}" }
  }
}

pub fn Row.mistake(self, message: Str) -> Mistake { Mistake { line: @line, message } }

pub fn Row.cell(self, column: Str) -> Str {
  unicode.trim(@reader.get(column) else panic("each_row has checked the header"))
}

pub fn Row.name(self, column: Str) -> Str {
  name = @cell(column)
  if name.is_empty() { fail @mistake("{column} is blank") }
  name
}

pub fn Row.milliseconds(self, column: Str) -> Int {
  claim if succeeds { result >= 0 }

  if @cell(column).to_int() is some(ms) and ms >= 0 { return ms }
  fail @mistake("{column} has to be a whole number of milliseconds, 0 or more")
}
