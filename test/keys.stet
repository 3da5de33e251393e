// What a terminal sends for each key, for the scripts here and the tests in src/. A letter or a
// digit is sent as itself.

pub const up = "\x1b[A"
pub const down = "\x1b[B"
pub const right = "\x1b[C"
pub const left = "\x1b[D"
pub const page_up = "\x1b[5~"
pub const page_down = "\x1b[6~"
pub const home = "\x1b[H"
pub const end = "\x1b[F"

pub const enter = "\r"
pub const escape = "\x1b"
pub const backspace = "\x7f"
pub const space = " "
pub const tab = "\t"

pub const ctrl_c = "\x03"
pub const ctrl_h = "\x08"  // Some terminals send this for Backspace.

// The pointer is over the column of names, on this row of the screen. The top row is 1.
pub fn wheel_up(row: Int) -> Text { "\x1b[<64;9;{row}M" }
pub fn wheel_down(row: Int) -> Text { "\x1b[<65;9;{row}M" }
pub fn click(row: Int) -> Text { "\x1b[<0;9;{row}M" }

// Every key but those that close the box of names or quit, and then the wheel and a click.
pub const keys_in_box: List<Text> = [
  up,
  down,
  right,
  left,
  page_up,
  page_down,
  home,
  end,
  backspace,
  tab,
  space,
  "a",
  "c",
  "s",
  "u",
  "w",
  "?",
  wheel_up(3),
  wheel_down(3),
  click(3),
]
