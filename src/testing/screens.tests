// Presses keys in the view, with no terminal, and reads what it draws.
import extra/term_ui as ui
import extra/tui { Frame }
import ../ledger { Ledger }
import ../trace { Trace }
import ../view { App }
import ./examples

// `frame` is the one that was drawn last.
pub type Screen { pub app: App, pub readonly session: ui.Session, frame: Frame }

const usual_size = (80, 24)

// It's blank until it's drawn.
pub fn Screen.new(take loaded: Trace, size: (Int, Int) = usual_size) -> Screen {
  Screen { app: App.new(Ledger.new(loaded)), session: ui.Session.new(size), frame: Frame.new(size) }
}

pub fn screen_after(
  keys: Str,
  take loaded: Trace = examples.small(),
  size: (Int, Int) = usual_size,
) -> Screen {
  var screen = Screen.new(loaded, size)
  screen.press(keys)
  screen
}

// The keys are handled when the screen is next drawn. As in main, Esc is a key of its own.
pub fn Screen.queue(edit self, keys: Str) { @session.send_keys(keys, uses_alt: false) }

pub fn Screen.draw(edit self) {
  @frame = @session.render((edit provider) => with ui.View = edit provider { view.show(edit @app) })
}

// None of these keys may quit.
pub fn Screen.press(edit self, keys: Str) {
  @queue(keys)
  @draw()
  expect not @session.has_quit()
}

pub fn Screen.send_event(edit self, take event: tui.Event) {
  @session.send_event(event)
  @draw()
}

// Draws at the new size, with any keys that were queued.
pub fn Screen.resize(edit self, size: (Int, Int)) {
  @session.resize(size)
  @draw()
}

// This doesn't draw, so keys can be queued just as a timer is due.
pub fn Screen.pass_time(edit self, time: Duration) { @session.advance(time) }

// Just what's drawn, with its styles.
pub fn Screen.runs(self) -> List<List<tui.Run>> { @frame.runs() }

pub fn Screen.text(self) -> Text { @frame.text() }

// Puts one space between words, and leaves out the bars. All of the methods below give plain text.
pub fn plain(text: Str) -> Text {
  text.replace("■", "").replace("□", "").words().list().join(" ")
}

pub fn Screen.lines(self) -> List<Text> { @text().lines().map(plain) }

pub fn Screen.has_line(self, line: Str) -> Bool { @lines().has(line) }

pub fn Screen.line_with(self, start: Str) -> Text {
  @lines().first_where(line => line.starts_with(start)) else "nothing"
}

// The row that the cursor is on.
pub fn Screen.cursor(self) -> Text { plain(ui.highlighted_text(@frame)) }

// The rows of the table that are in view, from the top.
pub fn Screen.rows(self) -> List<Text> {
  @lines()[2..].split_where(line => line.is_empty() or line.starts_with("─")).list()[0]
}

// The first word of each row.
pub fn Screen.names(self) -> List<Text> { @rows().map(row => row.cut(' ').0) }

// The first word and the last figure of each row, which is its gain while a wait is set.
pub fn Screen.gains(self) -> List<Text> {
  @rows().map(row => "{row.cut(' ').0} {row.cut_last(' ').1 else ""}")
}

// The lines inside a dialog that's as wide as the screen, without its sides or its scrollbar.
pub fn Screen.box(self) -> List<Text> {
  inside = @lines().filter(line => line.starts_with("│"))
  inside.map(line => plain(line.replace("│", "").replace("┃", "")))
}
