// What's in the prompt for the longest wait.
import extra/term_ui as ui
import extra/tui { Style }
import ./waiting { Wait }

pub type WaitPrompt { typed: Text = "", was_refused: Bool = false }

type Seconds = Decimal(3)

const allowed = """
  Give seconds from 0 to 86400, with up to three decimals.
  Nothing, or 0, turns waiting off.
  """

pub fn WaitPrompt.new() -> WaitPrompt { WaitPrompt {} }

// Returns the wait when she enters one that's allowed.
pub fn WaitPrompt.show(edit self) -> Wait? {
  var entered: Wait? = none
  if ui.text_input("seconds", edit @typed) {
    entered = read_wait(@typed)
    @was_refused = entered is none
  }

  if @was_refused { ui.text(allowed, style: Style { color: :red }) }
  entered
}

fn read_wait(typed: Str) -> Wait? {
  if typed.is_empty() { return waiting.off }

  // A Decimal would also take a sign, an exponent, or more decimals if they were zeros.
  is_plain = typed.bytes.all(byte => byte.is_digit() or byte == '.')
  if not is_plain or (typed.cut('.').1 else "").size > Seconds.places { return none }
  Wait.of((try Seconds.read(typed)).units)
}
