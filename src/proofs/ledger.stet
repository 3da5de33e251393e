part of ledger

// The wait makes no difference to a count, a share or a saving.
pub proof fn only_gain_depends_on_wait(loaded: Trace, choice: [List<Bool>], wait: Wait) {
  claim of_choice(loaded, choice, wait).without_gain()
    == of_choice(loaded, choice, waiting.off).without_gain()
}
