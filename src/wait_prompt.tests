test "a wait is read in seconds, and nothing or zero turns it off" {
  expect ["", "0", "0.000"].map(read_wait) == [waiting.off; 3]
  expect ["30", "030", "30.", ".5", "0.001", "86400.000"].map(read_wait)
    == [30_000, 30_000, 30_000, 500, 1, 86_400_000]
}

test "anything else is refused" {
  expect read_wait(each("1.2345", "1.2340", "86400.001", "9".repeat(40))) is none
  expect read_wait(each("-1", "-0", "+1", "1e3", "q", ".", "1.2.3", "1,5", " ", " 1", "1 s", "３"))
    is none
}

test "every wait can be typed" (wait: Wait) {
  expect read_wait("{wait / 1000}.{(wait % 1000).zero_pad(3)}") == wait
}
