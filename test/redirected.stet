// Runs the built program on a terminal, with good files and each other kind of standard input.
import exec
import io
import ./player { Player }
import ./sample { sample_powers, sample_trace }

const refusal = "awake: can't use the terminal: keys are read from standard input, so it can't be a pipe or a file"

// A pipe gets the trace, and is then closed.
fn check_refusal(take input: exec.Stdio, input_is_trace: Bool) {
  is_fed = input is :pipe
  var program = Player.start(100, input, input_is_trace)
  if is_fed {
    pipe = Exec.stream(program.child, :input) else panic("it has no input")
    pipe.add(sample_trace.bytes)
    Net.close(pipe)
  }

  program.wait_for_exit(1)
  if program.text().trim() != refusal { panic("it said {program.text()}") }
}

fn main() {
  io.save("trace.csv", sample_trace)
  io.save("power.csv", sample_powers)
  io.save("empty", "")

  check_refusal(:pipe, input_is_trace: true)
  check_refusal(:file("trace.csv", :read), input_is_trace: true)
  check_refusal(:file("empty", :read), input_is_trace: false)
  check_refusal(:discard, input_is_trace: false)
}
