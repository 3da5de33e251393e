// Writes a trace and a power table for a test, and reads them as the program would.
import ../power
import ../trace { Trace }

pub const trace_header = "start_ms,end_ms,component,app,task"
pub const power_header = "component,idle_mw,active_mw,linger_mw,linger_ms"

pub fn trace_file(rows: Str) -> Text { "{trace_header}\n{rows}" }

pub fn power_file(rows: Str) -> Text { "{power_header}\n{rows}" }

// A pair of files with one row each. They end with a line break, so that a test can add a row.
pub const one_poll = trace_file("0,1000,radio,Mail,poll\n")
pub const radio_powers = power_file("radio,0.4,180,60,5000\n")

pub fn read_files(requests: [u8], powers: [u8]) -> Trace {
  trace.read_trace(requests, power.read_table(powers))
}

// The line and the message with which the files are refused. The trace has no requests by default,
// so that any mistake is the power table's.
pub fn mistake_in(requests: [u8] = trace_header, powers: [u8] = radio_powers) -> Text {
  _ = read_files(requests, powers) catch e { return "{e.line}: {e.message}" }
  "no mistake"
}
