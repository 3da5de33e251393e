// The traces and draws that several files of tests use.
import /test/keys { down, enter }
import /test/sample { sample_powers, sample_trace }
import ../power { Power }
import ../trace { Trace }
import ./files { power_header, read_files, trace_file }

pub const small_powers = """
  {power_header}
  radio,0.001,0.101,0.011,500
  screen,0.002,0.052,,
  gps,0,9,,
  """

pub fn with_small_powers(rows: Str) -> Trace { read_files(trace_file(rows), small_powers) }

pub fn with_sample_powers(rows: Str) -> Trace { read_files(trace_file(rows), sample_powers) }

pub fn sample() -> Trace { read_files(sample_trace, sample_powers) }

const small_rows = """
  0,4000,radio,Music,stream
  1000,2000,radio,Mail,poll
  3000,4000,radio,Mail,send
  4200,4300,radio,Chat,ping
  8000,9000,radio,Music,stream
  9000,10000,screen,Mail,send
  """

// Mail's poll is covered by Music, and Chat's ping comes while the radio is lingering.
pub fn small() -> Trace { with_small_powers(small_rows) }

pub const sync_steps =
  "*job*/com.google.android.apps.fitness/androidx.work.impl.background.SyncSteps"

pub const android_rows = """
  0,4000,radio,com.google.android.apps.fitness,{sync_steps}
  1000,2000,radio,com.google.android.apps.maps,tiles
  1500,2500,radio,com.google.android.apps.messaging,poll
  20000,22000,radio,com.google.android.apps.fitness,*job*/com.google.android.apps.fitness/androidx.work.impl.background.SyncSleep
  """

// Its names are long, and begin alike.
pub fn android() -> Trace { with_sample_powers(android_rows) }

// The keys that lead to its second request, which two tasks overlap.
pub const to_maps_wakeup = "{enter}{down}{enter}{enter}"

const ping_rows = """
  0,1000,radio,Mail,poll
  20000,24000,radio,Music,fetch
  60000,61000,radio,Chat,ping
  70000,72000,radio,Chat,ping
  85000,86000,radio,Chat,ping
  """

// By waiting, Mail can join Music, and Chat's pings can join each other.
pub fn pings() -> Trace { with_sample_powers(ping_rows) }

// If Mail waits for Chat, it leaves Music to linger, and so costs energy.
pub fn three_in_a_row(mail_starts: Int = 1000) -> Trace {
  mail = "{mail_starts},{mail_starts + 3000},radio,Mail,a"
  with_sample_powers("0,1000,radio,Music,a\n{mail}\n5000,5100,radio,Chat,a")
}

// Its draws and its lingering are small enough to work out by hand.
pub const radio = Power { idle: 1, lingering: 11, active: 101, linger_ms: 5 }
