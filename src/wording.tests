// These read what's written back into a number.
const unit_names = ["nJ", "µJ", "mJ", "J", "kJ", "MJ", "GJ"]

test "a rounded amount is right to its last digit" (digits: u32) {
  nanojoules = Int(digits) * 10.pow(each(0..10))
  [number, unit] = energy(nanojoules, :rounded).words().list() else panic("it has no unit")
  scale = i128(1000.pow(unit_names.find(unit) else panic("it isn't a unit")))
  hundredths = (Hundredths.read(number) else panic("it isn't a number")).units
  expect -scale <= 2 * (hundredths * scale - 100 * i128(nanojoules)) <= scale
  expect nanojoules == 0 or 100 <= hundredths < 100_000
}

type UnderSixty = Int where 0 <= it < 60
type Milliseconds = Int where 0 <= it < 1000

test "a time has its hours, minutes, seconds and milliseconds" (
  hours: u16,
  minutes: UnderSixty,
  seconds: UnderSixty,
  ms: Milliseconds,
) {
  expect clock(Int(hours) * 3_600_000 + minutes * 60_000 + seconds * 1000 + ms)
    == "{hours}:{minutes.zero_pad(2)}:{seconds.zero_pad(2)}.{ms.zero_pad(3)}"
}
