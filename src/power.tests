import ./testing/files { mistake_in, one_poll, power_file, power_header, radio_powers }

test "milliwatts are read exactly" {
  expect read_table(power_file("radio,0.015,120,45.5,5000\n")).get("radio")
    == Power { idle: 15, lingering: 45_500, active: 120_000, linger_ms: 5000 }
}

test "a component needn't linger" {
  expect read_table(power_file("screen,1,30,{each(",", "0,0")}\n")).get("screen")
    == Power { idle: 1000, lingering: 1000, active: 30_000, linger_ms: 0 }
}

test "a mistake is refused with its line" {
  expect mistake_in(powers: "") == "1: the header has no column called component"
  expect mistake_in(powers: "component,idle_mw\n") == "1: the header has no column called active_mw"
  expect mistake_in(powers: power_file("a,1,2,,\n\na,1,2,,")) == "4: a is listed twice"
  expect mistake_in(powers: power_file(" ,1,2,,")) == "2: component is blank"
  expect mistake_in(powers: power_file("a,3,2,,")) == "2: active_mw is below idle_mw"
  expect mistake_in(powers: power_file("a,1,2,{each(0, 3)},9"))
    == "2: linger_mw has to be between idle_mw and active_mw"
  expect mistake_in(powers: power_file("a,1,2,1,{each("", "-1", "1.5")}"))
    .starts_with("2: linger_ms has to be")
  expect mistake_in(powers: power_file("a,1,2{each("", ",,,")}")).starts_with("2: ")
  expect mistake_in(powers: "\n\nComponent,{power_header}\n").starts_with("3: ")
}

test "a component that's listed twice is reported before a mistake in its draws" {
  expect mistake_in(one_poll, radio_powers + "radio,high,180,60,5000") == "3: radio is listed twice"
  expect mistake_in(one_poll, radio_powers + "gps,high,180,60,5000")
    .starts_with("3: idle_mw has to be a number")
}

test "a draw is never rounded" {
  draw = each("0.0005", "-1", "", "lots", "99999999999999999999")
  expect mistake_in(powers: power_file("a,{draw},2,,")).starts_with("2: idle_mw has to be a number")
}
