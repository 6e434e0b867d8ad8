expect read_span("48h") == 2880
expect read_span("2d4h30m") == 3150
expect read_span("1.5d") == 2160
expect read_span("0.125d") == 180
expect read_span("0m") == 0

test "a length of time needs its units in order, and whole minutes" {
  text = each("", "48", "h", "-1h", "1e2h", "30m1h", "1h1h", "1h30", "0.5m", "0.01h", "4000000d")
  expect read_span(text) is none
}

test "a fraction of a unit is read just when it comes to whole minutes" (units: u16) {
  (letter, minutes_each) = each(("d", 1440), ("h", 60), ("m", 1))
  for minutes in 0..minutes_each {
    // This is the nearest fraction from below, and then the one just above that.
    nearest = minutes * 10_000_000 / minutes_each
    is_exact = nearest * minutes_each == minutes * 10_000_000
    expected: Span? = if is_exact { Int(units) * minutes_each + minutes } else { none }
    expect read_span("{units}.{nearest.zero_pad(7)}{letter}") == expected
    expect read_span("{units}.{(nearest + 1).zero_pad(7)}{letter}") is none
  }
}

expect read_span("3652425d") == longest_span
expect read_span("90000000000000d") is none
expect read_span("90000000000000000d") is none

expect span_text(0) == "0m"
expect span_text(2880) == "48h"
expect span_text(4320) == "72h"
expect span_text(4321) == "3d1m"
expect span_text(1201) == "20h1m"

test "a length of time reads back to the minute" (span: Span) {
  expect read_span(span_text(span)) == span
}

expect Scale.celsius.show(20) == "20C"
expect Scale.celsius.show(0) == "0C"
expect Scale.fahrenheit.show(-0.5) == "-0.5F"
expect density_text(1) == "1.000"
expect density_text(1.02) == "1.020"
expect density_text(1.0205) == "1.0205"

test "each range includes its ends" {
  expect read_temperature(each("-999", "999")) is not none
  expect read_increment(each("0.01", "999")) is not none
  expect read_gravity(each("0.800", "1.500")) is not none
  expect read_tolerance(each("0", "0.100")) is not none
}

test "a number that's out of range or too fine is refused, and not rounded" {
  expect read_temperature(each("-999.01", "999.01", "18.001")) is none
  expect read_increment(each("0", "999.01", "0.015")) is none
  expect read_gravity(each("0.799999", "1.500001", "1.0199999")) is none
  expect read_tolerance(each("-0.000001", "0.100001", "0.0010001")) is none
}
