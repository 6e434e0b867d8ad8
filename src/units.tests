expect read_span("48h") == 2880
expect read_span("2d4h30m") == 3150
expect read_span("1.5d") == 2160
expect read_span("0m") == 0

test "a length of time needs its units in order, and whole minutes" {
  text = each("", "48", "h", "-1h", "1e2h", "30m1h", "1h1h", "1h30", "0.5m", "0.01h", "4000000d")
  expect read_span(text) is none
}

expect read_span("90000000000000000d") is none

expect span_text(0) == "0m"
expect span_text(2880) == "48h"
expect span_text(4320) == "72h"
expect span_text(4321) == "3d1m"
expect span_text(1201) == "20h1m"

test "a length of time reads back to the minute" (span: Span) {
  expect read_span(span_text(span)) == span
}

expect Scale.celsius.show(20) == "20C"
expect Scale.celsius.show(0) == "0C"
expect Scale.fahrenheit.show(-0.5) == "-0.5F"
expect density_text(1) == "1.000"
expect density_text(1.02) == "1.020"
expect density_text(1.0205) == "1.0205"
