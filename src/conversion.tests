const to_celsius = Conversion { from: :fahrenheit, to: :celsius }
const to_fahrenheit = Conversion { from: :celsius, to: :fahrenheit }

test "a temperature is rounded to a tenth, with no .0 and no -0" {
  expect to_celsius.show(64) == "17.8C"
  expect to_celsius.show(68) == "20C"
  expect to_celsius.show(-40) == "-40C"
  expect to_celsius.show(31.95) == "0C"
  expect to_fahrenheit.show(19) == "66.2F"
  expect to_fahrenheit.show(-17.8) == "0F"
}

test "a half goes away from zero, on the scale that's shown" {
  expect to_celsius.show(32.09) == "0.1C"
  expect to_celsius.show(31.91) == "-0.1C"
  expect to_fahrenheit.show(18.25) == "64.9F"
  expect to_fahrenheit.show(-0.25) == "31.6F"
  expect to_fahrenheit.show(-18.25) == "-0.9F"
}

test "the ends of a line's range can be shown" {
  expect to_fahrenheit.show(999) == "1830.2F"
  expect to_fahrenheit.show(-999) == "-1766.2F"
  expect to_fahrenheit.increment(999) == 1798.2
}

test "a move is a difference, and is rounded to a hundredth" {
  expect to_fahrenheit.increment(1) == 1.8
  expect to_fahrenheit.increment(0.01) == 0.02
  expect to_celsius.increment(1) == 0.56
  expect to_celsius.increment(2) == 1.11
  expect to_celsius.increment(0.01) == 0.01
}

test "a tag's own scale isn't rounded" (degrees: Temperature, move: Increment, scale: Scale) {
  same = Conversion { from: scale, to: scale }
  expect same.temperature(degrees) == degrees
  expect same.increment(move) == move
}
