import ./parse

const to_celsius = Conversion { from: :fahrenheit, to: :celsius }
const to_fahrenheit = Conversion { from: :celsius, to: :fahrenheit }

test "a temperature is rounded to a tenth, with no .0 and no -0" {
  expect to_celsius.show(64) == "17.8C"
  expect to_celsius.show(68) == "20C"
  expect to_celsius.show(-40) == "-40C"
  expect to_celsius.show(31.95) == "0C"
  expect to_fahrenheit.show(19) == "66.2F"
  expect to_fahrenheit.show(-17.8) == "0F"
}

test "a half goes away from zero, on the scale that's shown" {
  expect to_celsius.show(32.09) == "0.1C"
  expect to_celsius.show(31.91) == "-0.1C"
  expect to_fahrenheit.show(18.25) == "64.9F"
  expect to_fahrenheit.show(-0.25) == "31.6F"
  expect to_fahrenheit.show(-18.25) == "-0.9F"
}

test "the ends of a line's range can be shown" {
  expect to_fahrenheit.show(999) == "1830.2F"
  expect to_fahrenheit.show(-999) == "-1766.2F"
  expect to_fahrenheit.increment(999) == 1798.2
}

test "a move is a difference, and is rounded to a hundredth" {
  expect to_fahrenheit.increment(1) == 1.8
  expect to_fahrenheit.increment(0.01) == 0.02
  expect to_celsius.increment(1) == 0.56
  expect to_celsius.increment(2) == 1.11
  expect to_celsius.increment(0.01) == 0.01
}

test "a tag's own scale isn't rounded" (degrees: Temperature, move: Increment, scale: Scale) {
  same = Conversion { from: scale, to: scale }
  expect same.temperature(degrees) == degrees
  expect same.increment(move) == move
}

test "a schedule is converted if its rounded numbers call for just what's shown" {
  (tag, converted) = each(
    ("64F hold 3d; until SG<1.020; drop 35", "17.8C hold 3d; until SG<1.020; drop 1.7"),
    ("18C +1/12h to 21 next in 5h", "64.4F +1.8/12h to 69.8 next in 5h"),
    ("64F -9/12h to 35", "17.8C -5/12h to 1.7"),
    ("69F +1/12h to 70", "20.6C +0.56/12h to 21.1"),
    ("537.22C", "999F"),
  )
  expected = parse.parse(converted)
  expect in_scale(parse.parse(tag), expected.scale) == expected
}

test "a schedule isn't converted if rounding would change it" {
  (tag, scale): (Str, Scale) = each(
    ("65F +1/12h to 66", :celsius),  // 18.3 to 18.9 takes a second move.
    ("18C +1/12h to 20.01", :fahrenheit),  // 64.4 to 68 loses the third.
    ("64F hold 1d; +1/12h to 70", :celsius),  // It calls for 18.36 in place of 18.3.
    ("50F +1.81/1h to 68.1", :celsius),  // It calls for 11.01 in place of 11.
    ("50F +0.19/1h to 50.19; +0.01/1h to 50.2", :celsius),  // The second ramp goes nowhere.
    ("-16.25C -1/1h to -20.25", :fahrenheit),  // Below zero, halves are rounded the other way.
    ("537.25C", :fahrenheit),
    ("0C +1/1h to 600", :fahrenheit),
    ("0C +999/1h to 10", :fahrenheit),
  )
  expect in_scale(parse.parse(tag), scale) is none
}
