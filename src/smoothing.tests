import ./units { Density, Gravity, longest_span }

// Each pair is a time in minutes and a gravity. The window is an hour.
fn hourly(rows: [(Int, Gravity)]) -> List<(Int, Gravity)> {
  log = rows.map(((time, gravity)) => Reading(time, gravity))
  smooth(log, 60).map(reading => (reading.time, reading.judged_sg))
}

test "a window needs three readings" {
  expect hourly([]) == []
  expect hourly([(0, 1.050), (15, 1.049)]) == []
  expect hourly([(0, 1.050), (1440, 1.040), (2880, 1.030)]) == []
}

test "a wild reading is passed over, and an even count takes the higher of the middle two" {
  expect hourly([(0, 1.050), (15, 1.049), (30, 1.048), (45, 1.012)]) == [(30, 1.049), (45, 1.049)]
}

test "a reading that's exactly the length older is in the window" {
  expect hourly([(0, 1.012), (30, 1.011), (60, 1.010)]) == [(60, 1.011)]
  expect hourly([(0, 1.012), (30, 1.011), (61, 1.010)]) == []
}

test "a window has the rows above it in the same minute, and not those below" {
  expect hourly([(5, 1.030), (5, 1.020), (5, 1.010), (5, 1.010), (5, 1.010)])
    == [(5, 1.020), (5, 1.020), (5, 1.010)]
}

test "after a gap, the window has to fill again" {
  expect hourly([(0, 1.03), (1, 1.03), (2, 1.03), (90, 1.01), (91, 1.02), (92, 1.01)])
    == [(2, 1.03), (92, 1.01)]
}

type Wait = Int where 0 <= it <= 4
type Wobble = Int where -150 <= it <= 150
type Length = Int where 1 <= it <= 30

// A sensor's readings are mostly close together, with a wild one now and then.
type Value = near(Wobble) | wild(Gravity)

test "matches sorting each window, however much of the log has been written" (
  rows: List<(Wait, Value)>,
  drawn: Length,
) {
  length = each(drawn, longest_span)
  var log = List<Reading>(), expected = List<JudgedReading>(), time = 0
  for (wait, value) in rows {
    time += wait
    gravity: Gravity = match value {
      :near(millionths) => 1.010 + Density.units(millionths)
      :wild(anything) => anything
    }

    log.push(Reading(time, gravity))
    window = log.filter(row => row.time >= time - length).map(row => row.gravity).sorted()
    if window.size >= 3 {
      expected.push(JudgedReading { time, logged_sg: gravity, judged_sg: window[window.size / 2] })
    }

    expect smooth(log, length) == expected
  }
}
