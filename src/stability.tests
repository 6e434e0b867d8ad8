const two_days = Stability { period: 48 * 60, max_gap: 24 * 60 }

// Each pair is a time in minutes and a gravity.
fn first_stable(rows: [(Int, Gravity)], earliest: Int = 0) -> Size? {
  log = rows.map(((time, gravity)) => JudgedReading.unsmoothed(time, gravity))
  find_stable(log, two_days, earliest)
}

test "three daily readings that agree are stable" {
  expect first_stable([(0, 1.011), (1440, 1.010), (2880, 1.011)]) == 2
}

test "the readings have to span the whole period" {
  expect first_stable([]) is none
  expect first_stable([(2880, 1.010)]) is none
  expect first_stable([(1, 1.010), (1440, 1.010), (2880, 1.010)]) is none
}

test "a gap that's a minute too long starts the period again" {
  expect first_stable([(0, 1.010), (1441, 1.010), (2881, 1.010), (4321, 1.010)]) == 3
  expect first_stable([(0, 1.010), (2880, 1.010)]) is none
}

test "a slow drift or a spike isn't stable" {
  expect first_stable([(0, 1.012), (1440, 1.011), (2880, 1.010)]) is none
  expect first_stable([(0, 1.010), (1440, 1.010), (1440, 1.0111), (2880, 1.010)]) is none
}

test "the reading that covers the period's start has to agree too" {
  expect first_stable([(0, 1.020), (600, 1.010), (2000, 1.010), (3000, 1.010)]) is none
}

test "readings before the earliest time count toward a later one" {
  expect first_stable([(0, 1.010), (1440, 1.010), (2880, 1.010), (2881, 1.010)], 2881) == 3
}

test "a run that has shed its oldest readings can still become stable" {
  drift: List<(Int, Gravity)> = [(0, 1.012), (600, 1.0115), (1200, 1.011), (2400, 1.0105)]
  expect first_stable(drift + [(3479, 1.0105), (3480, 1.0105)], 1200) == 5
  expect first_stable(drift + [(3480, 1.010), (4079, 1.010), (4080, 1.010)], 1200) == 6
}
