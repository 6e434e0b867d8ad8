import ./parse
import ./units { Gravity }

// Starts at hour 10. Each row is an hour and a gravity.
fn hours_begun(line: Str, rows: [(Int, Gravity)], hour: Int) -> List<Int> {
  log = rows.map(((at, gravity)) => JudgedReading.unsmoothed(at * 60, gravity))
  follow(parse.parse(line).steps, 600, log, hour * 60).began.map(time => time / 60)
}

test "timed steps end between readings, and on the minute" {
  steps = parse.parse("18C hold 1h; +1/30m to 20; drop 2").steps
  (now, current, degrees) = each((59, 0, 18), (60, 1, 18), (90, 1, 19), (119, 1, 19), (120, 3, 2))
  progress = follow(steps, 0, [], now)
  expect progress.current() == current
  expect temperature(steps, progress).units == degrees * 100
}

test "a reading at the limit meets <= and not <" {
  expect hours_begun("18C until SG<1.020", [(11, 1.020), (12, 1.019)], 20) == [10, 12]
  expect hours_begun("18C until SG<=1.020", [(11, 1.020), (12, 1.019)], 20) == [10, 11]
}

test "gravity that rises again doesn't undo a step" {
  expect hours_begun("18C until SG<1.020; hold 2d", [(11, 1.019), (12, 1.025)], 20) == [10, 11]
}

test "a step ignores readings from before it, and from after now" {
  expect hours_begun("18C until SG<1.020", [(9, 1.010), (21, 1.010)], 20) == [10]
  expect hours_begun("18C hold 2h and until SG<1.020", [(11, 1.010), (13, 1.010)], 20) == [10, 13]
}

test "one reading can end several steps" {
  expect hours_begun("18C until SG<1.030; 20C until SG<1.020", [(11, 1.015)], 11) == [10, 11, 11]
}

test "a step can end on any reading in the minute that it began" {
  rows: List<(Int, Gravity)> = [(10, 1.021), (18, 1.021), (18, 1.015)]
  expect hours_begun("18C until SG<1.020; until stable 8h", rows, 18) == [10, 18, 18]
}

test "hold stable serves its whole period, and until stable doesn't" {
  flat: List<(Int, Gravity)> = [(0, 1.010), (10, 1.010), (15, 1.010), (20, 1.010)]
  expect hours_begun("18C hold stable 8h", flat, 30) == [10, 20]
  expect hours_begun("18C until stable 8h", flat, 30) == [10, 10]
}

test "time alone never makes gravity stable" {
  expect hours_begun("18C hold stable 8h", [(10, 1.010), (17, 1.010)], 9000) == [10]
}
