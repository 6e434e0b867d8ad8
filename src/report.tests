import ./parse
import ./readings

const rows = "time,sg\n2027-01-01 08:00,1.012\n2027-01-02 09:00,1.011\n2027-01-03 08:00,1.010\n"

// Returns all that `follow` prints, in UTC.
pub fn report_in(state: Tank, wanted: Scale?) -> Text {
  utc = Zone.new_utc()
  report(state, state.remaining_line(utc, wanted), utc, wanted)
}

// Returns the paragraph above the table.
fn status(line: Str, at: Str, log: Str = rows, wanted: Scale? = none) -> Text {
  utc = Zone.new_utc()
  state = Tank.at(times.read(at, utc), parse.parse(line), readings.read_log(log, utc))
  report_in(state, wanted).cut_text("\n\n").0
}

test "a timed hold, before the first reading" {
  expect status("from 2027-01-01 06:00; 64F hold 2h", "2027-01-01 07:59") == """
    At 2027-01-01 07:59: step 1 of 1. The tank should be at 64F.
    The hold ends in 1m.
    There are no readings yet.
    Left out: 3 later readings.
    """
}

test "a ramp in the other scale is converted at each move, so rounding doesn't add up" {
  expect status("50F +1/1h to 80", "2027-01-02 04:30", wanted: :celsius) == """
    At 2027-01-02 04:30: step 1 of 1. The tank should be at 21.1C.
    It goes to 21.7C in 30m. The ramp ends in 9h30m.
    The last reading was SG 1.012, at 2027-01-01 08:00 (20h30m ago).
    Left out: 2 later readings.
    """
}

test "a stable hold says how far it has got, and where a gap broke it" {
  expect status("21C hold stable 72h gap 24h", "2027-01-03 10:00") == """
    At 2027-01-03 10:00: step 1 of 1. The tank should be at 21C.
    The hold has at least 22h to go.
    Readings have been steady for 23h, and 72h is needed.
    The count began again at 2027-01-02 09:00, after a gap of 25h.
    Take a reading within 22h, or the count begins again.
    The last reading was SG 1.010, at 2027-01-03 08:00 (2h ago).
    """
}

test "by default, a sample that's an hour late keeps the count going" {
  expect status("21C until stable 48h", "2027-01-02 10:00") == """
    At 2027-01-02 10:00: step 1 of 1. The tank should be at 21C.
    The hold ends at the first reading that meets its condition.
    Readings have been steady for 25h, and 48h is needed.
    Take a reading within 35h, or the count begins again.
    The last reading was SG 1.011, at 2027-01-02 09:00 (1h ago).
    Left out: 1 later reading.
    """
}

test "a stable hold says when a reading is overdue" {
  expect status("21C until stable 48h gap 25h", "2027-01-04 09:01") == """
    At 2027-01-04 09:01: step 1 of 1. The tank should be at 21C.
    The hold ends at the first reading that meets its condition.
    Readings have been steady for 23h, and 48h is needed.
    A reading is 1m overdue, so the count will begin again.
    The last reading was SG 1.010, at 2027-01-03 08:00 (25h1m ago).
    """
}

test "a reading that's due this minute isn't overdue" {
  expect status("21C until stable 48h gap 24h", "2027-01-02 08:00") == """
    At 2027-01-02 08:00: step 1 of 1. The tank should be at 21C.
    The hold ends at the first reading that meets its condition.
    Readings have been steady for 0m, and 48h is needed.
    Take a reading within 0m, or the count begins again.
    The last reading was SG 1.012, at 2027-01-01 08:00 (24h ago).
    Left out: 2 later readings.
    """
}

test "a stable hold, before the first reading" {
  expect status("from 2027-01-01 06:00; 21C hold stable 2h", "2027-01-01 07:00") == """
    At 2027-01-01 07:00: step 1 of 1. The tank should be at 21C.
    The hold has at least 1h to go.
    There are no readings yet.
    Left out: 3 later readings.
    """
}

test "a finished schedule keeps its last temperature" {
  expect status("18C; -4/1h to 2", "2027-01-03 08:00") == """
    At 2027-01-03 08:00: finished. The tank should be at 2C.
    The last reading was SG 1.010, at 2027-01-03 08:00 (0m ago).
    """
}

test "a smoothed line, before the first reading" {
  expect status("from 2027-01-01 06:00; smooth 6h; 21C until stable 2h", "2027-01-01 07:00") == """
    At 2027-01-01 07:00: step 1 of 1. The tank should be at 21C.
    The hold ends at the first reading that meets its condition.
    There are no readings yet.
    Left out: 3 later readings.
    """
}

test "nothing is said about steadiness until there's a smoothed SG" {
  expect status("smooth 47h59m; 21C until stable 2h", "2027-01-03 08:00") == """
    At 2027-01-03 08:00: step 1 of 1. The tank should be at 21C.
    The hold ends at the first reading that meets its condition.
    The last reading was SG 1.010, at 2027-01-03 08:00 (0m ago).
    It has no smoothed SG, which takes 3 readings in 47h59m.
    """
}

test "readings with no smoothed SG don't bridge a gap, and the next one can be overdue" {
  clock = ["08:00", "08:30", "09:00", "10:30", "12:00", "12:30", "13:00"]
  log = "time,sg\n" + clock.map(time => "2027-01-01 {time},1.010\n").join("")
  expect status("smooth 1h; 21C until stable 3h gap 2h", "2027-01-01 17:00", log) == """
    At 2027-01-01 17:00: step 1 of 1. The tank should be at 21C.
    The hold ends at the first reading that meets its condition.
    Readings have been steady for 0m, and 3h is needed.
    The count began again at 2027-01-01 13:00, after a gap of 4h.
    A smoothed SG is 2h overdue, so the count will begin again.
    The last reading was SG 1.010, at 2027-01-01 13:00 (4h ago).
    Its smoothed SG is 1.010, the median of 3 readings in 1h.
    """
}

test "a finished schedule still gives the smoothed SG" {
  expect status("smooth 2d; 18C", "2027-01-03 08:00") == """
    At 2027-01-03 08:00: finished. The tank should be at 18C.
    The last reading was SG 1.010, at 2027-01-03 08:00 (0m ago).
    Its smoothed SG is 1.011, the median of 3 readings in 48h.
    """
}
