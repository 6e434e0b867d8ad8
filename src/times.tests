// In 2027, these clocks skip 02:00 to 03:00 on 28 March, and repeat it on 31 October.
fn berlin() -> Zone {
  zone.parse_posix("CET-1CEST,M3.5.0,M10.5.0/3") else panic("that's a valid rule")
}

test "a time may have a T, seconds or an offset" {
  written = each("1970-01-02 01:05", "1970-01-02t01:05:59", "1970-01-02T00:05Z")
  expect read(written, berlin()) == 1445
}

test "what isn't a time is refused" {
  expect read(each("", "14:30", "2027-01-05", "2027-02-30 08:00"), berlin()) fails :malformed
  expect read("2027-03-28 02:30", berlin()) fails :skipped
  expect read(each("1969-12-31 23:59Z", "9999-01-01 00:00Z"), berlin()) fails :out_of_range
}

test "a day is shorter when the clocks go forward" {
  expect read("2027-03-28 12:00", berlin()) - read("2027-03-27 12:00", berlin()) == 23 * 60
}

test "a repeated hour follows the time before it, and is written with its offset" {
  first = read("2027-10-31 02:10", berlin())
  second = read("2027-10-31 02:10", berlin(), previous: first + 40)
  expect second == first + 60
  expect text(first, berlin()) == "2027-10-31 02:10+02:00"
  expect text(second, berlin()) == "2027-10-31 02:10+01:00"
  expect read(text(second, berlin()), berlin()) == second
}

test "a time reads back to the minute" (minute: Minute) {
  expect read(text(minute, berlin()), berlin()) == minute
}
