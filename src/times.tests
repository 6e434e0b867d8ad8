import ./helpers { berlin, berlin_rule, zone_of }

test "a time may have a T, seconds or an offset" {
  written = each("1970-01-02 01:05", "1970-01-02t01:05:59", "1970-01-02T00:05Z")
  expect read(written, berlin()) == 1445
}

test "what isn't a time is refused" {
  expect read(each("", "14:30", "2027-01-05", "2027-02-30 08:00"), berlin()) fails :malformed
  expect read("2027-03-28 02:30", berlin()) fails :skipped
  expect read(each("1969-12-31 23:59Z", "9999-01-01 00:00Z"), berlin()) fails :out_of_range
}

test "a day is shorter when the clocks go forward" {
  expect read("2027-03-28 12:00", berlin()) - read("2027-03-27 12:00", berlin()) == 23 * 60
}

test "a repeated hour follows the time before it, and is written with its offset" {
  first = read("2027-10-31 02:10", berlin())
  second = read("2027-10-31 02:10", berlin(), previous: first + 40)
  expect second == first + 60
  expect text(first, berlin()) == "2027-10-31 02:10+02:00"
  expect text(second, berlin()) == "2027-10-31 02:10+01:00"
  expect read(text(second, berlin()), berlin()) == second
}

test "a time reads back to the minute" (minute: Minute) {
  expect read(text(minute, berlin()), berlin()) == minute
}

// An offset from UTC, of up to a week as in a zone's file. Only some have seconds.
data AnyOffset { minutes: OffsetMinutes, seconds: Seconds? }
type OffsetMinutes = Int where -10_080 <= it <= 10_080
type Seconds = Int where 1 <= it <= 59

fn AnyOffset.offset(self) -> zone.Offset {
  zone.Offset { seconds: @minutes * 60 + (@seconds else 0), name: "AAA" }
}

test "a time reads back in any zone, either side of any change of its clocks" (
  before: AnyOffset,
  after: AnyOffset,
  change: Minute,
) {
  local = Zone.from_changes(before.offset(), [(Moment.from_seconds(change * 60), after.offset())])
  jump = (after.minutes - before.minutes).abs()
  for distance in [-jump - 1, -jump, -1, 0, jump - 1, jump] {
    minute = Minute.of(change + distance) else continue
    expect read(text(minute, local), local) == minute
  }
}

// Most of these times are changes of the clocks. The last two offsets have seconds, as Liberia's
// did until 1972.
test "every minute near an awkward time reads back" {
  (rule, awkward) = each(
    (berlin_rule, "2027-03-28 01:00Z"),
    (berlin_rule, "2027-10-31 01:00Z"),
    ("NST3:30NDT,M3.2.0,M11.1.0", "2027-11-07 04:30Z"),
    ("CST5CDT,M3.2.0/0,M11.1.0/1", "2027-03-14 05:00Z"),
    ("AAA0BBB-2,M3.5.0/1,M10.5.0/3", "2027-10-31 01:00Z"),
    ("MMT0:44:30", "1972-01-06 12:00Z"),
    ("AAA0:44:30BBB,M3.5.0,M10.5.0/3", "2027-10-31 02:44Z"),
  )
  local = zone_of(rule)
  middle = read(awkward, local)
  for minute in middle - 150..=middle + 150 { expect read(text(minute, local), local) == minute }
}

test "the first and last minutes read back, where the clocks show another year" {
  local = zone_of(each("AAA12", "BBB-14"))
  minute = each(0, 4_222_846_079)
  expect read(text(minute, local), local) == minute
}
