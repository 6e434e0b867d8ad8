// Times of day, as the cellar's clock shows them. Inside the program they are minutes since 1970
// in UTC, so that a hold is the right length when the clocks change.
import zone { Zone }

// This ends with the year 9998, so that every zone can show it with a year of four digits.
pub type Minute = Int where 0 <= it < 4_222_846_080

pub table BadTime | message: Str {
  malformed       | "expected a date and a time, such as 2027-01-05 14:30"
  skipped         | "the clocks went forward over that time"
  out_of_range    | "the year has to be from 1970 to 9998"
}

// Drops the seconds.
pub fn minute_of(moment: Moment) -> Minute {
  Minute.of(moment.seconds().floor_div(60)) else fail BadTime.out_of_range
}

// When the clocks go back, they show a time twice. It means the first, unless that is before
// `previous`, the time that was written just before it.
pub fn read(text: Str, local: Zone, previous: Minute = 0) -> Minute {
  parsed = parse(text) else fail BadTime.malformed
  match parsed.moment_in(local) {
    :unique(moment) => minute_of(moment)
    :ambiguous(first, second) => minute_of(if minute_of(first) < previous { second } else { first })
    :skipped(_, _) => fail BadTime.skipped
  }
}

// This includes one that the clocks skipped, or whose year is out of range.
pub fn is_date_and_time(text: Str) -> Bool { parse(text) is not none }

fn parse(text: Str) -> zone.ParsedTime? {
  // A date alone would pass for midnight, which could be out by a day.
  if text.has(':') { zone.parse_iso8601(text.upper_ascii()) } else { none }
}

// A time that the clocks show twice gets its offset from UTC, so that it reads back the same.
pub fn text(minute: Minute, local: Zone) -> Text {
  moment = Moment.from_seconds(minute * 60)

  // If a zone's offset has seconds, its clocks never show the start of one of these minutes. And an
  // offset of a day or more can't be read back.
  offset = local.offset_at(moment).seconds
  if offset % 60 != 0 or offset.abs() >= 24 * 60 * 60 { return zone.format("%F %H:%MZ", moment) }

  is_repeated = local.to_moment(local.to_local(moment)) is :ambiguous(_, _)
  local.format(if is_repeated { "%F %H:%M%:z" } else { "%F %H:%M" }, moment)
}
