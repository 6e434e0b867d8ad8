// Follows a tank at a brewer's own pace, where the default gap between readings matters.
import zone { Zone }
import ./parse
import ./readings { TankLog }
import ./tank { Tank }
import ./times

const day = 24 * 60

// Each form of stable, for two days. A `gap` can follow it.
const stable_forms: List<Text> = [
  "until stable 48h",
  "hold until stable 48h",
  "hold stable 48h",
  "hold 1d and until stable 48h",
]

// Follows a line to the last of some readings, which all have the same gravity.
fn on_flat_log(line: Str, minutes: [Int]) -> Tank {
  rows = minutes.map(minute => "{times.text(minute, Zone.new_utc())},1.010\n")
  log = readings.read_log("time,sg\n{rows.join("")}", Zone.new_utc())
  Tank.at(minutes[minutes.size - 1], parse.parse(line), log)
}

// How many minutes a day's sample is after its usual time.
type Lateness = Int where -30 <= it <= 30

test "daily samples are stable once they span the period, and a missed day starts it again" (
  lateness: [Lateness; 7],
) {
  line = "18C {each(stable_forms)}; drop 2"
  (days, counted_from): (List<Int>, Int) = each(([0, 1, 2, 3], 0), ([0, 1, 3, 4, 5, 6], 2))
  minutes = days.map(date => date * day + 8 * 60 + lateness[date])
  due = minutes.first_where(minute => minute - minutes[counted_from] >= 2 * day)
  expect on_flat_log(line, minutes).so_far.began.get(1) == due and due is not none
}

type Gap = Int where 1 <= it <= 4 * day

test "the next shift allows just the gaps that the tag allowed" (drawn: Gap, handover: Gap) {
  gap: Int? = each(none, 24 * 60, 36 * 60, drawn)
  code = if gap is some(minutes) { " gap {minutes}m" } else { "" }
  tag = "from 1970-01-01 00:00; 18C {each(stable_forms)}{code}; drop 2"
  no_rows = TankLog { first_time: none, readings: [] }
  handed_over = Tank.at(handover, parse.parse(tag), no_rows).remaining_line(Zone.new_utc()).text

  allowed = gap else (36 * 60)
  expect handed_over.contains("gap") == (allowed != 36 * 60)

  // These readings span two days, and are as far apart as is allowed, or a minute further.
  spacing = allowed + each(0, 1)
  minutes = List.filled_by((2 * day).ceil_div(spacing) + 1, at => handover + at * spacing)
  for line in [tag, handed_over] {
    expect (on_flat_log(line, minutes).so_far.current() > 0) == (spacing == allowed)
  }
}
