// Compares the program with a brewer who watches the tank minute by minute. The model is written
// from README.md's words, and calls none of the program's code. Its numbers are small, so that
// readings, gaps, the ends of steps and a change of the clocks often fall on the same minute.
import ./helpers { berlin_rule, zone_of }
import ./parse
import ./readings

pub type Few = Int where 0 <= it <= 3
pub type Several = Int where 1 <= it <= 6

// A gravity of 1.010 plus `points` thousandths, taken `wait` minutes after the row before.
pub data Row { wait: Few, points: Few }

pub type Order =
  | set(degrees: Several)
  | hold(minutes: Several)
  | below(points: Few)
  | hold_then_at_most(minutes: Several, points: Few)
  | hold_stable(minutes: Several, gap: Several)
  | until_stable(minutes: Several, gap: Several)
  | ramp(increment: Several, minutes: Several, target: Several)

pub type Orders = List<Order> where it.size <= 6
pub type Rows = List<Row> where it.size <= 20

pub const last_minute = 59

// At the minute `change` since 1970, the cellar's clocks reach `hour` and move by `jump` minutes.
table Cellar    | rule: Str                        | date: Str    | change: Minute | hour: Int | jump: Int {
  utc           | "UTC0"                           | "1970-01-01" | 60             | 1         | 0
  berlin_spring | berlin_rule                      | "2027-03-28" | 30_103_260     | 2         | 60
  berlin_autumn | berlin_rule                      | "2027-10-31" | 30_415_740     | 3         | -60
  boston_autumn | "EST5EDT,M3.2.0,M11.1.0"         | "2027-11-07" | 30_426_120     | 2         | -60
  lord_howe     | "LST-10:30LDT-11,M10.1.0,M4.1.0" | "2027-04-04" | 30_112_740     | 2         | -30
}

// How many minutes before the change the tank starts.
type Lead = Int where 1 <= it <= 15

// What the cellar's clocks show, at a minute that's counted from the change.
fn Cellar.clock(self, minute: Int) -> Text {
  shown = @hour * 60 + minute + if minute >= 0 { @jump } else { 0 }
  "{@date} {(shown / 60).zero_pad(2)}:{(shown % 60).zero_pad(2)}"
}

// Each order is one step, after a first that sets 3C.
pub fn tag_for(orders: [Order]) -> Text {
  var tag = "3C", degrees = 3
  for order in orders {
    tag.add("; ")
    tag.add(match order {
      :set(to) => "{to}C"
      :hold(minutes) => "hold {minutes}m"
      :below(points) => "until SG<1.01{points}"
      :hold_then_at_most(minutes, points) => "hold {minutes}m and until SG<=1.01{points}"
      :hold_stable(minutes, gap) => "hold stable {minutes}m gap {gap}m"
      :until_stable(minutes, gap) => "until stable {minutes}m gap {gap}m"
      :ramp(_, _, to) if to == degrees => "{to}C"
      :ramp(increment, minutes, to) =>
        "{if to > degrees { "+" } else { "-" }}{increment}/{minutes}m to {to}"
    })

    if order is :set(to) | :ramp(_, _, to) { degrees = to }
  }

  tag
}

// The log opens at the minute `opened`, with a row that has no gravity. The first wait counts from
// minute 0, and `clock` writes a minute as a time.
pub fn csv_for(rows: [Row], opened: Int, clock: fn(Int) -> Text) -> Text {
  lines = samples_for(rows).map(sample => "{clock(sample.minute)},1.01{sample.logged}\n")
  "time,sg\n{clock(opened)},\n{lines.join("")}"
}

// In a smoothed line, `points` is the smoothed SG, and only `logged` is what the row says.
data Sample { minute: Int, points: Int, logged: Int }

fn samples_for(rows: [Row]) -> List<Sample> {
  var samples = List<Sample>(), taken = 0
  for row in rows {
    taken += row.wait
    samples.push(Sample { minute: taken, points: row.points, logged: row.points })
  }

  samples
}

data Brewer { degrees: Int = 3, began: List<Int> = [0, 0], seen: List<Sample> = [] }

fn Brewer.watch(edit self, orders: [Order], minute: Int) {
  while orders.get(@began.size - 2) is some(order) {
    elapsed = minute - @began[@began.size - 1]
    if order is :set(to) { @degrees = to }
    if order is :ramp(increment, minutes, to) and elapsed > 0 and elapsed % minutes == 0 {
      @degrees += (to - @degrees).clamp(-increment, increment)
    }

    fresh = List.filled_by(@seen.size, at => at).filter(at => @seen[at].minute == minute)
    is_done = match order {
      :set(_) => true
      :hold(minutes) => elapsed == minutes
      :below(points) => fresh.any(at => @seen[at].points < points and @seen[at].logged < points)
      :hold_then_at_most(minutes, points) => elapsed >= minutes
        and fresh.any(at => @seen[at].points <= points and @seen[at].logged <= points)
      :hold_stable(minutes, gap) =>
        elapsed >= minutes and fresh.any(at => looks_stable(@seen[..at + 1], minutes, gap))
      :until_stable(minutes, gap) => fresh.any(at => looks_stable(@seen[..at + 1], minutes, gap))
      :ramp(_, _, to) => @degrees == to
    }

    if not is_done { return }
    @began.push(minute)
  }
}

fn looks_stable(seen: [Sample], period: Int, gap: Int) -> Bool {
  opens = seen[seen.size - 1].minute - period
  first = seen.find_last_where(sample => sample.minute <= opens) else return false
  window = seen[first..]
  for at in 1..window.size {
    if window[at].minute - window[at - 1].minute > gap { return false }
  }

  window.all(a => window.all(b => a.points - b.points <= 1))
}

// The sample in the middle of each one's window, or the higher of the middle two.
fn medians(samples: [Sample], window: Int) -> List<Sample> {
  var found = List<Sample>()
  for at, sample in samples {
    recent = samples[..at + 1].filter(other => other.minute >= sample.minute - window)
    if recent.size < 3 { continue }
    highest_first = recent.map(other => other.points).sorted().reversed()
    found.push(Sample { ..sample, points: highest_first[(recent.size - 1) / 2] })
  }

  found
}

test "matches the model, with the first tag and with a new one every minute" (
  orders: Orders,
  rows: Rows,
  lead: Lead,
  has_from: Bool,
  drawn_window: Several,
) {
  window: Int? = each(none, drawn_window)
  cellar = each(Cellar.all)
  local = zone_of(cellar.rule)
  start = cellar.change - lead

  from = if has_from { "from {cellar.clock(-lead)}; " } else { "" }
  smooth = if window is some(minutes) { "smooth {minutes}m; " } else { "" }
  tag = "{smooth}{from}{tag_for(orders)}"
  samples = samples_for(rows)

  // If the tag has a `from`, the log opens before it.
  csv = csv_for(rows, if has_from { -1 } else { 0 }, minute => cellar.clock(minute - lead))
  log = readings.read_log(csv, local)
  plan = parse.parse(tag, local)
  var brewer = Brewer {}, handed_over = tag
  for minute in 0..=last_minute {
    brewer.seen = samples.filter(sample => sample.minute <= minute)
    if window is some(minutes) { brewer.seen = medians(brewer.seen, minutes) }
    brewer.watch(orders, minute)

    state = Tank.at(start + minute, plan, log)
    expect state.so_far.began.map(time => time - start) == brewer.began
    expect progress.temperature(plan.steps, state.so_far).units == brewer.degrees * 100

    handed_over =
      Tank.at(start + minute, parse.parse(handed_over, local), log).remaining_line(local).text
    expect handed_over == state.remaining_line(local).text
    expect handed_over.starts_with("from {cellar.clock(minute - lead)}")
    is_finished = brewer.began.size - 2 == orders.size
    expect handed_over.contains("; smooth ") == (window is not none and not is_finished)
    expect parse.parse(handed_over, local).steps[0].temperature.units == brewer.degrees * 100
  }
}
