// Compares the program with a brewer who watches the tank minute by minute. The model is written
// from README.md's words, and calls none of the program's code. Its numbers are small, so that
// readings, gaps, the ends of steps and a change of the clocks often fall on the same minute.
import ./helpers { berlin_rule, zone_of }
import ./parse
import ./readings
import ./report
import ./units { Degrees, degrees_text }

type Few = Int where 0 <= it <= 3
type Several = Int where 1 <= it <= 6

// A gravity of 1.010 plus `points` thousandths, taken `wait` minutes after the row before.
data Row { wait: Few, points: Few }

type Order =
  | set(degrees: Several)
  | hold(minutes: Several)
  | below(points: Few)
  | hold_then_at_most(minutes: Several, points: Few)
  | hold_stable(minutes: Several, gap: Several)
  | until_stable(minutes: Several, gap: Several)
  | ramp(increment: Several, minutes: Several, target: Several)

type Orders = List<Order> where it.size <= 6
type Rows = List<Row> where it.size <= 20

const last_minute = 59

// At the minute `change` since 1970, the cellar's clocks reach `hour` and move by `jump` minutes.
table Cellar    | rule: Str                        | date: Str    | change: Minute | hour: Int | jump: Int {
  utc           | "UTC0"                           | "1970-01-01" | 60             | 1         | 0
  berlin_spring | berlin_rule                      | "2027-03-28" | 30_103_260     | 2         | 60
  berlin_autumn | berlin_rule                      | "2027-10-31" | 30_415_740     | 3         | -60
  boston_autumn | "EST5EDT,M3.2.0,M11.1.0"         | "2027-11-07" | 30_426_120     | 2         | -60
  lord_howe     | "LST-10:30LDT-11,M10.1.0,M4.1.0" | "2027-04-04" | 30_112_740     | 2         | -30
}

// How many minutes before the change the tank starts.
type Lead = Int where 1 <= it <= 15

// What the cellar's clocks show, at a minute that's counted from the change.
fn Cellar.clock(self, minute: Int) -> Text {
  shown = @hour * 60 + minute + if minute >= 0 { @jump } else { 0 }
  "{@date} {(shown / 60).zero_pad(2)}:{(shown % 60).zero_pad(2)}"
}

// Each order is one step, after a first that sets 3C.
fn tag_for(orders: [Order]) -> Text {
  var tag = "3C", degrees = 3
  for order in orders {
    tag.add("; ")
    tag.add(match order {
      :set(to) => "{to}C"
      :hold(minutes) => "hold {minutes}m"
      :below(points) => "until SG<1.01{points}"
      :hold_then_at_most(minutes, points) => "hold {minutes}m and until SG<=1.01{points}"
      :hold_stable(minutes, gap) => "hold stable {minutes}m gap {gap}m"
      :until_stable(minutes, gap) => "until stable {minutes}m gap {gap}m"
      :ramp(_, _, to) if to == degrees => "{to}C"
      :ramp(increment, minutes, to) =>
        "{if to > degrees { "+" } else { "-" }}{increment}/{minutes}m to {to}"
    })

    if order is :set(to) | :ramp(_, _, to) { degrees = to }
  }

  tag
}

// In a smoothed line, `points` is the smoothed SG, and only `logged` is what the row says.
data Sample { minute: Int, points: Int, logged: Int }

data Brewer { degrees: Int = 3, began: List<Int> = [0, 0], seen: List<Sample> = [] }

fn Brewer.watch(edit self, orders: [Order], minute: Int) {
  while orders.get(@began.size - 2) is some(order) {
    elapsed = minute - @began[@began.size - 1]
    if order is :set(to) { @degrees = to }
    if order is :ramp(increment, minutes, to) and elapsed > 0 and elapsed % minutes == 0 {
      @degrees += (to - @degrees).clamp(-increment, increment)
    }

    fresh = List.filled_by(@seen.size, at => at).filter(at => @seen[at].minute == minute)
    is_done = match order {
      :set(_) => true
      :hold(minutes) => elapsed == minutes
      :below(points) => fresh.any(at => @seen[at].points < points and @seen[at].logged < points)
      :hold_then_at_most(minutes, points) => elapsed >= minutes
        and fresh.any(at => @seen[at].points <= points and @seen[at].logged <= points)
      :hold_stable(minutes, gap) =>
        elapsed >= minutes and fresh.any(at => looks_stable(@seen[..at + 1], minutes, gap))
      :until_stable(minutes, gap) => fresh.any(at => looks_stable(@seen[..at + 1], minutes, gap))
      :ramp(_, _, to) => @degrees == to
    }

    if not is_done { return }
    @began.push(minute)
  }
}

fn looks_stable(seen: [Sample], period: Int, gap: Int) -> Bool {
  opens = seen[seen.size - 1].minute - period
  first = seen.find_last_where(sample => sample.minute <= opens) else return false
  window = seen[first..]
  for at in 1..window.size {
    if window[at].minute - window[at - 1].minute > gap { return false }
  }

  window.all(a => window.all(b => a.points - b.points <= 1))
}

// The sample in the middle of each one's window, or the higher of the middle two.
fn medians(samples: [Sample], window: Int) -> List<Sample> {
  var found = List<Sample>()
  for at, sample in samples {
    recent = samples[..at + 1].filter(other => other.minute >= sample.minute - window)
    if recent.size < 3 { continue }
    highest_first = recent.map(other => other.points).sorted().reversed()
    found.push(Sample { ..sample, points: highest_first[(recent.size - 1) / 2] })
  }

  found
}

test "matches the model, with the first tag and with a new one every minute" (
  orders: Orders,
  rows: Rows,
  lead: Lead,
  has_from: Bool,
  drawn_window: Several,
) {
  window: Int? = each(none, drawn_window)
  cellar = each(Cellar.all)
  local = zone_of(cellar.rule)
  start = cellar.change - lead

  // The log opens with a row that has no gravity. If the tag has a `from`, that row is earlier.
  opened = cellar.clock(if has_from { -lead - 1 } else { -lead })
  from = if has_from { "from {cellar.clock(-lead)}; " } else { "" }
  smooth = if window is some(minutes) { "smooth {minutes}m; " } else { "" }
  tag = "{smooth}{from}{tag_for(orders)}"
  var samples = List<Sample>(), csv = "time,sg\n{opened},\n", taken = 0
  for row in rows {
    taken += row.wait
    samples.push(Sample { minute: taken, points: row.points, logged: row.points })
    csv.add("{cellar.clock(taken - lead)},1.01{row.points}\n")
  }

  log = readings.read_log(csv, local)
  plan = parse.parse(tag, local)
  var brewer = Brewer {}, handed_over = tag
  for minute in 0..=last_minute {
    brewer.seen = samples.filter(sample => sample.minute <= minute)
    if window is some(minutes) { brewer.seen = medians(brewer.seen, minutes) }
    brewer.watch(orders, minute)

    state = Tank.at(start + minute, plan, log)
    expect state.so_far.began.map(time => time - start) == brewer.began
    expect progress.temperature(plan.steps, state.so_far).units == brewer.degrees * 100

    handed_over =
      Tank.at(start + minute, parse.parse(handed_over, local), log).remaining_line(local)
    expect handed_over == state.remaining_line(local)
    expect handed_over.starts_with("from {cellar.clock(minute - lead)}")
    is_finished = brewer.began.size - 2 == orders.size
    expect handed_over.contains("; smooth ") == (window is not none and not is_finished)
    expect parse.parse(handed_over, local).steps[0].temperature.units == brewer.degrees * 100
  }
}

// The tests below are at a brewer's own pace, where the default gap matters.
const day = 24 * 60

// Each form of stable, for two days. A `gap` can follow it.
const stable_forms: List<Text> = [
  "until stable 48h",
  "hold until stable 48h",
  "hold stable 48h",
  "hold 1d and until stable 48h",
]

// Follows a line to the last of some readings, which all have the same gravity.
fn on_flat_log(line: Str, minutes: [Int]) -> Tank {
  rows = minutes.map(minute => "{times.text(minute, Zone.new_utc())},1.010\n")
  log = readings.read_log("time,sg\n{rows.join("")}", Zone.new_utc())
  Tank.at(minutes[minutes.size - 1], parse.parse(line), log)
}

// How many minutes a day's sample is after its usual time.
type Lateness = Int where -30 <= it <= 30

test "daily samples are stable once they span the period, and a missed day starts it again" (
  lateness: [Lateness; 7],
) {
  line = "18C {each(stable_forms)}; drop 2"
  (days, counted_from): (List<Int>, Int) = each(([0, 1, 2, 3], 0), ([0, 1, 3, 4, 5, 6], 2))
  minutes = days.map(date => date * day + 8 * 60 + lateness[date])
  due = minutes.first_where(minute => minute - minutes[counted_from] >= 2 * day)
  expect on_flat_log(line, minutes).so_far.began.get(1) == due and due is not none
}

type Gap = Int where 1 <= it <= 4 * day

test "the next shift allows just the gaps that the tag allowed" (drawn: Gap, handover: Gap) {
  gap: Int? = each(none, 24 * 60, 36 * 60, drawn)
  code = if gap is some(minutes) { " gap {minutes}m" } else { "" }
  tag = "from 1970-01-01 00:00; 18C {each(stable_forms)}{code}; drop 2"
  no_rows = TankLog { first_time: none, readings: [] }
  handed_over = Tank.at(handover, parse.parse(tag), no_rows).remaining_line(Zone.new_utc())

  allowed = gap else (36 * 60)
  expect handed_over.contains("gap") == (allowed != 36 * 60)

  // These readings span two days, and are as far apart as is allowed, or a minute further.
  spacing = allowed + each(0, 1)
  minutes = List.filled_by((2 * day).ceil_div(spacing) + 1, at => handover + at * spacing)
  for line in [tag, handed_over] {
    expect (on_flat_log(line, minutes).so_far.current() > 0) == (spacing == allowed)
  }
}

// The tests below are about the other scale, and count in hundredths of a degree.
type Hundredths = Int where -2500 <= it <= 7500
type Move = Int where 1 <= it <= 250

fn degrees(hundredths: Int) -> Text { degrees_text(Degrees.units(hundredths)) }

// Searches for the multiple of `unit` that's nearest to an exact conversion, where `freezing` is
// where 0C is on the Fahrenheit scale. Of two that are as near, it takes the one further from zero.
fn nearest_to(value: Int, scale: Scale, unit: Int, freezing: Int) -> Int {
  (exact, parts) = match scale {
    :fahrenheit => (value * 18 + freezing * 10, 10)
    :celsius => ((value - freezing) * 10, 18)
  }

  nearby = List.filled_by(3, at => (exact / parts / unit + at - 1) * unit)
  nearby.sorted_by(guess => ((guess * parts - exact).abs(), -guess.abs()))[0]
}

// A hold, a ramp and a hold, from minute 0.
data Recipe { from: Int, move: Int, to: Int }

fn Recipe.tag(self, scale: Scale) -> Text {
  pace = "{if @to > @from { "+" } else { "-" }}{degrees(@move)}/2m to {degrees(@to)}"
  "from 1970-01-01 00:00; {degrees(@from)}{scale.letter} hold 1m; {pace}; hold 1m"
}

// Returns the steps that are done and the temperature, at each minute until it's finished.
fn Recipe.minutes(self) -> List<(Int, Int)> {
  var minutes: List<(Int, Int)> = [(0, @from)], reached = @from
  while reached != @to {
    minutes.extend([(1, reached), (1, reached)])
    reached += (@to - reached).clamp(-@move, @move)
  }

  minutes + [(2, @to), (3, @to)]
}

fn at_minute(line: Str, minute: Int) -> Tank {
  Tank.at(minute, parse.parse(line), TankLog { first_time: none, readings: [] })
}

test "the next shift does what --scale showed, and gets a converted line whenever it can" (
  from: Hundredths,
  drawn: Move,
  moves: Several,
  shortfall: Move,
) {
  (own, other): (Scale, Scale) = each((:celsius, :fahrenheit), (:fahrenheit, :celsius))

  // The last two are whole tenths in the other scale.
  move = each(drawn, 100, 180)
  way = moves * move - each(0, shortfall % move)
  recipe = Recipe { from, move, to: from + each(way, -way) }
  shown = recipe.minutes().map(((done, exact)) => (done, nearest_to(exact, other, 10, 3200)))
  rounded = Recipe {
    from: nearest_to(from, other, 10, 3200),
    move: nearest_to(move, other, 1, 0),
    to: nearest_to(recipe.to, other, 10, 3200),
  }

  tag = recipe.tag(own)
  utc = Zone.new_utc()
  expect at_minute(tag, 0).remaining_line(utc, other)
    == if rounded.minutes() == shown { rounded.tag(other) } else { tag }

  for handover, (done_before, target) in shown {
    state = at_minute(tag, handover)
    expect report.report(state, utc, other)
      .contains("should be at {degrees(target)}{other.letter}.")

    line = state.remaining_line(utc, other)
    for minute in handover..shown.size {
      next = at_minute(line, minute)
      called_for = progress.temperature(next.plan.steps, next.so_far).units
      expect shown[minute].1
        == if next.plan.scale == other {
          called_for
        } else {
          nearest_to(called_for, other, 10, 3200)
        }

      expect min(done_before + next.so_far.current(), 3) == shown[minute].0
    }
  }
}

// Leaves out each word that's a temperature with its scale, and the remaining line.
fn without_degrees(answer: Str) -> List<Text> {
  words = answer.cut_text("Remaining:").0.words().map(word => Text(word))
  words.filter(word => word.trim_chars(ascii_set("0123456789.,-")) is not "C" | "F")
}

test "follow says the same in the other scale, but for the temperatures" (
  orders: Orders,
  rows: Rows,
) {
  utc = Zone.new_utc()
  var csv = "time,sg\n{times.text(0, utc)},\n", taken = 0
  for row in rows {
    taken += row.wait
    csv.add("{times.text(taken, utc)},1.01{row.points}\n")
  }

  (letter, other): (Str, Scale) = each(("C", :fahrenheit), ("F", :celsius))
  plan = parse.parse(tag_for(orders).replace("C", letter))
  log = readings.read_log(csv, utc)
  for minute in 0..=last_minute by 3 {
    state = Tank.at(minute, plan, log)
    answer = report.report(state, utc, other)
    expect without_degrees(answer) == without_degrees(report.report(state, utc))
    expect not answer.cut_text("Remaining:").0.contains(letter)
  }
}
