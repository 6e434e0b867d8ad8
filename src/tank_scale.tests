// Follows a tank and hands it over in the other scale. The model counts in hundredths of a degree.
import zone { Zone }
import ./parse
import ./progress
import ./readings { TankLog }
import ./report { report_in }
import ./tank { Orders, Rows, Several, Tank, csv_for, last_minute, tag_for }
import ./times
import ./units { Degrees, Scale, degrees_text }

type Hundredths = Int where -2500 <= it <= 7500
type Move = Int where 1 <= it <= 250

fn degrees(hundredths: Int) -> Text { degrees_text(Degrees.units(hundredths)) }

// Searches for the multiple of `unit` that's nearest to an exact conversion, where `freezing` is
// where 0C is on the Fahrenheit scale. Of two that are as near, it takes the one further from zero.
fn nearest_to(value: Int, scale: Scale, unit: Int, freezing: Int) -> Int {
  (exact, parts) = match scale {
    :fahrenheit => (value * 18 + freezing * 10, 10)
    :celsius => ((value - freezing) * 10, 18)
  }

  nearby = List.filled_by(3, at => (exact / parts / unit + at - 1) * unit)
  nearby.sorted_by(guess => ((guess * parts - exact).abs(), -guess.abs()))[0]
}

// A hold, a ramp and a hold, from minute 0.
data Recipe { from: Int, move: Int, to: Int }

fn Recipe.tag(self, scale: Scale) -> Text {
  pace = "{if @to > @from { "+" } else { "-" }}{degrees(@move)}/2m to {degrees(@to)}"
  "from 1970-01-01 00:00; {degrees(@from)}{scale.letter} hold 1m; {pace}; hold 1m"
}

// Returns the steps that are done and the temperature, at each minute until it's finished.
fn Recipe.minutes(self) -> List<(Int, Int)> {
  var minutes: List<(Int, Int)> = [(0, @from)], reached = @from
  while reached != @to {
    minutes.extend([(1, reached), (1, reached)])
    reached += (@to - reached).clamp(-@move, @move)
  }

  minutes + [(2, @to), (3, @to)]
}

fn at_minute(line: Str, minute: Int) -> Tank {
  Tank.at(minute, parse.parse(line), TankLog { first_time: none, readings: [] })
}

test "the next shift does what --scale showed, and gets a converted line whenever it can" (
  from: Hundredths,
  drawn: Move,
  moves: Several,
  shortfall: Move,
) {
  (own, other): (Scale, Scale) = each((:celsius, :fahrenheit), (:fahrenheit, :celsius))

  // The last two are whole tenths in the other scale.
  move = each(drawn, 100, 180)
  way = moves * move - each(0, shortfall % move)
  recipe = Recipe { from, move, to: from + each(way, -way) }
  shown = recipe.minutes().map(((done, exact)) => (done, nearest_to(exact, other, 10, 3200)))
  rounded = Recipe {
    from: nearest_to(from, other, 10, 3200),
    move: nearest_to(move, other, 1, 0),
    to: nearest_to(recipe.to, other, 10, 3200),
  }

  tag = recipe.tag(own)
  utc = Zone.new_utc()
  expect at_minute(tag, 0).remaining_line(utc, other).text
    == if rounded.minutes() == shown { rounded.tag(other) } else { tag }

  for handover, (done_before, target) in shown {
    state = at_minute(tag, handover)
    expect report_in(state, other).contains("should be at {degrees(target)}{other.letter}.")

    line = state.remaining_line(utc, other).text
    for minute in handover..shown.size {
      next = at_minute(line, minute)
      called_for = progress.temperature(next.plan.steps, next.so_far).units
      expect shown[minute].1
        == if next.plan.scale == other {
          called_for
        } else {
          nearest_to(called_for, other, 10, 3200)
        }

      expect min(done_before + next.so_far.current(), 3) == shown[minute].0
    }
  }
}

// Leaves out each word that's a temperature with its scale, and the remaining line.
fn without_degrees(answer: Str) -> List<Text> {
  words = answer.cut_text("Remaining:").0.words().map(word => Text(word))
  words.filter(word => word.trim_chars(ascii_set("0123456789.,-")) is not "C" | "F")
}

test "follow says the same in the other scale, but for the temperatures" (
  orders: Orders,
  rows: Rows,
) {
  utc = Zone.new_utc()
  csv = csv_for(rows, 0, minute => times.text(minute, utc))
  (letter, other): (Str, Scale) = each(("C", :fahrenheit), ("F", :celsius))
  plan = parse.parse(tag_for(orders).replace("C", letter))
  log = readings.read_log(csv, utc)
  for minute in 0..=last_minute by 3 {
    state = Tank.at(minute, plan, log)
    answer = report_in(state, other)
    expect without_degrees(answer) == without_degrees(report_in(state, none))
    expect not answer.cut_text("Remaining:").0.contains(letter)
  }
}
