// Compares the program with a brewer who watches the tank minute by minute. The model is written
// from README.md's words, and calls none of the program's code. Its numbers are small, so that
// readings, gaps and the ends of steps often fall on the same minute.
import ./parse
import ./readings

type Few = Int where 0 <= it <= 3
type Several = Int where 1 <= it <= 6

// A gravity of 1.010 plus `points` thousandths, taken `wait` minutes after the row before.
data Row { wait: Few, points: Few }

type Order =
  | set(degrees: Several)
  | hold(minutes: Several)
  | below(points: Few)
  | hold_then_at_most(minutes: Several, points: Few)
  | hold_stable(minutes: Several, gap: Several)
  | until_stable(minutes: Several, gap: Several)
  | ramp(increment: Several, minutes: Several, target: Several)

type Orders = List<Order> where it.size <= 6
type Rows = List<Row> where it.size <= 20

const last_minute = 59

fn clock(minute: Int) -> Text {
  "1970-01-01 {(minute / 60).zero_pad(2)}:{(minute % 60).zero_pad(2)}"
}

// Each order is one step, after a first that sets 3C.
fn tag_for(orders: [Order]) -> Text {
  var tag = "from {clock(0)}; 3C", degrees = 3
  for order in orders {
    tag.add("; ")
    tag.add(match order {
      :set(to) => "{to}C"
      :hold(minutes) => "hold {minutes}m"
      :below(points) => "until SG<1.01{points}"
      :hold_then_at_most(minutes, points) => "hold {minutes}m and until SG<=1.01{points}"
      :hold_stable(minutes, gap) => "hold stable {minutes}m gap {gap}m"
      :until_stable(minutes, gap) => "until stable {minutes}m gap {gap}m"
      :ramp(_, _, to) if to == degrees => "{to}C"
      :ramp(increment, minutes, to) =>
        "{if to > degrees { "+" } else { "-" }}{increment}/{minutes}m to {to}"
    })

    if order is :set(to) | :ramp(_, _, to) { degrees = to }
  }

  tag
}

data Sample { minute: Int, points: Int }

data Brewer { degrees: Int = 3, began: List<Int> = [0, 0], seen: List<Sample> = [] }

fn Brewer.watch(edit self, orders: [Order], minute: Int) {
  while orders.get(@began.size - 2) is some(order) {
    elapsed = minute - @began[@began.size - 1]
    if order is :set(to) { @degrees = to }
    if order is :ramp(increment, minutes, to) and elapsed > 0 and elapsed % minutes == 0 {
      @degrees += (to - @degrees).clamp(-increment, increment)
    }

    fresh = List.filled_by(@seen.size, at => at).filter(at => @seen[at].minute == minute)
    is_done = match order {
      :set(_) => true
      :hold(minutes) => elapsed == minutes
      :below(points) => fresh.any(at => @seen[at].points < points)
      :hold_then_at_most(minutes, points) =>
        elapsed >= minutes and fresh.any(at => @seen[at].points <= points)
      :hold_stable(minutes, gap) =>
        elapsed >= minutes and fresh.any(at => looks_stable(@seen[..at + 1], minutes, gap))
      :until_stable(minutes, gap) => fresh.any(at => looks_stable(@seen[..at + 1], minutes, gap))
      :ramp(_, _, to) => @degrees == to
    }

    if not is_done { return }
    @began.push(minute)
  }
}

fn looks_stable(seen: [Sample], period: Int, gap: Int) -> Bool {
  opens = seen[seen.size - 1].minute - period
  first = seen.find_last_where(sample => sample.minute <= opens) else return false
  window = seen[first..]
  for at in 1..window.size {
    if window[at].minute - window[at - 1].minute > gap { return false }
  }

  window.all(a => window.all(b => a.points - b.points <= 1))
}

test "matches the model, with the first tag and with a new one every minute" (
  orders: Orders,
  rows: Rows,
) {
  utc = Zone.new_utc()
  var samples = List<Sample>(), csv = "time,sg\n", taken = 0
  for row in rows {
    taken += row.wait
    samples.push(Sample { minute: taken, points: row.points })
    csv.add("{clock(taken)},1.01{row.points}\n")
  }

  log = readings.read_log(csv, utc)
  plan = parse.parse(tag_for(orders))
  var brewer = Brewer {}, handed_over = tag_for(orders)
  for minute in 0..=last_minute {
    brewer.seen = samples.filter(sample => sample.minute <= minute)
    brewer.watch(orders, minute)

    state = Tank.at(minute, plan, log)
    expect state.so_far.began.map(time => Int(time)) == brewer.began
    expect progress.temperature(plan.steps, state.so_far).units == brewer.degrees * 100

    handed_over = Tank.at(minute, parse.parse(handed_over), log).remaining_line(utc)
    expect handed_over == state.remaining_line(utc)
    expect parse.parse(handed_over).steps[0].temperature.units == brewer.degrees * 100
  }
}
