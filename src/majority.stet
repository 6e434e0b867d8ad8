// Proves that a few false lows can't end a step of a smoothed line, and nor can a high reading.
import ./progress
import ./readings { Reading, TankLog, in_order }
import ./schedule { Condition, Schedule }
import ./smoothing { comes_from_window, last_window, median, medians }
import ./tally { count_below }
import ./tank { Tank }
import ./times { Minute }
import ./units { Gravity, Period }

// When a step that waits for `SG<` or `SG<=` has ended, some reading in that minute meets the
// condition itself. It has a window of three or more, and more than half of them meet it too.
pub proof fn low_gravity_takes_a_majority(
  plan: Schedule,
  length: Period,
  log: TankLog,
  now: Minute,
  step: Size,
  condition: Condition,
) {
  require in_order(log.readings), plan.smoothing == length, step < plan.steps.size
  require plan.steps[step].work is :hold(hold) and hold.until == condition
  require condition is :below(_) | :at_most(_)
  claim if Tank.at(now, plan, log) returns state and step < state.so_far.current() {
    any row in 0..log.readings.size {
      log.readings[row].time == state.so_far.began[step + 1]
        and is_met(condition, log.readings[row].gravity)
        and has_majority(log.readings[..row + 1], length, condition)
    }
  }

  spec smoothed = medians(log.readings, length)
  prove every at in 0..smoothed.size {
    if progress.meets(condition, smoothed, at) {
      any row in 0..log.readings.size {
        log.readings[row].time == smoothed[at].time
          and is_met(condition, log.readings[row].gravity)
          and has_majority(log.readings[..row + 1], length, condition)
      }
    }
  } by {
    comes_from_window(log.readings, length, at)
    prove every row in 0..log.readings.size {
      window = last_window(log.readings[..row + 1], length)
      if window.size >= 3 and is_met(condition, median(window)) {
        has_majority(log.readings[..row + 1], length, condition)
      }
    } by {
      median_has_majority(log.readings[..row + 1], length, condition)
    }
  }
}

// This is about the window of the last of `rows`. It shares nothing with smoothing.stet.
spec fn has_majority(rows: [Reading], length: Int, condition: Condition) -> Bool {
  last = rows.last() else return false
  window = rows.filter(row => last.time - row.time <= length)
  window.size >= 3 and 2 * window.count(row => is_met(condition, row.gravity)) > window.size
}

spec fn is_met(condition: Condition, gravity: Gravity) -> Bool {
  match condition {
    :below(limit) => gravity < limit
    :at_most(limit) => gravity <= limit
    :stable(_) => false
  }
}

proof fn median_has_majority(rows: [Reading], length: Int, condition: Condition) {
  require rows.size <= Size.max_items()

  spec window = last_window(rows, length)
  claim if window.size >= 3 and is_met(condition, median(window)) {
    has_majority(rows, length, condition)
  }

  // Over half of the window is no higher than its median, and all of those meet the condition.
  if window.size >= 3 and is_met(condition, median(window)) {
    prove count_below(window, median(window).units + 1)
      <= window.count(gravity => is_met(condition, gravity))
  }
}
