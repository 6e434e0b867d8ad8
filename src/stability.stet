// Decides when gravity has stopped moving.
import ./readings { Reading, in_order }
import ./schedule { Stability }
import ./units { Gravity }

// The readings from `first` to `last` agree with each other, and have no gap that's too long.
pub spec fn is_steady(log: [Reading], first: Int, last: Int, rule: Stability) -> Bool {
  0 <= first <= last < log.size
    and (every at in first..last { log[at + 1].time - log[at].time <= rule.max_gap })
    and every a in first..=last {
      every b in first..=last { log[a].gravity - log[b].gravity <= rule.tolerance }
    }
}

// A reading is stable if it ends a steady run that spans the whole period.
pub spec fn is_stable(log: [Reading], last: Int, rule: Stability) -> Bool {
  any first in 0..=last {
    is_steady(log, first, last, rule) and log[last].time - log[first].time >= rule.period
  }
}

// Returns the position of the first stable reading that was taken at or after `earliest`.
pub fn find_stable(log: [Reading], rule: Stability, earliest: Int) -> Size? {
  proved require in_order(log)
  claim if result is some(at) {
    at < log.size and log[at].time >= earliest and is_stable(log, at, rule)
  }

  claim every at in 0..(result else log.size) {
    log[at].time < earliest or not is_stable(log, at, rule)
  }

  opening = log.partition_point(reading => reading.time < earliest)
  if opening == log.size { return none }

  var last = opening, run = longest_run(log, opening, rule)
  while log[last].time - log[run.first].time < rule.period {
    invariant opening <= last < log.size and is_longest_run(run, log, last, rule)
    invariant every at in 0..last { log[at].time < earliest or not is_stable(log, at, rule) }

    last += 1
    reading = log.get(last) else return none

    // Most readings fall inside the run's range, so a long log takes few searches backward.
    is_inside = run.lowest <= reading.gravity <= run.highest
    if not is_inside or reading.time - log[last - 1].time > rule.max_gap {
      run = longest_run(log, last, rule)
    }
  }

  last
}

// Steady readings, from the position `first` on.
pub data Run { first: Size, lowest: Gravity, highest: Gravity }

spec fn is_longest_run(run: Run, log: [Reading], last: Int, rule: Stability) -> Bool {
  is_steady(log, run.first, last, rule)
    and not is_steady(log, run.first - 1, last, rule)
    and run.highest - run.lowest <= rule.tolerance
    and every at in run.first..=last { run.lowest <= log[at].gravity <= run.highest }
}

// Returns the longest steady run that ends at the position `last`.
pub fn longest_run(log: [Reading], last: Size, rule: Stability) -> Run {
  require last < log.size
  claim is_longest_run(result, log, last, rule)

  var run = Run { first: last, lowest: log[last].gravity, highest: log[last].gravity }
  while run.first > 0 {
    earlier = log[run.first - 1]
    lowest = min(run.lowest, earlier.gravity)
    highest = max(run.highest, earlier.gravity)
    if log[run.first].time - earlier.time > rule.max_gap { break }
    if highest - lowest > rule.tolerance { break }
    run = Run { first: run.first - 1, lowest, highest }
  }

  run
}
