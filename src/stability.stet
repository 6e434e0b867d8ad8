// Decides when gravity has stopped moving.
import ./judging { JudgedReading, in_order }
import ./schedule { Stability }
import ./units { Density, Gravity }

// The readings from `first` to `last` agree with each other, and have no gap that's too long.
pub spec fn is_steady(log: [JudgedReading], first: Int, last: Int, rule: Stability) -> Bool {
  0 <= first <= last < log.size
    and (every at in first..last { log[at + 1].time - log[at].time <= rule.max_gap })
    and every a in first..=last {
      every b in first..=last { log[a].judged_sg - log[b].judged_sg <= rule.tolerance }
    }
}

// A reading is stable if it ends a steady run that spans the whole period.
pub spec fn is_stable(log: [JudgedReading], last: Int, rule: Stability) -> Bool {
  any first in 0..=last {
    is_steady(log, first, last, rule) and log[last].time - log[first].time >= rule.period
  }
}

// Returns the position of the first stable reading that was taken at or after `earliest`.
pub fn find_stable(log: [JudgedReading], rule: Stability, earliest: Int) -> Size? {
  proved require in_order(log)
  claim if result is some(at) {
    at < log.size and log[at].time >= earliest and is_stable(log, at, rule)
  }

  claim every at in 0..(result else log.size) {
    log[at].time < earliest or not is_stable(log, at, rule)
  }

  var last = log.partition_point(reading => reading.time < earliest)
  while last < log.size {
    // No chance has been missed so far.
    invariant every at in 0..last { log[at].time < earliest or not is_stable(log, at, rule) }

    first = longest_run(log, last, rule).first
    if log[last].time - log[first].time >= rule.period { return last }
    last = skip_unstable(log, first, last, rule)
  }

  none
}

// Slides the longest run that ends at `pivot` forward, until it spans the period or has left
// `pivot` behind. So the next search backward either succeeds or covers only new readings.
fn skip_unstable(log: [JudgedReading], first: Size, pivot: Size, rule: Stability) -> Size {
  require first <= pivot < log.size
  proved require in_order(log)
  proved require is_steady(log, first, pivot, rule) and not is_steady(log, first - 1, pivot, rule)
  claim pivot < result <= log.size
  claim every at in pivot + 1..result { not is_stable(log, at, rule) }

  // Stopping sooner would give the same answers, but take a minute on a year of falling readings.
  claim result == log.size
    or is_stable(log, result, rule)
    or not is_steady(log, pivot, result, rule)

  // The run's range is that of its part up to `pivot` joined with that of its part since.
  up_to_pivot = ranges_back(log, first, pivot)
  var since_pivot = Range.of(log[pivot]), start = first
  for last in pivot + 1..log.size {
    invariant is_range(since_pivot, log, pivot, last - 1)
    invariant is_steady(log, start, last - 1, rule)
      and not is_steady(log, start - 1, last - 1, rule)

    if log[last].time - log[last - 1].time > rule.max_gap { return last }
    since_pivot = since_pivot.join(Range.of(log[last]))
    if since_pivot.width() > rule.tolerance { return last }

    while up_to_pivot[pivot - start].join(since_pivot).width() > rule.tolerance {
      invariant first <= start <= pivot and not is_steady(log, start - 1, last, rule)
      invariant is_steady(log, start, last - 1, rule)

      start += 1
    }

    if log[last].time - log[start].time >= rule.period { return last }
  }

  log.size
}

// The lowest and the highest of some readings.
data Range { lowest: Gravity, highest: Gravity }

fn Range.of(reading: JudgedReading) -> Range {
  Range { lowest: reading.judged_sg, highest: reading.judged_sg }
}

fn Range.join(self, other: Range) -> Range {
  Range { lowest: min(@lowest, other.lowest), highest: max(@highest, other.highest) }
}

fn Range.width(self) -> Density { @highest - @lowest }

spec fn is_range(range: Range, log: [JudgedReading], first: Int, last: Int) -> Bool {
  0 <= first <= last < log.size
    and (every at in first..=last { range.lowest <= log[at].judged_sg <= range.highest })
    and (any at in first..=last { log[at].judged_sg == range.lowest })
    and any at in first..=last { log[at].judged_sg == range.highest }
}

// Returns the range of each stretch that ends at `last`, shortest first.
fn ranges_back(log: [JudgedReading], first: Size, last: Size) -> List<Range> {
  require first <= last < log.size
  claim result.size == last - first + 1
  claim every back in 0..result.size { is_range(result[back], log, last - back, last) }

  var ranges: List<Range> = [Range.of(log[last])]
  for back in 1..last - first + 1 {
    ranges.push(ranges[back - 1].join(Range.of(log[last - back])))
  }

  ranges
}

// Steady readings, from the position `first` on.
pub type Run { pub first: Size, range: Range }

spec fn is_longest_run(run: Run, log: [JudgedReading], last: Int, rule: Stability) -> Bool {
  is_steady(log, run.first, last, rule)
    and not is_steady(log, run.first - 1, last, rule)
    and is_range(run.range, log, run.first, last)
}

// Returns the longest steady run that ends at the position `last`.
pub fn longest_run(log: [JudgedReading], last: Size, rule: Stability) -> Run {
  require last < log.size
  claim is_longest_run(result, log, last, rule)

  var run = Run { first: last, range: Range.of(log[last]) }
  while run.first > 0 {
    earlier = log[run.first - 1]
    range = run.range.join(Range.of(earlier))
    if log[run.first].time - earlier.time > rule.max_gap { break }
    if range.width() > rule.tolerance { break }
    run = Run { first: run.first - 1, range }
  }

  run
}
