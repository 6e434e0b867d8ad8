// Steadies a floating sensor's readings, by taking the median of each one's window: itself, and
// those above it that are no more than some length of time older.
import ./judging { JudgedReading }
import ./readings { Reading, in_order }
import ./tally { Tally, count_below }
import ./units { Gravity, Period }

// A reading has no smoothed SG unless its window has this many.
pub const fewest_readings = 3

// Returns what a line's conditions judge. Without `smoothing`, that's every reading as it was
// logged.
pub fn readings_to_judge(log: [Reading], smoothing: Period?) -> List<JudgedReading> {
  proved require in_order(log)
  claim result == judged(log, smoothing)

  if smoothing is some(length) { return smooth(log, length) }
  log.map(reading => JudgedReading.unsmoothed(reading.time, reading.gravity))
}

// Leaves out each reading that has no smoothed SG.
fn smooth(log: [Reading], length: Period) -> List<JudgedReading> {
  proved require in_order(log)
  claim result == medians(log, length)
  claim never panics
  claim terminates

  var smoothed = List<JudgedReading>(), window = Tally.new(), first = 0
  for last, reading in log {
    // The readings so far are smoothed, and the tally has the window of the latest of them.
    invariant smoothed == medians(log[..last], length)
    invariant 0 <= first <= last and window.counted == gravities(log[first..last])
    invariant first == 0 or log[last - 1].time - log[first - 1].time > length

    window.add(reading.gravity)
    while reading.time - log[first].time > length {
      invariant 0 <= first <= last and window.counted == gravities(log[first..last + 1])

      window.remove(log[first].gravity)
      first += 1
    }

    proof window_is_from(log[..last + 1], length, first)
    size = last + 1 - first
    if size >= fewest_readings {
      middle = window.at_rank(size / 2)
      proof only_median(last_window(log[..last + 1], length), middle)
      smoothed.push(JudgedReading {
        time: reading.time,
        logged_sg: reading.gravity,
        judged_sg: middle,
      })
    }
  }

  smoothed
}

// Returns the number of readings in the last one's window.
pub fn last_window_size(log: [Reading], length: Period) -> Size {
  require log.size > 0
  claim result == last_window(log, length).size

  log.count(reading => log[log.size - 1].time - reading.time <= length)
}

// The smoothed SGs, as they would be found by sorting each window afresh.
pub spec fn medians(log: [Reading], length: Int) -> [JudgedReading] {
  opaque

  require log.size <= Size.max_items()
  claim result.size <= log.size
  claim if in_order(log) {
    judging.in_order(result)
      and every smoothed in result { smoothed.time <= log[log.size - 1].time }
  }

  last = log.last() else return []
  window = last_window(log, length)
  earlier = medians(log[..log.size - 1], length)
  if window.size < 3 { return earlier }
  earlier + [JudgedReading { time: last.time, logged_sg: last.gravity, judged_sg: median(window) }]
}

pub spec fn last_window(log: [Reading], length: Int) -> [Gravity] {
  claim result.size <= log.size

  last = log.last() else return []
  gravities(log.filter(reading => reading.time >= last.time - length))
}

spec fn gravities(log: [Reading]) -> [Gravity] { log.map(reading => reading.gravity) }

// With an even count, this is the higher of the middle two.
pub spec fn median(window: [Gravity]) -> Gravity {
  require 0 < window.size <= Size.max_items()
  claim count_below(window, result.units) <= window.size / 2 < count_below(window, result.units + 1)

  window.sorted()[window.size / 2]
}

// In a log that's in order, a window is a run of rows.
proof fn window_is_from(log: [Reading], length: Int, first: Int) {
  require in_order(log), 0 <= first < log.size
  require log[log.size - 1].time - log[first].time <= length
  require first == 0 or log[log.size - 1].time - log[first - 1].time > length
  claim last_window(log, length) == gravities(log[first..])

  spec opens = log[log.size - 1].time - length
  filter_none(log[..first], reading => reading.time >= opens)
}

// Only one gravity has the middle rank.
proof fn only_median(window: [Gravity], gravity: Gravity) {
  require window.size <= Size.max_items(), count_below(window, gravity.units) <= window.size / 2
  require window.size / 2 < count_below(window, gravity.units + 1)
  claim window.size > 0 and gravity == median(window)
}

// A row that's added to the end of the log never changes an earlier reading's smoothed SG. It can
// only add its own, at its own time.
pub proof fn later_rows_only_add(log: [Reading], length: Int, known: Size) {
  require known <= log.size <= Size.max_items()

  spec before = medians(log[..known], length)
  spec after = medians(log, length)
  claim before.size <= after.size and before == after[..before.size]
  claim every at in before.size..after.size {
    any row in known..log.size { after[at].time == log[row].time }
  }

  if known < log.size { later_rows_only_add(log[..log.size - 1], length, known) }
}

// Each smoothed SG is the median of some reading's window, which has three or more.
pub proof fn comes_from_window(log: [Reading], length: Int, at: Int) {
  require log.size <= Size.max_items(), 0 <= at < medians(log, length).size

  spec smoothed = medians(log, length)[at]
  claim any row in 0..log.size {
    window = last_window(log[..row + 1], length)
    log[row].time == smoothed.time
      and log[row].gravity == smoothed.logged_sg
      and window.size >= 3
      and smoothed.judged_sg == median(window)
  }

  if at < medians(log[..log.size - 1], length).size {
    comes_from_window(log[..log.size - 1], length, at)
  }
}

// What a line's conditions judge.
pub spec fn judged(log: [Reading], smoothing: Period?) -> [JudgedReading] {
  opaque

  require log.size <= Size.max_items()
  claim result.size <= log.size and if in_order(log) { judging.in_order(result) }

  if smoothing is some(length) { return medians(log, length) }
  log.map(reading => JudgedReading {
    time: reading.time,
    logged_sg: reading.gravity,
    judged_sg: reading.gravity,
  })
}

// The rows from `known` on only add to what's judged, and add nothing from before `since`.
pub proof fn judged_only_grows(log: [Reading], smoothing: Period?, known: Size, since: Int) {
  require known <= log.size <= Size.max_items()
  require every at in known..log.size { log[at].time >= since }

  spec before = judged(log[..known], smoothing)
  spec after = judged(log, smoothing)
  claim before.size <= after.size and before == after[..before.size]
  claim every at in before.size..after.size { after[at].time >= since }

  if smoothing is some(length) { later_rows_only_add(log, length, known) }
}
