// Steadies a floating sensor's readings, by taking the median of each one's window: itself, and
// those above it that are no more than some length of time older.
import ./readings { Reading }
import ./tally { Tally }
import ./units { Period }

// A reading has no smoothed SG unless its window has this many.
pub const fewest_readings = 3

// Returns each smoothed SG, at the time of its own reading.
pub fn smooth(log: [Reading], length: Period) -> List<Reading> {
  var smoothed = List<Reading>(), window = Tally.new(), first = 0
  for last, reading in log {
    window.add(reading.gravity)
    while reading.time - log[first].time > length {
      window.remove(log[first].gravity)
      first += 1
    }

    size = last + 1 - first
    if size >= fewest_readings {
      smoothed.push(Reading { time: reading.time, gravity: window.at_rank(size / 2) })
    }
  }

  smoothed
}

// Returns the number of readings in the last one's window.
pub fn last_window_size(log: [Reading], length: Period) -> Size {
  require log.size > 0

  log.count(reading => log[log.size - 1].time - reading.time <= length)
}
