// Where a ramp that began at the temperature `from` has got to.
import ./schedule { Ramp }
import ./units { Degrees, Period, Span, Temperature }

pub fn temperature_after(ramp: Ramp, from: Temperature, elapsed: Span) -> Temperature {
  // It never passes the target, and gets there just as the ramp ends.
  claim min(from, ramp.target) <= result <= max(from, ramp.target)
  claim (result == ramp.target) == (elapsed >= length(ramp, from))

  // It stays put for the first wait, and then moves by at most one increment for each interval.
  claim if elapsed < ramp.first_wait {
    result == from
  } else {
    ((result.units - from.units).abs() - ramp.increment.units) * ramp.interval
      <= ramp.increment.units * (elapsed - ramp.first_wait)
  }

  // It doesn't lag either. It has made every move that's due, and no other.
  claim is_on_course(ramp, from, elapsed, result)

  after_moves(ramp, from, moves_due(ramp, elapsed))
}

pub fn after_moves(ramp: Ramp, from: Temperature, moves: Size) -> Temperature {
  change = Degrees.units(min(moves * ramp.increment.units, distance(from, ramp.target)))
  if ramp.target > from { from + change } else { from - change }
}

// Returns the minutes that the ramp takes. Its last move is smaller if a whole one would overshoot.
pub fn length(ramp: Ramp, from: Temperature) -> Int {
  claim 0 <= result <= 1 << 52

  // It ends with the first move that covers the whole way.
  spec way = (ramp.target.units - from.units).abs()
  claim if way == 0 { result == 0 }
  claim every moves in 1..=way {
    if (moves - 1) * ramp.increment.units < way <= moves * ramp.increment.units {
      result == time_of_move(ramp, moves)
    }
  }

  if from == ramp.target { return 0 }

  later_moves = (distance(from, ramp.target) - 1) / ramp.increment.units
  ramp.first_wait + later_moves * ramp.interval
}

// This goes on counting after the ramp has reached its target.
pub fn moves_due(ramp: Ramp, elapsed: Span) -> Int {
  if elapsed < ramp.first_wait { 0 } else { 1 + (elapsed - ramp.first_wait) / ramp.interval }
}

pub fn wait_for_next_move(ramp: Ramp, elapsed: Span) -> Period {
  if elapsed < ramp.first_wait { return ramp.first_wait - elapsed }
  ramp.interval - (elapsed - ramp.first_wait) % ramp.interval
}

// This is in hundredths of a degree.
fn distance(a: Temperature, b: Temperature) -> Int { (a.units - b.units).abs() }

// Moves are counted from 1.
pub spec fn time_of_move(ramp: Ramp, move: Int) -> Int {
  ramp.first_wait + (move - 1) * ramp.interval
}

// From each move until the next, the temperature is that many increments toward the target, or at
// the target if that's nearer.
pub spec fn is_on_course(
  ramp: Ramp,
  from: Temperature,
  elapsed: Int,
  reached: Temperature,
) -> Bool {
  (elapsed >= ramp.first_wait or reached == from) and every moves: Int {
    if moves >= 1 and time_of_move(ramp, moves) <= elapsed < time_of_move(ramp, moves + 1) {
      reached.units
        == if ramp.target > from {
          min(from.units + moves * ramp.increment.units, ramp.target.units)
        } else {
          max(from.units - moves * ramp.increment.units, ramp.target.units)
        }
    }
  }
}
