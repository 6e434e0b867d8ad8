// Turns a tag's degrees into those of the scale that's shown.
import ./ramp
import ./schedule { Ramp, Schedule, Step }
import ./units { Degrees, Increment, Scale, Temperature }

// The two scales may be the same, and then nothing is converted or rounded.
pub data Conversion { from: Scale, to: Scale }

// Unless a scale is `wanted`, a schedule is shown in its own.
pub fn Conversion.new(plan: Schedule, wanted: Scale?) -> Conversion {
  Conversion { from: plan.scale, to: wanted else plan.scale }
}

// Rounds to the nearest tenth, which is what a controller takes. The result may be outside the
// range that a line can have.
pub fn Conversion.temperature(self, degrees: Temperature) -> Degrees {
  tenths = match (@from, @to) {
    (:celsius, :fahrenheit) => nearest(degrees.units * 9 + 3200 * 5, 50)
    (:fahrenheit, :celsius) => nearest((degrees.units - 3200) * 5, 90)
    else => return degrees
  }

  Degrees.units(tenths * 10)
}

// A ramp's move is a difference, so the 32 doesn't come into it. Rounds to the nearest hundredth.
pub fn Conversion.increment(self, degrees: Increment) -> Degrees {
  match (@from, @to) {
    (:celsius, :fahrenheit) => Degrees.units(nearest(degrees.units * 9, 5))
    (:fahrenheit, :celsius) => Degrees.units(nearest(degrees.units * 5, 9))
    else => degrees
  }
}

pub fn Conversion.show(self, degrees: Temperature) -> Text { @to.show(@temperature(degrees)) }

// Returns the schedule in rounded numbers, for the next shift to follow. It's none if that would
// call for anything but what's shown for `plan`, or if a number is out of a line's range.
pub fn in_scale(plan: Schedule, scale: Scale) -> Schedule? {
  if scale == plan.scale { return plan }

  shown = Conversion(plan, scale)
  var steps = List<Step>()
  for step in plan.steps { steps.push(try shown.step(step)) }
  Schedule { ..plan, scale, steps }
}

fn Conversion.step(self, step: Step) -> Step? {
  from = try Temperature.of(@temperature(step.temperature))
  :ramp(moving) = step.work else return Step { ..step, temperature: from }
  rounded = Ramp {
    ..moving,
    increment: try Increment.of(@increment(moving.increment)),
    target: try Temperature.of(@temperature(moving.target)),
  }

  // Rounding can add a move or lose one, and the error in a move builds up along the ramp.
  if ramp.length(rounded, from) != ramp.length(moving, step.temperature) { return none }
  var moves = 0
  loop {
    reached = ramp.after_moves(moving, step.temperature, moves)
    if ramp.after_moves(rounded, from, moves) != @temperature(reached) { return none }
    if reached == moving.target { return Step { temperature: from, work: :ramp(rounded) } }
    moves += 1
  }
}

// A half goes away from zero.
fn nearest(numerator: Int, denominator: Int) -> Int {
  numerator.mul_div(1, denominator, :half_up) else panic("the denominator is positive")
}
