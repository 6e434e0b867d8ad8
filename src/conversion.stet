// Turns a tag's degrees into those of the scale that's shown.
import ./ramp
import ./schedule { Ramp, Schedule, Step }
import ./units { Degrees, Increment, Scale, Span, Temperature }

// The two scales may be the same, and then nothing is converted or rounded.
pub data Conversion { from: Scale, to: Scale }

// Unless a scale is `wanted`, a schedule is shown in its own.
pub fn Conversion.new(plan: Schedule, wanted: Scale?) -> Conversion {
  Conversion { from: plan.scale, to: wanted else plan.scale }
}

// Rounds to the nearest tenth, which is what a controller takes. The result may be outside the
// range that a line can have.
pub fn Conversion.temperature(self, degrees: Temperature) -> Degrees {
  claim match (@from, @to) {
    (:celsius, :fahrenheit) => is_rounded(result.units, 10, degrees.units * 18 + 32_000, 10)
    (:fahrenheit, :celsius) => is_rounded(result.units, 10, degrees.units * 10 - 32_000, 18)
    else => result == degrees
  }

  // It's within 0.05 of its exact conversion. The error is in thousandths of 1F.
  claim if @from != @to {
    (celsius, fahrenheit) = if @to == :celsius { (result, degrees) } else { (degrees, result) }
    error = (fahrenheit.units * 10 - (celsius.units * 18 + 32_000)).abs()
    error <= if @to == :celsius { 90 } else { 50 }
  }

  tenths = match (@from, @to) {
    (:celsius, :fahrenheit) => nearest(degrees.units * 9 + 3200 * 5, 50)
    (:fahrenheit, :celsius) => nearest((degrees.units - 3200) * 5, 90)
    else => return degrees
  }

  Degrees.units(tenths * 10)
}

// A ramp's move is a difference, so the 32 doesn't come into it. Rounds to the nearest hundredth.
pub fn Conversion.increment(self, degrees: Increment) -> Degrees {
  claim match (@from, @to) {
    (:celsius, :fahrenheit) => is_rounded(result.units, 1, degrees.units * 18, 10)
    (:fahrenheit, :celsius) => is_rounded(result.units, 1, degrees.units * 10, 18)
    else => result == degrees
  }

  // A ramp is never shown as standing still.
  claim result > 0

  match (@from, @to) {
    (:celsius, :fahrenheit) => Degrees.units(nearest(degrees.units * 9, 5))
    (:fahrenheit, :celsius) => Degrees.units(nearest(degrees.units * 5, 9))
    else => degrees
  }
}

pub fn Conversion.show(self, degrees: Temperature) -> Text { @to.show(@temperature(degrees)) }

// Returns the schedule in rounded numbers, for the next shift to follow. It's none if that would
// call for anything but what's shown for `plan`, or if a number is out of a line's range.
pub fn in_scale(plan: Schedule, scale: Scale) -> Schedule? {
  claim if scale == plan.scale { result == plan }
  claim if result is some(converted) {
    converted == Schedule { ..plan, scale, steps: converted.steps }
      and are_alike(Conversion { from: plan.scale, to: scale }, plan.steps, converted.steps)
  }

  if scale == plan.scale { return plan }

  shown = Conversion(plan, scale)
  var steps = List<Step>()
  for step in plan.steps { steps.push(try shown.step(step)) }
  Schedule { ..plan, scale, steps }
}

fn Conversion.step(self, step: Step) -> Step? {
  claim if result is some(converted) { is_alike(self, step, converted) }

  from = try Temperature.of(@temperature(step.temperature))
  :ramp(moving) = step.work else return Step { ..step, temperature: from }
  rounded = Ramp {
    ..moving,
    increment: try Increment.of(@increment(moving.increment)),
    target: try Temperature.of(@temperature(moving.target)),
  }

  // Rounding can add a move or lose one, and the error in a move builds up along the ramp.
  if ramp.length(rounded, from) != ramp.length(moving, step.temperature) { return none }
  var moves = 0
  loop {
    invariant every earlier in 0..moves {
      ramp.after_moves(rounded, from, earlier)
        == @temperature(ramp.after_moves(moving, step.temperature, earlier))
    }

    reached = ramp.after_moves(moving, step.temperature, moves)
    if ramp.after_moves(rounded, from, moves) != @temperature(reached) { return none }
    if reached == moving.target { return Step { temperature: from, work: :ramp(rounded) } }
    moves += 1
  }
}

// A half goes away from zero.
fn nearest(numerator: Int, denominator: Int) -> Int {
  numerator.mul_div(1, denominator, :half_up) else panic("the denominator is positive")
}

// `shown` is the multiple of `unit` that's nearest to `exact / parts`. Of two that are as near,
// it's the one further from zero.
spec fn is_rounded(shown: Int, unit: Int, exact: Int, parts: Int) -> Bool {
  twice_error = 2 * (shown * parts - exact).abs()
  shown % unit == 0
    and twice_error <= unit * parts
    and (twice_error < unit * parts or (shown * parts).abs() > exact.abs())
}

pub spec fn are_alike(shown: Conversion, steps: [Step], converted: [Step]) -> Bool {
  converted.size == steps.size
    and every at in 0..steps.size { is_alike(shown, steps[at], converted[at]) }
}

// `converted` waits for what `step` does, and at every minute calls for what's shown for it.
pub spec fn is_alike(shown: Conversion, step: Step, converted: Step) -> Bool {
  converted.temperature == shown.temperature(step.temperature)
    and converted.final_temperature() == shown.temperature(step.final_temperature())
    and match (step.work, converted.work) {
      (:hold(hold), :hold(same)) => same == hold
      (:ramp(moving), :ramp(rounded)) => ramp.length(rounded, converted.temperature)
          == ramp.length(moving, step.temperature)
        and every elapsed: Span {
          ramp.temperature_after(rounded, converted.temperature, elapsed)
            == shown.temperature(ramp.temperature_after(moving, step.temperature, elapsed))
        }
      else => false
    }
}
