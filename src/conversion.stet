// Turns a tag's degrees into those of the scale that's shown.
import ./schedule { Schedule }
import ./units { Degrees, Increment, Scale, Temperature }

// The two scales may be the same, and then nothing is converted or rounded.
pub data Conversion { from: Scale, to: Scale }

// Unless a scale is `wanted`, a schedule is shown in its own.
pub fn Conversion.new(plan: Schedule, wanted: Scale?) -> Conversion {
  Conversion { from: plan.scale, to: wanted else plan.scale }
}

// Rounds to the nearest tenth, which is what a controller takes. The result may be outside the
// range that a line can have.
pub fn Conversion.temperature(self, degrees: Temperature) -> Degrees {
  tenths = match (@from, @to) {
    (:celsius, :fahrenheit) => nearest(degrees.units * 9 + 3200 * 5, 50)
    (:fahrenheit, :celsius) => nearest((degrees.units - 3200) * 5, 90)
    else => return degrees
  }

  Degrees.units(tenths * 10)
}

// A ramp's move is a difference, so the 32 doesn't come into it. Rounds to the nearest hundredth.
pub fn Conversion.increment(self, degrees: Increment) -> Degrees {
  match (@from, @to) {
    (:celsius, :fahrenheit) => Degrees.units(nearest(degrees.units * 9, 5))
    (:fahrenheit, :celsius) => Degrees.units(nearest(degrees.units * 5, 9))
    else => degrees
  }
}

pub fn Conversion.show(self, degrees: Temperature) -> Text { @to.show(@temperature(degrees)) }

// A half goes away from zero.
fn nearest(numerator: Int, denominator: Int) -> Int {
  numerator.mul_div(1, denominator, :half_up) else panic("the denominator is positive")
}
