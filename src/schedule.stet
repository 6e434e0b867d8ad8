// What a tag means, apart from how it's spelled.
import ./times { Minute }
import ./units { Gravity, Increment, Period, Scale, Span, Temperature, Tolerance }

// With no `start`, a schedule begins at the log's first row. With `smoothing`, which is a window's
// length, its conditions judge smoothed SGs, and `SG<` and `SG<=` judge the reading as well.
pub data Schedule { start: Minute?, smoothing: Period?, scale: Scale, steps: Steps }

pub type Steps = List<Step> where it.size > 0

// Every step has the temperature that it begins at, even if the tag leaves that to the step before.
pub data Step { temperature: Temperature, work: Work }

pub type Work = hold(Hold) | ramp(Ramp)

// A hold serves its `length` first, and then waits for a reading that meets its condition.
pub data Hold { length: Span = 0, until: Condition? = none }

pub type Condition = below(Gravity) | at_most(Gravity) | stable(Stability)

pub const default_tolerance: Tolerance = 0.001

// This allows daily samples that aren't taken on the dot, but not a missed day.
pub const default_max_gap: Period = 36 * 60

pub data Stability {
  period: Period,
  tolerance: Tolerance = default_tolerance,
  max_gap: Period = default_max_gap,
}

// A ramp first moves after `first_wait`, which is `interval` unless it was handed over partway.
pub data Ramp { increment: Increment, interval: Period, first_wait: Period, target: Temperature }

// A step that only sets the temperature is a hold with no length and no condition.
pub const set_only: Work = :hold(Hold {})

pub fn Step.final_temperature(self) -> Temperature {
  match @work {
    :hold(_) => @temperature
    :ramp(ramp) => ramp.target
  }
}

// Returns whether a step does nothing but lower the temperature.
pub fn Schedule.is_drop(self, index: Size) -> Bool {
  step = @steps[index]
  index > 0 and step.work == set_only and step.temperature < @steps[index - 1].final_temperature()
}

// Returns whether a step begins at the temperature that the one before it ended at.
pub fn Schedule.keeps_temperature(self, index: Size) -> Bool {
  index > 0 and @steps[index].temperature == @steps[index - 1].final_temperature()
}
