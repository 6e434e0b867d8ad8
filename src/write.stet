// Writes a schedule as a line for a tag, leaving out what the parser would fill in.
import zone { Zone }
import ./schedule { Condition, Hold, Ramp, Schedule, Stability, set_only }
import ./times
import ./units { Temperature, degrees_text, density_text, span_text }

// The numbers are `plan`'s, and the words go by `original`, which is `plan` before any conversion.
// So a drop that's rounded away is still called a drop.
pub fn line(plan: Schedule, original: Schedule, local: Zone) -> Text {
  require original.steps.size == plan.steps.size

  var parts = List<Text>()
  if plan.start is some(start) { parts.push("from {times.text(start, local)}") }
  if plan.smoothing is some(length) { parts.push("smooth {span_text(length)}") }
  for index in 0..plan.steps.size { parts.push(step_code(plan, original, index)) }
  parts.join("; ")
}

fn step_code(plan: Schedule, original: Schedule, index: Size) -> Text {
  step = plan.steps[index]
  if original.is_drop(index) { return "drop to {degrees_text(step.temperature)}" }

  setting = plan.scale.show(step.temperature)
  if step.work == set_only { return setting }

  work = match step.work {
    :hold(hold) => hold_code(hold)
    :ramp(ramp) => ramp_code(ramp, step.temperature)
  }

  if original.keeps_temperature(index) { work } else { "{setting} {work}" }
}

fn hold_code(hold: Hold) -> Text {
  match hold.until {
    none => "hold {span_text(hold.length)}"
    some(:stable(rule)) if rule.period == hold.length => "hold {stability_code(rule)}"
    some(condition) if hold.length == 0 => "until {condition_code(condition)}"
    some(condition) => "hold {span_text(hold.length)} and until {condition_code(condition)}"
  }
}

fn condition_code(condition: Condition) -> Text {
  match condition {
    :below(limit) => "SG<{density_text(limit)}"
    :at_most(limit) => "SG<={density_text(limit)}"
    :stable(rule) => stability_code(rule)
  }
}

fn stability_code(rule: Stability) -> Text {
  var code = "stable {span_text(rule.period)}"
  if rule.tolerance != schedule.default_tolerance {
    code.add(" within {density_text(rule.tolerance)}")
  }

  if rule.max_gap != schedule.default_max_gap { code.add(" gap {span_text(rule.max_gap)}") }
  code
}

fn ramp_code(ramp: Ramp, from: Temperature) -> Text {
  sign = if ramp.target > from { "+" } else { "-" }
  pace = "{sign}{degrees_text(ramp.increment)}/{span_text(ramp.interval)}"
  code = "{pace} to {degrees_text(ramp.target)}"
  if ramp.first_wait == ramp.interval {
    code
  } else {
    "{code} next in {span_text(ramp.first_wait)}"
  }
}
