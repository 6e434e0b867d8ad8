// Says in plain words what a line asks for.
import zone { Zone }
import ./conversion { Conversion }
import ./ramp
import ./schedule { Condition, Hold, Ramp, Schedule, set_only }
import ./times
import ./units { Scale, Temperature, density_text, span_text }

pub fn explain(plan: Schedule, local: Zone, wanted: Scale?) -> Text {
  shown = Conversion(plan, wanted)
  var text = ""
  if plan.start is some(start) { text.add("From {times.text(start, local)}:\n") }
  for index in 0..plan.steps.size { text.add("{index + 1}. {step_text(plan, index, shown)}\n") }
  if plan.smoothing is some(length) {
    text.add("SG is the median of the last {span_text(length)} of readings.\n")
  }

  text
}

pub fn step_text(plan: Schedule, index: Size, shown: Conversion) -> Text {
  step = plan.steps[index]
  temperature = shown.show(step.temperature)
  if plan.is_drop(index) { return "Drop to {temperature}." }
  if step.work == set_only { return "Set {temperature}." }

  match step.work {
    :ramp(moving) => ramp_text(moving, step.temperature, shown)
    :hold(hold) => "Hold {temperature} {hold_text(hold)}."
  }
}

fn hold_text(hold: Hold) -> Text {
  condition = hold.until else return "for {span_text(hold.length)}"
  until = "until {condition_text(condition)}"
  if hold.length == 0 { until } else { "for at least {span_text(hold.length)}, and {until}" }
}

fn condition_text(condition: Condition) -> Text {
  match condition {
    :below(limit) => "SG is below {density_text(limit)}"
    :at_most(limit) => "SG is {density_text(limit)} or below"
    :stable(rule) => {
      limits = "within {density_text(rule.tolerance)}, no gap over {span_text(rule.max_gap)}"
      "SG has been stable for {span_text(rule.period)} ({limits})"
    }
  }
}

fn ramp_text(moving: Ramp, from: Temperature, shown: Conversion) -> Text {
  verb = if moving.target > from { "Raise" } else { "Lower" }
  move = shown.to.show(shown.increment(moving.increment))
  var pace = "by {move} every {span_text(moving.interval)}"
  if moving.first_wait != moving.interval {
    pace.add(", the first time after {span_text(moving.first_wait)}")
  }

  length = span_text(ramp.length(moving, from))
  "{verb} {shown.show(from)} to {shown.show(moving.target)}, {pace}. This takes {length}."
}
