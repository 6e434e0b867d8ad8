// What the follow command prints.
import unicode
import zone { Zone }
import ./conversion { Conversion }
import ./explain
import ./handover
import ./progress
import ./ramp
import ./schedule { Hold, Ramp, Stability, Step }
import ./smoothing
import ./stability
import ./tank { RemainingLine, Tank }
import ./times
import ./units { Scale, Temperature, density_text, span_text }

pub fn report(state: Tank, remaining: RemainingLine, local: Zone, wanted: Scale?) -> Text {
  shown = Conversion(state.plan, wanted)
  var status = [headline(state, local, shown)] + outlook(state, local, shown)
  status.push(last_reading(state, local))
  if last_smoothed(state) is some(line) { status.push(line) }
  if state.later_readings > 0 {
    status.push("Left out: {state.later_readings.with_noun("later reading", "later readings")}.")
  }

  "{status.join("\n")}\n\n{step_table(state, local, shown)}\nRemaining:\n{remaining.text}\n"
}

fn headline(state: Tank, local: Zone, shown: Conversion) -> Text {
  steps = state.plan.steps
  current = state.so_far.current()
  now = times.text(state.so_far.now, local)
  target = shown.show(progress.temperature(steps, state.so_far))
  place = if current < steps.size { "step {current + 1} of {steps.size}" } else { "finished" }
  "At {now}: {place}. The tank should be at {target}."
}

// Says what the current step is waiting for.
fn outlook(state: Tank, local: Zone, shown: Conversion) -> List<Text> {
  step = state.plan.steps.get(state.so_far.current()) else return []
  rest = handover.rest_of(step, state.so_far.time_in_step())
  match rest.work {
    :ramp(moving) => [ramp_outlook(moving, rest.temperature, shown)]
    :hold(hold) if hold.until is some(:stable(rule)) =>
      [hold_outlook(hold)] + steadiness(state, rule, local)
    :hold(hold) => [hold_outlook(hold)]
  }
}

fn ramp_outlook(rest: Ramp, from: Temperature, shown: Conversion) -> Text {
  next = shown.show(ramp.temperature_after(rest, from, rest.first_wait))
  left = span_text(ramp.length(rest, from))
  "It goes to {next} in {span_text(rest.first_wait)}. The ramp ends in {left}."
}

fn hold_outlook(rest: Hold) -> Text {
  if rest.until is none { return "The hold ends in {span_text(rest.length)}." }
  if rest.length == 0 {
    return "The hold ends at the first reading that meets its condition."
  }

  "The hold has at least {span_text(rest.length)} to go."
}

// Says how long gravity has been steady, what stops that from being longer, and when a gap would.
fn steadiness(state: Tank, rule: Stability, local: Zone) -> List<Text> {
  log = state.judged
  last = log.last() else return []
  first = stability.longest_run(log, log.size - 1, rule).first
  steady = "Readings have been steady for {span_text(last.time - log[first].time)}"
  var lines: List<Text> = ["{steady}, and {span_text(rule.period)} is needed."]

  if first > 0 and log[first].time - log[first - 1].time > rule.max_gap {
    gap = span_text(log[first].time - log[first - 1].time)
    lines.push(
      "The count began again at {times.text(log[first].time, local)}, after a gap of {gap}."
    )
  }

  // One more reading may not be enough to give a smoothed SG.
  (request, awaited) = if state.plan.smoothing is none {
    ("Take a reading", "A reading")
  } else {
    ("A smoothed SG is needed", "A smoothed SG")
  }

  due_in = last.time + rule.max_gap - state.so_far.now
  if due_in >= 0 {
    lines.push("{request} within {span_text(due_in)}, or the count begins again.")
  } else {
    lines.push("{awaited} is {span_text(-due_in)} overdue, so the count will begin again.")
  }

  lines
}

fn last_reading(state: Tank, local: Zone) -> Text {
  last = state.log.last() else return "There are no readings yet."
  age = span_text(state.so_far.now - last.time)
  taken = times.text(last.time, local)
  "The last reading was SG {density_text(last.gravity)}, at {taken} ({age} ago)."
}

// Says what smoothing made of the last reading.
fn last_smoothed(state: Tank) -> Text? {
  length = try state.plan.smoothing
  if state.log.is_empty() { return none }

  size = smoothing.last_window_size(state.log, length)
  within = "readings in {span_text(length)}"
  if size < smoothing.fewest_readings {
    return "It has no smoothed SG, which takes {smoothing.fewest_readings} {within}."
  }

  last = state.judged.last() else panic("a full window has a smoothed SG")
  "Its smoothed SG is {density_text(last.judged_sg)}, the median of {size} {within}."
}

fn step_table(state: Tank, local: Zone, shown: Conversion) -> Text {
  current = state.so_far.current()
  var rows: List<List<Text>> = [["Step", "State", "Began", "Plan"]]
  for index in 0..state.plan.steps.size {
    stage = if index < current { "done" } else if index == current { "now" } else { "ahead" }
    began = if index <= current { times.text(state.so_far.began[index], local) } else { "-" }
    rows.push(["{index + 1}", stage, began, explain.step_text(state.plan, index, shown)])
  }

  unicode.format_table(rows, [])
}
