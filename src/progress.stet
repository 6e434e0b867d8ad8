// Follows a schedule through a log.
import ./judging { JudgedReading, in_order }
import ./ramp
import ./schedule { Condition, Step, Steps }
import ./stability
import ./times { Minute }
import ./units { Span, Temperature }

// `began` has the time at which each step began, up to the current one. When the schedule is
// finished, it has one more, at which the last step ended.
pub data Progress { began: List<Minute>, now: Minute }
  where began.size > 0 and began[began.size - 1] <= now

// This is the number of steps if the schedule is finished.
pub fn Progress.current(self) -> Size { @began.size - 1 }

pub fn Progress.time_in_step(self) -> Span { @now - @began[@current()] }

// Readings that were taken after `now` have no effect.
pub fn follow(steps: Steps, start: Minute, log: [JudgedReading], now: Minute) -> Progress {
  require start <= now
  proved require in_order(log)
  claim result.now == now and result.began[0] == start and is_history(result, steps, log)

  var began: List<Minute> = [start]
  for index, step in steps {
    end = end_of(step, began[index], log) else break
    if end > now { break }
    began.push(end)
  }

  Progress { began, now }
}

// Returns the temperature that the schedule calls for.
pub fn temperature(steps: Steps, progress: Progress) -> Temperature {
  claim is_called_for(steps, progress, result)

  // The tank is never sent colder or warmer than anything on its tag.
  claim any step in steps { min(step.temperature, step.final_temperature()) <= result }
  claim any step in steps { max(step.temperature, step.final_temperature()) >= result }

  step = steps.get(progress.current()) else return steps[steps.size - 1].final_temperature()
  match step.work {
    :hold(_) => step.temperature
    :ramp(moving) => ramp.temperature_after(moving, step.temperature, progress.time_in_step())
  }
}

// Returns none if the step waits for a reading that isn't in the log.
fn end_of(step: Step, began: Minute, log: [JudgedReading]) -> Int? {
  proved require in_order(log)
  claim if result is some(end) {
    is_end(step, began, log, end)
  } else {
    every time: Int { not may_end(step, began, log, time) }
  }

  match step.work {
    :ramp(moving) => began + ramp.length(moving, step.temperature)
    :hold(hold) => {
      served = began + hold.length
      condition = hold.until else return served
      log[try first_to_meet(condition, log, served)].time
    }
  }
}

fn first_to_meet(condition: Condition, log: [JudgedReading], earliest: Int) -> Size? {
  proved require in_order(log)

  match condition {
    :below(limit) => log.find_where(each => each.time >= earliest and each.higher_sg() < limit)
    :at_most(limit) => log.find_where(each => each.time >= earliest and each.higher_sg() <= limit)
    :stable(rule) => stability.find_stable(log, rule, earliest)
  }
}

// A hold keeps its own temperature, and a ramp's moves count from when its step began. A finished
// schedule stays where its last step ended.
pub spec fn is_called_for(steps: Steps, progress: Progress, degrees: Temperature) -> Bool {
  current = progress.began.size - 1
  is_finished = current >= steps.size
  step = steps[if is_finished { steps.size - 1 } else { current }]
  match step.work {
    :hold(_) => degrees == step.temperature
    :ramp(moving) if is_finished => degrees == moving.target
    :ramp(moving) =>
      ramp.is_on_course(moving, step.temperature, progress.now - progress.began[current], degrees)
  }
}

// Each step but the current one ended at its first chance, which is when the next one began. The
// current one has had no chance yet.
pub spec fn is_history(progress: Progress, steps: [Step], log: [JudgedReading]) -> Bool {
  began = progress.began
  current = began.size - 1
  current <= steps.size
    and (every done in 0..current { is_end(steps[done], began[done], log, began[done + 1]) })
    and if current < steps.size {
      every time: Int {
        time > progress.now or not may_end(steps[current], began[current], log, time)
      }
    }
}

pub spec fn is_end(step: Step, began: Int, log: [JudgedReading], end: Int) -> Bool {
  may_end(step, began, log, end)
    and every time: Int { time >= end or not may_end(step, began, log, time) }
}

// A step may end once its time is served. If it has a condition, that takes a reading which meets
// it.
pub spec fn may_end(step: Step, began: Int, log: [JudgedReading], time: Int) -> Bool {
  match step.work {
    :ramp(moving) => time >= began + ramp.length(moving, step.temperature)
    :hold(hold) => time >= began + hold.length
      and if hold.until is some(condition) {
        any at in 0..log.size { log[at].time == time and meets(condition, log, at) }
      }
  }
}

pub spec fn meets(condition: Condition, log: [JudgedReading], at: Int) -> Bool {
  0 <= at < log.size and match condition {
    :below(limit) => log[at].judged_sg < limit and log[at].logged_sg < limit
    :at_most(limit) => log[at].judged_sg <= limit and log[at].logged_sg <= limit
    :stable(rule) => stability.is_stable(log, at, rule)
  }
}
