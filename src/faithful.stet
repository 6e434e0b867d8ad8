// Proves that the remaining schedule does just what the original would have done.
import ./conversion { Conversion, are_alike }
import ./forward
import ./handover { remaining, rest_of }
import ./judging { JudgedReading, in_order }
import ./progress { Progress, is_end, is_history, may_end, temperature }
import ./ramp
import ./schedule { Ramp, Step, Steps }
import ./times { Minute }
import ./units { Span, Temperature, longest_span }

// The tank is handed over at `so_far`, when the log is `log[..known]`. At any later time, the
// remaining schedule calls for the same temperature as the original, and each step after the
// handover has begun at the same minute.
pub proof fn handover_changes_nothing(
  steps: Steps,
  log: [JudgedReading],
  known: Size,
  so_far: Progress,
  original: Progress,
  resumed: Progress,
) {
  spec now = so_far.now
  spec later = original.now
  spec done = so_far.current()
  spec rest = remaining(steps, so_far)

  require now <= later, known <= log.size, in_order(log)
  require every at in known..log.size { log[at].time >= now }
  require is_history(so_far, steps, log[..known])
  require is_history(original, steps, log), original.began[0] == so_far.began[0]
  require is_history(resumed, rest, log), resumed.began[0] == now, resumed.now == later

  claim temperature(rest, resumed) == temperature(steps, original)
  claim if done < steps.size {
    done + resumed.current() == original.current()
      and every step in 1..=resumed.current() { resumed.began[step] == original.began[done + step] }
  }

  forward.never_goes_back(steps, log, known, so_far, original)
  if done < steps.size {
    ends_alike(steps[done], so_far.began[done], log, known, now)
    prove not may_end(steps[done], so_far.began[done], log[..known], now)
    stay_in_step(steps, rest, done, log, original, resumed, rest.size)
    if steps[done].work is :ramp(moving) {
      ramp_resumes(moving, steps[done].temperature, so_far.time_in_step(), later - now)
    }
  }
}

// A remaining schedule that's been converted has the same steps at the same minutes, and calls for
// just what's shown for the one that hasn't. So the proof above carries over to it.
pub proof fn converting_changes_nothing(
  shown: Conversion,
  rest: Steps,
  converted: Steps,
  log: [JudgedReading],
  resumed: Progress,
) {
  require are_alike(shown, rest, converted)

  claim is_history(resumed, converted, log) == is_history(resumed, rest, log)
  claim temperature(converted, resumed) == shown.temperature(temperature(rest, resumed))
}

// The rest of an unfinished step may end at just the times that the whole step may.
proof fn ends_alike(step: Step, began: Minute, log: [JudgedReading], known: Size, now: Minute) {
  require began <= now, known <= log.size, every at in known..log.size { log[at].time >= now }
  require every time: Int { time > now or not may_end(step, began, log[..known], time) }

  spec rest = rest_of(step, now - began)
  claim every time: Int {
    may_end(rest, now, log, time) == may_end(step, began, log, time)
  }

  prove not may_end(step, began, log[..known], now)
  match step.work {
    :ramp(moving) => ramp_resumes(moving, step.temperature, now - began, 0)
    :hold(hold) => if hold.until is some(condition) {
      prove every at in 0..known {
        log[at].time > now or not may_end(step, began, log[..known], log[at].time)
      }

      prove every at in 0..known {
        progress.meets(condition, log[..known], at) == progress.meets(condition, log, at)
      } by {
        forward.later_rows_are_ignored(condition, log, known, at)
      }
    }
  }
}

proof fn ramp_resumes(moving: Ramp, from: Temperature, elapsed: Span, more: Span) {
  require elapsed < ramp.length(moving, from), elapsed + more <= longest_span

  spec reached = ramp.temperature_after(moving, from, elapsed)
  spec rest = Ramp { ..moving, first_wait: ramp.wait_for_next_move(moving, elapsed) }
  claim elapsed + ramp.length(rest, reached) == ramp.length(moving, from)
  claim ramp.temperature_after(rest, reached, more)
    == ramp.temperature_after(moving, from, elapsed + more)

  moves_add_up(moving, elapsed, more)
}

proof fn moves_add_up(moving: Ramp, elapsed: Span, more: Span) {
  require elapsed + more <= longest_span

  spec rest = Ramp { ..moving, first_wait: ramp.wait_for_next_move(moving, elapsed) }
  claim ramp.moves_due(moving, elapsed) + ramp.moves_due(rest, more)
    == ramp.moves_due(moving, elapsed + more)
}

// By induction over the first `count` steps of `rest`.
proof fn stay_in_step(
  steps: [Step],
  rest: [Step],
  done: Size,
  log: [JudgedReading],
  original: Progress,
  resumed: Progress,
  count: Size,
) {
  require rest.size > 0, done + rest.size == steps.size, count <= rest.size
  require every step in 1..rest.size { rest[step] == steps[done + step] }
  require is_history(original, steps, log), is_history(resumed, rest, log)
  require original.now == resumed.now, done < original.began.size
  require every time: Int {
    may_end(rest[0], resumed.began[0], log, time)
      == may_end(steps[done], original.began[done], log, time)
  }

  claim every step in 1..=count {
    (step < resumed.began.size) == (done + step < original.began.size)
      and if step < resumed.began.size { resumed.began[step] == original.began[done + step] }
  }

  if count > 0 {
    stay_in_step(steps, rest, done, log, original, resumed, count - 1)
    forward.began_by_now(original, steps, log, done + count)
    forward.began_by_now(resumed, rest, log, count)
  }
}
