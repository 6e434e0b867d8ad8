// The work that remains, as a schedule that starts now.
import ./progress { Progress }
import ./ramp
import ./schedule { Hold, Ramp, Step, Steps, set_only }
import ./units { Span }

// A finished schedule leaves only its last temperature to keep.
pub fn remaining(steps: Steps, so_far: Progress) -> Steps {
  current = so_far.current()
  if current >= steps.size {
    return [Step { temperature: progress.temperature(steps, so_far), work: set_only }]
  }

  [rest_of(steps[current], so_far.time_in_step())] + steps[current + 1..]
}

// A condition is handed over whole. Stability is judged from the log, so a stable hold keeps its
// progress through its shorter length.
pub fn rest_of(step: Step, elapsed: Span) -> Step {
  match step.work {
    :hold(hold) => Step {
      ..step,
      work: :hold(Hold { ..hold, length: max(hold.length - elapsed, 0) }),
    }
    :ramp(moving) => Step {
      temperature: ramp.temperature_after(moving, step.temperature, elapsed),
      work: :ramp(Ramp { ..moving, first_wait: ramp.wait_for_next_move(moving, elapsed) }),
    }
  }
}
