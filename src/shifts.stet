// Proves what two runs of the program have in common. forward.stet and faithful.stet prove these
// rules of the steps, and here they're carried over to `Tank.at`, which the commands call.
import ./faithful
import ./forward
import ./progress { temperature }
import ./readings { TankLog, in_order }
import ./schedule { Schedule }
import ./smoothing { judged, judged_only_grows }
import ./tank { Tank }
import ./times { Minute }

// `log` is `earlier` with any rows added at its end.
spec fn has_grown_from(log: TankLog, earlier: TankLog) -> Bool {
  earlier.readings.size <= log.readings.size
    and earlier.readings == log.readings[..earlier.readings.size]
    and (earlier.first_time is none or earlier.first_time == log.first_time)
}

// A later run on the same line isn't refused, and shows each step that had begun as it was.
pub proof fn later_run_never_goes_back(
  plan: Schedule,
  earlier: TankLog,
  log: TankLog,
  now: Minute,
  later: Minute,
) {
  require now <= later, in_order(log.readings), has_grown_from(log, earlier)
  claim if Tank.at(now, plan, earlier) returns before {
    after = Tank.at(later, plan, log)
    after.so_far.current() >= before.so_far.current()
      and every step in 0..=before.so_far.current() {
        after.so_far.began[step] == before.so_far.began[step]
      }
  }

  spec all = judged(log.readings, plan.smoothing)
  spec known = judged(earlier.readings, plan.smoothing).size
  judged_only_grows(log.readings, plan.smoothing, earlier.readings.size, 0)
  if Tank.at(now, plan, earlier) returns before {
    after = Tank.at(later, plan, log)
    forward.never_goes_back(plan.steps, all, known, before.so_far, after.so_far)
  }
}

// A later run on the same line has every smoothed SG that the earlier one had, unchanged.
pub proof fn later_run_keeps_smoothed_gravities(
  plan: Schedule,
  earlier: TankLog,
  log: TankLog,
  now: Minute,
  later: Minute,
) {
  require now <= later, in_order(log.readings), has_grown_from(log, earlier)
  claim if Tank.at(now, plan, earlier) returns before {
    before.judged.is_prefix_of(Tank.at(later, plan, log).judged)
  }

  if Tank.at(now, plan, earlier) returns before {
    after = Tank.at(later, plan, log)
    judged_only_grows(after.log, plan.smoothing, before.log.size, 0)
  }
}

// Until the schedule is finished, the next shift has the same window and the same smoothed SGs as a
// run on the original, whatever has happened to the log since the handover.
pub proof fn next_shift_smooths_alike(
  plan: Schedule,
  earlier: TankLog,
  log: TankLog,
  now: Minute,
  later: Minute,
) {
  require now <= later, in_order(earlier.readings), in_order(log.readings)
  claim if Tank.at(now, plan, earlier) returns handed_over
      and handed_over.so_far.current() < plan.steps.size
      and Tank.at(later, plan, log) returns original {
    resumed = Tank.at(later, handed_over.remaining(), log)
    resumed.plan.smoothing == plan.smoothing and resumed.judged == original.judged
  }
}

// The next shift's run on the remaining schedule isn't refused. It calls for the same temperature
// as a run on the original, and has begun the same steps since the handover, at the same minutes.
pub proof fn next_shift_agrees(
  plan: Schedule,
  earlier: TankLog,
  log: TankLog,
  now: Minute,
  later: Minute,
) {
  require now <= later, in_order(log.readings), has_grown_from(log, earlier)
  require every at in earlier.readings.size..log.readings.size { log.readings[at].time >= now }
  claim if Tank.at(now, plan, earlier) returns handed_over {
    done = handed_over.so_far.current()
    original = Tank.at(later, plan, log)
    resumed = Tank.at(later, handed_over.remaining(), log)
    resumed.plan.scale == plan.scale
      and temperature(resumed.plan.steps, resumed.so_far)
        == temperature(plan.steps, original.so_far)
      and if done < plan.steps.size {
        done + resumed.so_far.current() == original.so_far.current()
          and every step in 1..=resumed.so_far.current() {
            resumed.so_far.began[step] == original.so_far.began[done + step]
          }
      }
  }

  spec all = judged(log.readings, plan.smoothing)
  spec known = judged(earlier.readings, plan.smoothing).size
  judged_only_grows(log.readings, plan.smoothing, earlier.readings.size, now)
  if Tank.at(now, plan, earlier) returns handed_over {
    original = Tank.at(later, plan, log).so_far
    resumed = Tank.at(later, handed_over.remaining(), log).so_far

    // Each of the three runs is a history of the same judged readings, as far as it knew them.
    prove progress.is_history(handed_over.so_far, plan.steps, all[..known])
    prove progress.is_history(original, plan.steps, all)
    prove progress.is_history(resumed, handed_over.remaining().steps, all)

    faithful.handover_changes_nothing(plan.steps, all, known, handed_over.so_far, original, resumed)
  }
}
