// A schedule and a log together, at one minute.
import zone { Zone }
import ./conversion { Conversion, are_alike }
import ./forward
import ./handover
import ./judging { JudgedReading }
import ./parse
import ./progress { Progress, is_history }
import ./readings { Reading, TankLog, in_order }
import ./schedule { Schedule }
import ./smoothing { judged }
import ./times { Minute }
import ./units { Scale }
import ./write

// `log` has only the readings that had been taken by `so_far.now`. The rest are just counted.
// `judged` is what the plan's conditions see of `log`.
pub data Tank {
  plan: Schedule,
  log: List<Reading>,
  judged: List<JudgedReading>,
  so_far: Progress,
  later_readings: Size,
}

pub type NotStarted = no_start | starts_at(Minute)

pub fn Tank.at(now: Minute, take plan: Schedule, take log: TankLog) -> Tank {
  proved require in_order(log.readings)

  // It starts when the line says, or else at the log's first row, and is only refused if that
  // time is missing or still to come.
  claim match (plan.start, log.first_time) {
    (none, none) => fails :no_start
    (some(start), _) | (none, some(start)) => if start > now {
      fails :starts_at(start)
    } else {
      succeeds and result.so_far.began[0] == start
    }
  }

  claim if succeeds { result.plan == old plan and result.so_far.now == now }
  claim if succeeds { has_readings_so_far(result, log.readings) }
  claim if succeeds { result.judged == judged(result.log, plan.smoothing) }

  // Leaving out the later readings makes no difference to the steps.
  claim if succeeds {
    is_history(result.so_far, plan.steps, judged(log.readings, plan.smoothing))
  }

  start = plan.start else log.first_time else fail NotStarted.no_start
  if start > now { fail NotStarted.starts_at(start) }

  spec all = log.readings
  taken = log.readings.partition_point(reading => reading.time <= now)
  later_readings = log.readings.size - taken
  var known = log.readings
  known.truncate(taken)

  to_judge = smoothing.readings_to_judge(known, plan.smoothing)
  so_far = progress.follow(plan.steps, start, to_judge, now)
  proof smoothing.judged_only_grows(all, plan.smoothing, taken, now + 1)
  proof forward.history_stays(so_far, plan.steps, judged(all, plan.smoothing), to_judge.size)
  Tank { plan, log: known, judged: to_judge, so_far, later_readings }
}

// It says when it starts, so the next shift can follow it through the same log. A finished schedule
// has no more use for smoothing.
pub fn Tank.remaining(self) -> Schedule {
  steps = handover.remaining(@plan.steps, @so_far)
  is_finished = @so_far.current() >= @plan.steps.size
  Schedule {
    start: @so_far.now,
    smoothing: if is_finished { none } else { @plan.smoothing },
    scale: @plan.scale,
    steps,
  }
}

// The remaining schedule stays in the tag's scale if it can't be put in the one that's `wanted`.
fn Tank.remaining_in(self, wanted: Scale?) -> Schedule {
  claim if wanted is none or wanted == @plan.scale { result == @remaining() }
  claim result == Schedule { ..@remaining(), scale: result.scale, steps: result.steps }
  claim are_alike(
    Conversion { from: @plan.scale, to: result.scale },
    @remaining().steps,
    result.steps,
  )

  rest = @remaining()
  conversion.in_scale(rest, wanted else rest.scale) else rest
}

// `scale` is the one that `text` is in, which may not be the one that was asked for.
pub data RemainingLine { text: Text, scale: Scale }

// The proofs are about the remaining schedule, but the next shift only gets this line. So it's read
// back, and a bug in writing or parsing stops the program before a wrong line is handed over.
pub fn Tank.remaining_line(self, local: Zone, wanted: Scale? = none) -> RemainingLine {
  claim parse.parse(result.text, local) == @remaining_in(wanted)
  claim result.scale == @remaining_in(wanted).scale

  rest = @remaining_in(wanted)
  text = write.line(rest, @remaining(), local)
  read_back = parse.parse(text, local) catch _ { panic("the remaining line can't be read back") }
  if read_back != rest { panic("the remaining line reads back as another schedule") }
  RemainingLine { text, scale: rest.scale }
}

// The tank has every reading up to its minute, in order, and has counted the others.
pub spec fn has_readings_so_far(state: Tank, all: [Reading]) -> Bool {
  state.log.size + state.later_readings == all.size
    and state.log == all[..state.log.size]
    and every at in 0..all.size { (at < state.log.size) == (all[at].time <= state.so_far.now) }
}
