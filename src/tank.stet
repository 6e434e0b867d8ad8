// A schedule and a log together, at one minute.
import zone { Zone }
import ./handover
import ./progress { Progress }
import ./readings { Reading, TankLog, in_order }
import ./schedule { Schedule }
import ./times { Minute }
import ./write

// `log` has only the readings that had been taken by `so_far.now`. The rest are just counted.
pub data Tank { plan: Schedule, log: List<Reading>, so_far: Progress, later_readings: Size }

pub type NotStarted = no_start | starts_at(Minute)

pub fn Tank.at(now: Minute, take plan: Schedule, log: TankLog) -> Tank {
  proved require in_order(log.readings)

  start = plan.start else log.first_time else fail NotStarted.no_start
  if start > now { fail NotStarted.starts_at(start) }

  taken = log.readings.partition_point(reading => reading.time <= now)
  so_far = progress.follow(plan.steps, start, log.readings[..taken], now)
  Tank { plan, log: log.readings[..taken], so_far, later_readings: log.readings.size - taken }
}

// The line says when it starts, so the next shift can follow it through the same log.
pub fn Tank.remaining_line(self, local: Zone) -> Text {
  steps = handover.remaining(@plan.steps, @so_far)
  write.line(Schedule { start: @so_far.now, scale: @plan.scale, steps }, local)
}
