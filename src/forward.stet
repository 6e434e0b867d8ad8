// Proves that steps advance in order, and never go backward.
import ./progress { Progress, follow, is_end, is_history, may_end, meets }
import ./judging { JudgedReading, in_order }
import ./schedule { Condition, Step, Steps }
import ./times { Minute }

pub proof fn steps_begin_in_order(steps: Steps, start: Minute, log: [JudgedReading], now: Minute) {
  require start <= now, in_order(log)

  spec began = follow(steps, start, log, now).began
  claim every step in 1..began.size { began[step - 1] <= began[step] }
}

// Once a step has begun, no passing of time or new row in the log changes that, or when it began.
// `log[..known]` is the log as it was for `before`.
pub proof fn never_goes_back(
  steps: Steps,
  log: [JudgedReading],
  known: Size,
  before: Progress,
  after: Progress,
) {
  require known <= log.size, in_order(log)
  require is_history(before, steps, log[..known]), is_history(after, steps, log)
  require before.began[0] == after.began[0], before.now <= after.now
  claim after.current() >= before.current()
  claim every step in 0..=before.current() { after.began[step] == before.began[step] }

  prove every step in 0..before.current() {
    is_end(steps[step], before.began[step], log, before.began[step + 1])
  } by {
    end_stays(steps[step], before.began[step], log, known, before.began[step + 1])
  }

  histories_agree(steps, log, before.began, after, before.current())
}

// Readings that were taken after a history's `now` don't alter it.
pub proof fn history_stays(history: Progress, steps: [Step], log: [JudgedReading], known: Size) {
  require known <= log.size, in_order(log), is_history(history, steps, log[..known])
  require every at in known..log.size { log[at].time > history.now }
  claim is_history(history, steps, log)

  spec current = history.current()
  prove every step in 0..current {
    is_end(steps[step], history.began[step], log, history.began[step + 1])
  } by {
    end_stays(steps[step], history.began[step], log, known, history.began[step + 1])
  }
}

// Steps that ended at their first chance ended at the same times in any history.
pub proof fn histories_agree(
  steps: [Step],
  log: [JudgedReading],
  began: [Minute],
  other: Progress,
  count: Size,
) {
  require is_history(other, steps, log), count < began.size, count <= steps.size
  require began[0] == other.began[0], began[count] <= other.now
  require every step in 0..count { is_end(steps[step], began[step], log, began[step + 1]) }
  claim count < other.began.size and every step in 0..=count { other.began[step] == began[step] }

  if count > 0 { histories_agree(steps, log, began, other, count - 1) }
}

// Rows are only added after the last one, so they offer a step no earlier chance to end.
proof fn end_stays(step: Step, began: Int, log: [JudgedReading], known: Size, end: Int) {
  require known <= log.size, in_order(log), is_end(step, began, log[..known], end)
  claim is_end(step, began, log, end)
}

// Whether a reading meets a condition depends only on the rows up to it.
pub proof fn later_rows_are_ignored(
  condition: Condition,
  log: [JudgedReading],
  known: Size,
  at: Int,
) {
  require 0 <= at < known <= log.size
  claim meets(condition, log[..known], at) == meets(condition, log, at)
}

pub proof fn began_by_now(history: Progress, steps: [Step], log: [JudgedReading], step: Size) {
  require is_history(history, steps, log)
  claim if step < history.began.size { history.began[step] <= history.now }
  decreases history.began.size - step

  if step < history.current() { began_by_now(history, steps, log, step + 1) }
}
