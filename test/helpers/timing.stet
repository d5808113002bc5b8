// Times calls, for the scripts in test/.
import regroup { Group, Labeling, Regrouping }
import tasks
import ./shapes { Change }

// Returns the call's result, and its time on the clock.
pub fn timed<Result, Failure>(call: fn() -> Result fails Failure) -> (Result, Duration)
    fails Failure {
  start = Clock.monotonic()
  result = call()
  (result, Clock.monotonic() - start)
}

// The same, but panics if the call takes more processor time than the limit.
pub fn timed_within<Result: Copy + Owned, Failure: Copy>(
  limit: Duration,
  name: Str,
  call: concurrent fn() -> Result fails Failure,
) -> (Result, Duration) fails Failure {
  timed(
    () => tasks.isolated(limits: tasks.Limits { cpu: :total(limit) }, () => call())
  ) catch tasks.StopReport(report) {
    panic("{name}: {report}")
  }
}

fn time_change(
  name: Str,
  change: Change,
  weights: [Int],
  limit: Duration,
) -> (Regrouping<Int, Int>, Duration) {
  before = Labeling<Int, Int>.new(List.filled_by(change.olds.size, label => Group {
    label,
    members: change.olds[label],
  }))

  timed_within(limit, name, () => before.regroup(change.news, member => weights[member], n => n))
}

// This is time on the clock, so other work on the machine can't make a limit tighter.
pub fn time_apart(parts: [Change], weights: [Int]) -> Duration {
  var total = 0s
  for change in parts {
    total += time_change("a part by itself", change, weights, 60s).1
  }

  total
}

// Allows the parts three times as long in one call as they took apart.
pub fn together(
  name: Str,
  change: Change,
  weights: [Int],
  apart: Duration,
) -> Regrouping<Int, Int> {
  (result, time) = time_change(name, change, weights, apart * 3)
  Console.print("{name}: {time.ms()} ms together, {apart.ms()} ms apart")
  result
}
