// The checks that the programs in test/ share.

import undelete { NoRoom, NotLive }
import unix { Process }

pub fn check(is_true: Bool, rule: Str) {
  if is_true { return }
  Log.line("broken: {rule}")
  panic("a check failed")
}

// Returns how long this program has run on a processor. Unlike a clock, that leaves out the turns
// of the programs that run beside it.
pub fn time_used() -> Duration {
  :ok(user, system, _) = Process.resource_usage() else panic("a program can read its own usage")
  1us * (user + system)
}

// Checks that the work since `start` was within a limit.
pub fn check_time(start: Duration, limit: Duration, work: Str) {
  taken = time_used() - start
  check(taken < limit, "{work} takes under {limit}, and took {taken}")
}

// Checks the most memory that this program has had so far, in bytes.
pub fn check_peak_memory(limit: Size, what: Str) {
  :ok(_, _, peak) = Process.resource_usage() else panic("a program can read its own usage")
  check(peak < limit, "{what} peaks at under {limit >> 20} MiB, and took {peak >> 20}")
}

// Checks a limit of a few milliseconds, which a busy machine can push any one run past. So `run`
// gets three tries, and starts afresh in each.
pub fn check_brief_time(limit: Duration, work: Str, run: fn() -> Duration fails NoRoom | NotLive) {
  var times = List<Duration>()
  for _ in 0..3 {
    taken = run()
    if taken < limit { return }
    times.push(taken)
  }

  check(false, "{work} takes under {limit}, and took {times}")
}
