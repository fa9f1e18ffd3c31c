// How the scripts time a case, and say that one failed.

pub data Failed { name: Text, check: Text }

// Prints how long the case `name` has taken since `started`, and fails if that's over the limit.
pub fn check_time(name: Str, started: MonotonicTime, limit: Duration) {
  time = Clock.monotonic() - started
  Console.print("{time} for {name}")
  if time > limit { fail Failed { name, check: "time" } }
}
