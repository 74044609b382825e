// What test/large.stet and test/large_mail.stet ask of each of their cases.

pub data WrongResult { case: Text, problem: Text }

// `again` is what came of refilling `lines`.
pub fn check_lines(case: Str, lines: [Text], again: [Text], line_count: Int) {
  if lines.size != line_count { fail WrongResult { case, problem: "{lines.size} lines" } }
  if again != lines { fail WrongResult { case, problem: "refilling changed it" } }
}

// Runs a case at its full size, and prints how long it took.
pub fn check_time(case: Str, limit: Duration, run: fn(Int) fails WrongResult) {
  start = Clock.monotonic()
  run(1_000_000)
  time = Clock.monotonic() - start
  Console.print("{case}: {time}")
  if time > limit { fail WrongResult { case, problem: "too slow" } }
}
