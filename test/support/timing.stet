// Builds and writes a large formula, within limits on time and memory.

import smtlib { Builder }
import tasks

// Returns the script's text, and prints what it took. It fails if that's over the limits.
pub fn write(
  label: Str,
  limits: tasks.Limits,
  build: fn() -> Builder fails smtlib.Problem,
) -> Text {
  start = Clock.monotonic()
  text = tasks.isolated(
    limits: limits,
    () => build().script().text,
  ) catch tasks.StopReport(report) {
    Log.line("{label}: over its limits")
    fail report
  }

  Console.print("{label}: {text.size.with_commas()} bytes in {Clock.monotonic() - start}")
  text
}
