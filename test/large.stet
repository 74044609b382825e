// Runs inputs that would take hours if the work grew with the square of their size.

import reflow { Layout }

const count = 1_000_000

// This is far more than any case needs, even on a slow machine.
const time_limit = 60s

data WrongResult { case: Text, problem: Text }

// Refills the text, and then refills the result.
fn check(case: Str, text: Str, layout: Layout, line_count: Int) {
  start = Clock.monotonic()
  lines = reflow.refill(text, layout, _ => 1)
  again = reflow.refill(lines.join("\n"), layout, _ => 1)
  time = Clock.monotonic() - start
  Console.print("{case}: {text.size} bytes, twice in {time}")

  if lines.size != line_count { fail WrongResult { case, problem: "{lines.size} lines" } }
  if again != lines { fail WrongResult { case, problem: "refilling changed it" } }
  if time > time_limit { fail WrongResult { case, problem: "too slow" } }
}

fn main() {
  words = "wörd ".repeat(count)
  quoted = Layout { width: 52, prefix: "> ", justify: true }
  check("one long paragraph", words, quoted, count / 10)
  check("many paragraphs", "> a\n>\n".repeat(count), quoted, 2 * count - 1)
  check("one long word", "é".repeat(5 * count), quoted, 1)
  check("one long gap", "a{" \t".repeat(5 * count)}b", quoted, 1)
  check("one long line", words, Layout { width: 5 * count }, 1)
  check("one long justified line", words, Layout { width: 4 * count + 2, justify: true }, 2)

  long_margin = ">{" ".repeat(count)}"
  check(
    "a long prefix, with many short lines",
    ">\n".repeat(count) + "a",
    Layout { width: 72, prefix: long_margin },
    1,
  )
  check(
    "a long indent that's never written",
    "a\n\n".repeat(count),
    Layout { width: 72, hanging_indent: long_margin },
    2 * count - 1,
  )
}
