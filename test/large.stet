// Runs inputs that would take hours if the work grew with the square of their size.
// test/linear.sh counts the work on smaller ones.

import reflow { Layout }
import ./work/checks { check_lines, check_time }

// The slowest case takes about a quarter of a second.
const time_limit = 10s

type Case =
  | one_long_paragraph
  | many_paragraphs
  | many_blank_lines
  | one_word_on_each_line
  | one_long_word
  | one_long_gap
  | one_long_line
  | one_long_justified_line
  | one_wide_justified_gap
  | long_prefix_and_short_lines
  | long_indent_and_no_second_line

data Sample { text: Text, layout: Layout, line_count: Int }

// Both the text and its refilled lines grow in proportion to `count`, which is a multiple of 10.
fn Case.sample(self, count: Int) -> Sample {
  words = "wörd ".repeat(count)
  quoted = Layout { width: 52, prefix: "> ", justify: true }
  long_margin = ">{" \u{3000}".repeat(count / 2)}"
  (text, layout, line_count) = match self {
    :one_long_paragraph => (words, quoted, count / 10)
    :many_paragraphs => ("> a\n>\n".repeat(count), quoted, 2 * count - 1)
    :many_blank_lines => ("a{"\r\n>".repeat(count)} b", quoted, 3)
    :one_word_on_each_line => (words, Layout { ..quoted, width: 0 }, count)
    :one_long_word => ("é".repeat(5 * count), quoted, 1)
    :one_long_gap => ("a{" \t".repeat(5 * count)}b", quoted, 1)
    :one_long_line => (words, Layout { width: 5 * count }, 1)
    :one_long_justified_line => (words, Layout { width: 4 * count + 2, justify: true }, 2)
    :one_wide_justified_gap => ("a b {"c".repeat(count)}", Layout { ..quoted, width: count }, 2)
    :long_prefix_and_short_lines =>
      (">\n".repeat(count) + "a", Layout { width: 72, prefix: long_margin }, 1)
    :long_indent_and_no_second_line =>
      ("a\n\n".repeat(count), Layout { width: 72, hanging_indent: long_margin }, 2 * count - 1)
  }

  Sample { text, layout, line_count }
}

// Refills the text, and then refills the result.
fn Case.check(self, count: Int) {
  sample = @sample(count)
  lines = reflow.refill(sample.text, sample.layout, _ => 1)
  again = reflow.refill(lines.join("\n"), sample.layout, _ => 1)
  check_lines(@name, lines, again, sample.line_count)
}

fn main() {
  for case in Case.all {
    check_time(case.name, time_limit, count => case.check(count))
  }
}
