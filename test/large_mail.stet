// Runs mails that would take hours if the work grew with the square of their size.
// test/linear.sh counts the work on smaller ones.

import reflow
import ./work/checks { check_lines, check_time }

// The slowest case takes about half a second.
const time_limit = 20s

type Case =
  | one_long_paragraph
  | many_short_lines
  | many_changes_of_depth
  | many_items
  | many_blank_lines_at_the_end
  | one_long_signature
  | one_long_line_of_code
  | one_deep_quote
  | one_long_tied_piece
  | long_pieces_that_just_dont_fit
  | long_indent_and_a_paragraph
  | long_indent_and_many_words
  | longest_margin_on_every_line
  | many_stray_line_breaks
  | long_runs_of_no_break_spaces
  | many_kept_breaks
  | many_short_lines_that_cant_join
  | many_short_lines_that_must_join
  | one_long_line_under_the_limit
  | long_pieces_after_short_lines

data Sample { text: Text, width: Int, line_count: Int }

// Both the mail and its reply grow in proportion to `count`, which is a multiple of 10.
fn Case.sample(self, count: Int) -> Sample {
  words = "wörd ".repeat(count)
  gap = " \u{3000}".repeat(count / 2)
  glue = "\u{a0}".repeat(count)
  marks = ">".repeat(29)
  tied = " - 1.".repeat(count / 10)
  (text, width, line_count) = match self {
    :one_long_paragraph => (words, 52, count / 10)
    :many_short_lines => ("> wörd\r\n".repeat(count), 54, count / 10)
    :many_changes_of_depth => ("> a\n>> b\n".repeat(count / 2), 72, count)
    :many_items => ("- a b\n".repeat(count), 0, 2 * count)
    :many_blank_lines_at_the_end => ("a{"\n".repeat(count)}", 72, 1)
    :one_long_signature => ("-- \n{"a\n\n".repeat(count / 2)}b", 72, count + 2)
    :one_long_line_of_code => ("{gap}{words}{gap}", 72, 1)
    :one_deep_quote => ("{"   >".repeat(count)} {words}", 72, 1)
    :one_long_tied_piece => ("a b{tied.repeat(10)} c", 72, 3)
    :long_pieces_that_just_dont_fit => ("a{tied} ".repeat(10), 2 * tied.size + 4, 10)
    :long_indent_and_a_paragraph => ("- a\n{gap}- {"b\n".repeat(count)}", Int.max_value(), 3)
    :long_indent_and_many_words => ("- a\n{gap}- {words}", 72, 2)
    :longest_margin_on_every_line =>
      ("{marks}-\n{marks}{"\t".repeat(30)}999. {words}", 145, count / 10 + 1)
    :many_stray_line_breaks => ("wörd\r\u{2028}".repeat(count), 52, count / 10)
    :long_runs_of_no_break_spaces => ("{">\u{a0}".repeat(count)}a{glue}b{glue}\n{glue}\nc", 72, 3)
    :many_kept_breaks => ("a\n".repeat(count), Int.max_value(), count)
    :many_short_lines_that_cant_join => ("a\nwörd\n".repeat(count / 2), Int.max_value(), count)
    :many_short_lines_that_must_join =>
      ("- {words}{"\n    >\nwörd".repeat(count / 2)}", Int.max_value(), 1)
    :one_long_line_under_the_limit => ("{words}\na", 52, count / 10 + 1)
    :long_pieces_after_short_lines => ("wörd\na\nb{tied}\n".repeat(10), tied.size + 3, 20)
  }

  Sample { text, width, line_count }
}

table short_limit_for(case: Case) -> Int {
  :many_kept_breaks                => 2
  :many_short_lines_that_cant_join => 2
  :many_short_lines_that_must_join => 2
  :one_long_line_under_the_limit   => Int.max_value()
  :long_pieces_after_short_lines   => 2
  else                             => 0
}

// Quotes the mail for a reply, and then refills the result.
fn Case.check(self, count: Int) {
  sample = @sample(count)
  limit = short_limit_for(self)
  lines =
    reflow.refill_mail(sample.text, sample.width, _ => 1, justify: true, as_reply: true, limit)
  again =
    reflow.refill_mail(lines.join("\n"), sample.width, _ => 1, justify: true, short_limit: limit)
  check_lines(@name, lines, again, sample.line_count)
}

fn main() {
  for case in Case.all {
    check_time(case.name, time_limit, count => case.check(count))
  }
}
