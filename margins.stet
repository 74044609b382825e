// Takes the prefix and the indents off text that has been wrapped.

import ./margin_rules {
  after_margin, bare_lines, bare_text, is_between_paragraphs, starts_with_word,
}
import ./reflow { Layout }
import ./terms { is_blank_text, is_gap_code, trimmed_bytes }
import ./words { is_gap, without_trailing_gap }

// A prefix or an indent. It's only trimmed once, since a long margin would otherwise be read again
// for every short line.
type KnownMargin { whole: Str, trimmed: Str }
  claim @trimmed == trimmed_bytes(@whole)

fn KnownMargin.of(margin: Str) -> KnownMargin {
  KnownMargin { whole: margin, trimmed: without_trailing_gap(margin) }
}

// Editors and mail servers trim and change whitespace, so the trimmed margin will do, as long as it
// isn't the start of a longer word. Returns none for a line that has neither.
fn KnownMargin.strip(self, line: Str) -> Str? {
  from line
  claim result == after_margin(line, @whole)

  if line.strip_prefix(@whole) is some(rest) { return rest }
  if line.strip_prefix(@trimmed) is some(rest) and ends_word(rest) { rest } else { none }
}

// Whether a word that came just before this text would end there.
fn ends_word(text: Str) -> Bool {
  claim result == not starts_with_word(text)

  for c in text.chars { return is_gap(c) }
  true
}

fn is_blank(line: Str) -> Bool {
  claim result == is_blank_text(line)

  for c in line.chars {
    if not is_gap(c) { return false }
  }

  true
}

// Each line loses the prefix, and then only the indent that belongs to its place in the paragraph.
// Taking off more could take a word that just looks like a margin, and so could taking an indent
// off a line that lacks the prefix.
pub fn strip(text: Str, layout: Layout) -> Text {
  claim result == bare_text(text, layout)

  prefix = KnownMargin.of(layout.prefix)
  first = KnownMargin.of(layout.first_indent)
  hanging = KnownMargin.of(layout.hanging_indent)

  spec lines = text.bytes.parts('\n')
  var stripped = "", starts_paragraph = true
  for done, line in text.split('\n') {
    invariant 0 <= done <= lines.size and _rest.remaining() == lines[done..]
    invariant stripped == bare_lines(lines[..done], layout).join("\n")
    invariant starts_paragraph == is_between_paragraphs(bare_lines(lines[..done], layout))

    indent = if starts_paragraph { first } else { hanging }
    rest = if prefix.strip(line) is some(after) { indent.strip(after) else after } else { line }
    prove bare_lines(lines[..done + 1], layout) == bare_lines(lines[..done], layout) + [rest.bytes]
    if done > 0 { stripped.push('\n') }
    stripped.add(rest)
    starts_paragraph = is_blank(rest)
  }

  stripped
}
