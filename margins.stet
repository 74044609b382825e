// Takes the prefix and the indents off text that has been wrapped.

import ./mail_rules { trimmed }
import ./margin_rules {
  after_margin, bare_lines, bare_text, is_between_paragraphs, mark_of, starts_with_word,
}
import ./reflow { Layout }
import ./terms { is_blank_text, is_gap_code }
import ./words { is_gap }

// `mark` is the margin without its trailing whitespace. It's worked out once, since a long margin
// would otherwise be read again for every short line.
type Known { margin: Str, mark: Str }
  claim @mark == mark_of(@margin)

fn Known.of(margin: Str) -> Known { Known { margin, mark: without_trailing_gap(margin) } }

// `trim_end` only knows ASCII's whitespace, and `unicode.trim` would take a no-break space.
pub fn without_trailing_gap(text: Str) -> Str {
  claim result == mark_of(text)
  claim utf8_chars(result) == trimmed(utf8_chars(text))

  var size = 0, kept = 0
  for c in text.chars {
    invariant 0 <= kept <= size <= text.size and text.is_boundary(kept)
    invariant text.is_boundary(size) and _rest == text.bytes[size..]
    invariant kept == mark_of(text.bytes[..size]).size
    invariant utf8_chars(text.bytes[..kept]) == trimmed(utf8_chars(text.bytes[..size]))

    spec character = text.bytes[size..size + c.utf8_size()]
    proof utf8_chars_cut(text, size)
    prove text.bytes[..size + c.utf8_size()] == text.bytes[..size] + character
    proof margin_rules.mark_after_character(text.bytes[..size], character, Int(c))
    prove utf8_chars(text.bytes[..size + c.utf8_size()])
      == utf8_chars(text.bytes[..size]) + [Int(c)]
    size += c.utf8_size()
    if not is_gap(c) { kept = size }
  }

  text[..kept]
}

// Editors and mail servers trim and change whitespace, so the mark alone will do, as long as it
// isn't the start of a longer word. Returns none for a line that has neither.
fn Known.strip(self, line: Str) -> Str? {
  from line
  claim result == after_margin(line, @margin)

  if line.strip_prefix(@margin) is some(rest) { return rest }
  if line.strip_prefix(@mark) is some(rest) and ends_word(rest) { rest } else { none }
}

// Whether a word that came just before this text would end there.
fn ends_word(text: Str) -> Bool {
  claim result == not starts_with_word(text)

  for c in text.chars { return is_gap(c) }
  true
}

fn is_blank(line: Str) -> Bool {
  claim result == is_blank_text(line)

  for c in line.chars {
    if not is_gap(c) { return false }
  }

  true
}

// Each line loses the prefix, and then only the indent that belongs to its place in the paragraph.
// Taking off more could take a word that just looks like a margin, and so could taking an indent
// off a line that lacks the prefix.
pub fn strip(text: Str, layout: Layout) -> Text {
  claim result == bare_text(text, layout)

  prefix = Known.of(layout.prefix)
  first = Known.of(layout.first_indent)
  hanging = Known.of(layout.hanging_indent)

  spec lines = text.bytes.parts('\n')
  var stripped = "", starts_paragraph = true
  for done, line in text.split('\n') {
    invariant 0 <= done <= lines.size and _rest.remaining() == lines[done..]
    invariant stripped == bare_lines(lines[..done], layout).join("\n")
    invariant starts_paragraph == is_between_paragraphs(bare_lines(lines[..done], layout))

    indent = if starts_paragraph { first } else { hanging }
    rest = if prefix.strip(line) is some(after) { indent.strip(after) else after } else { line }
    prove bare_lines(lines[..done + 1], layout) == bare_lines(lines[..done], layout) + [rest.bytes]
    if done > 0 { stripped.push('\n') }
    stripped.add(rest)
    starts_paragraph = is_blank(rest)
  }

  stripped
}
