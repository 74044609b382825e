// Takes the prefix and the indents off text that has been wrapped.

import ./words { is_gap }

// `mark` is the margin without its trailing whitespace. It's worked out once, since a long margin
// would otherwise be read again for every short line.
type Known { margin: Str, mark: Str }

fn Known.of(margin: Str) -> Known { Known { margin, mark: without_trailing_gap(margin) } }

// `trim_end` only knows ASCII's whitespace, and `unicode.trim` would take a no-break space.
fn without_trailing_gap(text: Str) -> Str {
  var size = 0, kept = 0
  for c in text.chars {
    invariant 0 <= kept <= size <= text.size and text.is_boundary(kept)
    invariant text.is_boundary(size) and _rest == text.bytes[size..]

    size += c.utf8_size()
    if not is_gap(c) { kept = size }
  }

  text[..kept]
}

// Editors and mail servers trim and change whitespace, so the mark alone will do, as long as it
// isn't the start of a longer word. Returns none for a line that has neither.
fn Known.strip(self, line: Str) -> Str? {
  from line

  if line.strip_prefix(@margin) is some(rest) { return rest }
  if line.strip_prefix(@mark) is some(rest) and ends_word(rest) { rest } else { none }
}

// Whether a word that came just before this text would end there.
fn ends_word(text: Str) -> Bool {
  for c in text.chars { return is_gap(c) }
  true
}

fn is_blank(line: Str) -> Bool {
  for c in line.chars {
    if not is_gap(c) { return false }
  }

  true
}

// Each line loses the prefix, and then only the indent that belongs to its place in the paragraph.
// Taking off more could take a word that just looks like a margin, and so could taking an indent
// off a line that lacks the prefix.
pub fn strip(text: Str, prefix: Str, first_indent: Str, hanging_indent: Str) -> Text {
  known_prefix = Known.of(prefix)
  first = Known.of(first_indent)
  hanging = Known.of(hanging_indent)

  var stripped = "", starts_paragraph = true
  for line in text.split_inclusive('\n') {
    indent = if starts_paragraph { first } else { hanging }
    rest = if known_prefix.strip(line) is some(after) {
      indent.strip(after) else after
    } else {
      line
    }

    stripped.add(rest)
    starts_paragraph = is_blank(rest)
  }

  stripped
}
