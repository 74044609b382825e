// Finds a mail's lines, and takes out the characters that would hide whose words are whose.

import ./clean_rules { clean_lines_in, cleaned, is_line_break_code }
import ./terms { codes_by_line }

// Returns the lines that every other rule for a mail applies to.
pub fn clean_lines(mail: Str) -> List<Text> {
  claim codes_by_line(result) == clean_lines_in(mail)

  var lines = List<Text>(), rest = mail
  while not rest.is_empty() {
    decreases rest.size

    (line, after) = cut_line(rest)
    lines.push(clean(line))
    rest = after
  }

  lines
}

// `Str.lines` would drop a byte order mark, which is part of a word here.
fn cut_line(text: Str) -> (Str, Str) {
  claim if not text.is_empty() {
    text.bytes.line_list() == [result.0.bytes] + result.1.bytes.line_list()
      and result.1.size < text.size
  }

  claim not result.0.has('\n')

  (line, after) = text.cut('\n')
  if after is some(rest) { (line.trim_suffix("\r"), rest) } else { (line, "") }
}

fn clean(line: Str) -> Text {
  claim utf8_chars(result) == cleaned(utf8_chars(line))

  // Most lines need nothing done, and copying one whole is much quicker.
  if not line.chars.any(is_line_break) { return line }

  var text = ""
  for c in line.chars {
    text.push_char(if is_line_break(c) { ' ' } else { c })
  }

  text
}

fn is_line_break(c: Char) -> Bool {
  claim result == is_line_break_code(Int(c))

  c is '\n' | '\r' | '\u{b}' | '\u{c}' | '\u{85}' | '\u{2028}' | '\u{2029}'
}
