// Finds a mail's lines, and takes out the characters that would hide whose words are whose.

import ./clean_rules { clean_lines_in, cleaned, is_line_break_code, is_no_break_code }
import ./terms { codes_by_line }
import ./words { is_gap }

// Returns the lines that every other rule for a mail applies to.
pub fn clean_lines(mail: Str) -> List<Text> {
  claim codes_by_line(result) == clean_lines_in(mail)
  claim every line in result { not line.has('\n') }

  proof clean_rules.byte_order_marks_go(mail)
  proof clean_rules.lines_are_clean(mail)
  lines = mail.replace("\u{feff}", "").lines().map(line => clean(line))
  prove codes_by_line(lines) == clean_lines_in(mail)
  prove every at in 0..lines.size { not lines[at].has('\n') } by {
    prove clean_rules.is_clean(codes_by_line(lines)[at])
    terms.ascii_is_a_character(lines[at], '\n')
  }

  lines
}

fn clean(line: Str) -> Text {
  claim utf8_chars(result) == cleaned(utf8_chars(line))

  prove line.char_list().map(c => Int(c)) == utf8_chars(line)

  // Most lines need nothing done, and most of those needn't even be decoded to tell.
  if line.bytes.all(byte => ' ' <= byte <= '~') { return line }
  if not line.chars.any(c => is_line_break(c) or is_no_break(c)) { return line }

  with_plain_spaces(line.chars.map(c => if is_line_break(c) { ' ' } else { c }))
}

// Makes each no-break space a plain one, unless it's inside a word and can't be among the marks.
fn with_plain_spaces(line: [Char]) -> Text {
  spec codes = line.map(c => Int(c))
  claim utf8_chars(result) == clean_rules.without_loose_spaces(codes)

  var text = "", is_past_marks = false, keeps_run = false
  for at, c in line {
    invariant utf8_chars(text) == clean_rules.without_loose_spaces(codes)[..at]
    invariant is_past_marks == clean_rules.has_content(codes, at)
    invariant keeps_run == clean_rules.run_stays(codes, at)

    text.push_char(if is_no_break(c) and not keeps_run { ' ' } else { c })

    // A run is judged once, at the character before it, which keeps the work linear.
    if not is_no_break(c) {
      after_run = line[at + 1..].first_where(later => not is_no_break(later)) else ' '
      is_past_marks = is_past_marks or (c != '>' and not is_gap(c))
      keeps_run = is_past_marks and not is_gap(c) and not is_gap(after_run)
    }
  }

  text
}

fn is_line_break(c: Char) -> Bool {
  claim result == is_line_break_code(Int(c))

  c is '\n' | '\r' | '\u{b}' | '\u{c}' | '\u{85}' | '\u{2028}' | '\u{2029}'
}

fn is_no_break(c: Char) -> Bool {
  claim result == is_no_break_code(Int(c))

  c is '\u{a0}' | '\u{2007}' | '\u{202f}'
}
