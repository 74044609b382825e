// Finds a mail's lines, and takes out the characters that would hide whose words are whose.

import ./clean_rules {
  clean_lines_in, cleaned, is_joined_after, is_line_break_code, is_no_break_code,
}
import ./terms { codes_by_line }
import ./words { is_gap }

// Returns the lines that every other rule for a mail applies to.
pub fn clean_lines(mail: Str) -> List<Text> {
  claim codes_by_line(result) == clean_lines_in(mail)
  claim every line in result { not line.has('\n') }

  proof clean_rules.byte_order_marks_go(mail)
  proof clean_rules.lines_are_clean(mail)
  lines = mail.replace("\u{feff}", "").lines().map(line => clean(line))
  prove codes_by_line(lines) == clean_lines_in(mail)
  prove every at in 0..lines.size { not lines[at].has('\n') } by {
    prove clean_rules.is_clean_line(codes_by_line(lines)[at])
    terms.ascii_is_a_character(lines[at], '\n')
  }

  lines
}

fn clean(line: Str) -> Text {
  claim utf8_chars(result) == cleaned(utf8_chars(line))

  if is_ordinary(line) { return line }

  unbroken = line.char_list().map(c => if is_line_break(c) { ' ' } else { c })

  // Without this step, each importer's release would have a long search for the proof.
  prove unbroken.map(c => Int(c)) == clean_rules.without_line_breaks(utf8_chars(line))
  with_plain_spaces(unbroken)
}

// Most lines need nothing done, and most of those needn't even be decoded to tell.
fn is_ordinary(line: Str) -> Bool {
  claim if result {
    every code in utf8_chars(line) { not is_line_break_code(code) and not is_no_break_code(code) }
  }

  prove every at in 0..utf8_chars(line).size { utf8_chars(line)[at] == Int(line.char_list()[at]) }
  line.bytes.all(byte => ' ' <= byte <= '~')
    or not line.chars.any(c => is_line_break(c) or is_no_break(c))
}

// Makes each no-break space a plain one, unless it's inside a word and can't be among the marks.
fn with_plain_spaces(line: [Char]) -> Text {
  spec codes = line.map(c => Int(c))
  claim utf8_chars(result) == clean_rules.without_loose_spaces(codes)

  var text = "", is_past_marks = false, keeps_run = false
  for at, c in line {
    invariant utf8_chars(text) == clean_rules.without_loose_spaces(codes)[..at]
    invariant is_past_marks == clean_rules.has_content(codes, at)
    invariant keeps_run == clean_rules.run_stays(codes, at)

    read = if is_no_break(c) and not keeps_run { ' ' } else { c }

    // This step also spares each importer a long search.
    prove Int(read) == clean_rules.without_loose_spaces(codes)[at]
    text.push_char(read)

    // A run is judged once, at the character before it, which keeps the work linear.
    if not is_no_break(c) {
      is_past_marks = is_past_marks or (c != '>' and not is_gap(c))
      keeps_run = is_past_marks and not is_gap(c) and word_goes_on(line, at + 1)
    }
  }

  text
}

// Whether any no-break spaces at `start` are followed by a character that isn't whitespace.
fn word_goes_on(line: [Char], start: Size) -> Bool {
  spec codes = line.map(c => Int(c))
  claim result == is_joined_after(codes, start)

  for at in start..line.size {
    if not is_no_break(line[at]) { return not is_gap(line[at]) }
  }

  false
}

fn is_line_break(c: Char) -> Bool {
  claim result == is_line_break_code(Int(c))

  c is '\n' | '\r' | '\u{b}' | '\u{c}' | '\u{85}' | '\u{2028}' | '\u{2029}'
}

fn is_no_break(c: Char) -> Bool {
  claim result == is_no_break_code(Int(c))

  c is '\u{a0}' | '\u{2007}' | '\u{202f}'
}
