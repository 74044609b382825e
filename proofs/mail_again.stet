// Shows that the lines of a refilled mail, joined into a text, would be written the same again.

part of mail_rules

spec fn is_ending(ending: [u8]) -> Bool { ending == ['\n'] or ending == ['\r', '\n'] }

spec fn has_no_ending(line: [u8]) -> Bool { not line.has('\n') and not line.has('\r') }

proof fn clean_line_has_no_ending(line: [u8]) {
  require is_utf8(line), not utf8_chars(line).any(is_line_break_code)
  claim has_no_ending(line)
}

proof fn line_is_cut_off(line: [u8], ending: [u8], rest: [u8]) {
  require has_no_ending(line), is_ending(ending)
  claim (line + ending + rest).line_list() == [line] + rest.line_list()
}

proof fn joined_lines_are_cut_apart(lines: [List<u8>], ending: [u8], last_ending: [u8]) {
  require lines.size > 0, lines[lines.size - 1].size > 0
  require every line in lines { has_no_ending(line) }
  require is_ending(ending), last_ending == ending or last_ending == []
  decreases lines.size
  claim (lines.join(ending) + last_ending).line_list() == lines

  if lines.size > 1 {
    joined_lines_are_cut_apart(lines[1..], ending, last_ending)
    line_is_cut_off(lines[0], ending, lines[1..].join(ending) + last_ending)
  }
}

proof fn empty_line_is_a_blank_end(lines: [List<Int>]) {
  require lines.size > 0, lines[lines.size - 1] == []
  claim has_blank_end(parts_of(lines), as_reply: false)
}

proof fn part_is_written_again(
  each: Part,
  above: Kind,
  style: Style,
  char_width: fn(Char) -> Width,
) {
  require each.can_follow(above)
  claim each.refilled(style, char_width).lines(style, char_width) == each.lines(style, char_width)

  if each.is_filled() {
    filling = each.filling(style, char_width)
    fill_rules.same_lines(filling, each.breaks)
  }
}

proof fn parts_are_written_again(parts: [Part], style: Style, char_width: fn(Char) -> Width) {
  require are_in_order(parts)
  decreases parts.size

  spec again = parts.map(each => each.refilled(style, char_width))
  claim written(again, style, char_width) == written(parts, style, char_width)

  if parts.size > 0 {
    last = parts.size - 1
    parts_are_written_again(parts[..last], style, char_width)
    part_is_written_again(
      parts[last],
      kind_above(parts[..last], parts[last].depth),
      style,
      char_width,
    )
  }
}

// The lines may end with LF or CR LF, and the last one needn't have an ending.
pub proof fn mail_has_the_same_parts(
  lines: [List<u8>],
  ending: [u8],
  last_ending: [u8],
  text: [u8],
  as_reply: Bool,
  style: Style,
  char_width: fn(Char) -> Width,
) {
  spec parts = parts_to_write(text, as_reply)

  require is_utf8(text), every line in lines { is_utf8(line) }
  require is_utf8(lines.join(ending) + last_ending)
  require codes_by_line(lines) == written(parts, style, char_width)
  require ending == ['\n'] or ending == ['\r', '\n'], last_ending == ending or last_ending == []

  spec again = parts.map(each => each.refilled(style, char_width))
  claim parts_to_write(lines.join(ending) + last_ending, false) == again
  claim written(again, style, char_width) == written(parts, style, char_width)

  joined = lines.join(ending) + last_ending
  codes = codes_by_line(lines)
  parts_have_the_words(text, as_reply)
  parts_read_back(parts, style, char_width)
  parts_are_written_again(parts, style, char_width)
  prove not has_blank_end(again, as_reply: false)
  if lines.size > 0 {
    mail_is_written_clean(text, as_reply, style, char_width)
    prove every at in 0..lines.size { has_no_ending(lines[at]) } by {
      prove not codes[at].any(is_line_break_code)
      clean_line_has_no_ending(lines[at])
    }

    if lines[lines.size - 1].size == 0 { empty_line_is_a_blank_end(codes) }
    joined_lines_are_cut_apart(lines, ending, last_ending)
    clean_rules.clean_mail_stays(joined)
  } else if last_ending != [] {
    line_is_cut_off([], ending, [])
    clean_rules.clean_mail_stays(joined)
    prove clean_lines_in(joined) == [[]]
    empty_line_is_a_blank_end([[]])
    prove parts_of([[]]).size == 1
  }

  prove without_blank_end(parts_of(clean_lines_in(joined)), as_reply: false) == again
}
