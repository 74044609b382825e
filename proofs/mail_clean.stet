// Shows that the lines that are written for a mail are clean, so cleaning them changes nothing.

part of mail_rules

spec fn have_no_strays(words: [List<Int>]) -> Bool {
  every word in words { has_no_strays(word) }
}

spec fn Part.is_clean(self) -> Bool { is_clean_line(@kept) and have_no_strays(@words) }

proof fn text_is_clean(line: [Int]) {
  require is_clean_line(line)
  decreases line.size
  claim is_clean_line(text_of(line))

  if has_mark(line) { text_is_clean(after_first_mark(line)) }
}

proof fn words_have_no_strays(text: [Int]) {
  require has_no_strays(text)
  decreases text.size
  claim have_no_strays(words_in(text))

  if text.find_where(is_gap_code) is some(end) { words_have_no_strays(text[end + 1..]) }
}

proof fn part_is_clean(depth: Int, text: [Int], above: Kind) {
  require is_clean_line(text)
  claim part_of(depth, text, above).is_clean()

  words_have_no_strays(text)
}

proof fn line_keeps_parts_clean(parts: [Part], line: [Int], as_reply: Bool) {
  require is_clean_line(line), every each in parts { each.is_clean() }
  claim every each in with_line(parts, line, as_reply) { each.is_clean() }

  depth = depth_of(line) + Int(as_reply)
  text_is_clean(line)
  part_is_clean(depth, text_of(line), kind_above(parts, depth))
}

proof fn parts_are_clean(lines: [List<Int>], as_reply: Bool) {
  require every line in lines { is_clean_line(line) }
  decreases lines.size
  claim every each in quoted_parts(lines, as_reply) { each.is_clean() }

  if lines.size > 0 {
    last = lines.size - 1
    parts_are_clean(lines[..last], as_reply)
    line_keeps_parts_clean(quoted_parts(lines[..last], as_reply), lines[last], as_reply)
  }
}

proof fn marks_are_plain(depth: Int) {
  decreases depth
  claim every code in marks_for(depth) { code == '>' or code == ' ' }

  if depth > 0 { marks_are_plain(depth - 1) }
}

// After some content, any words without strays leave a line clean.
proof fn spread_is_clean(margin: [Int], words: [List<Int>], space_count: Int) {
  require words.size > 0, have_no_strays(words), is_clean_with_content(margin + words[0])
  decreases words.size
  claim is_clean_with_content(margin + spread(words, space_count))

  gaps = words.size - 1
  if gaps > 0 {
    gap = spaces(space_count / gaps)
    front = margin + spread(words[..gaps], space_count - space_count / gaps)
    spread_is_clean(margin, words[..gaps], space_count - space_count / gaps)
    clean_rules.joined_is_clean(front, gap)
  }
}

// A word with only `>` signs before its no-break space is tied, so it never begins a line.
proof fn word_begins_line(margin: [Int], word: [Int]) {
  require is_clean_line(margin), has_no_strays(word), terms.is_word(word)
  require is_marker_word(word) or not is_tied_word(word)
  claim is_clean_with_content(margin + word)
}

proof fn filled_lines_are_clean(filling: Filling, breaks: [Int], start: Int) {
  spec words = filling.flow.words

  require have_no_strays(words), fill_rules.are_words(words), is_clean_line(filling.hanging.text)
  require 0 <= start < words.size, is_clean_with_content(filling.margin(start).text + words[start])
  decreases words.size - start

  claim every line in filling.lines(breaks, start) { is_clean_line(line) }

  end = filling.end(breaks, start)
  spread_is_clean(
    filling.margin(start).text,
    words[start..end],
    end - start - 1 + filling.padding(start, end),
  )
  if end < words.size {
    // Wrapping can't move a no-break space among the marks, since no line begins with a tied word.
    word_begins_line(filling.hanging.text, words[end])
    filled_lines_are_clean(filling, breaks, end)
  }
}

proof fn item_is_written_clean(each: Part, style: Style, char_width: fn(Char) -> Width) {
  require each.kind is :item, each.is_clean(), is_clean_line(marks_for(each.depth) + each.kept)
  require each.words.size > 0, fill_rules.are_words(each.words), is_marker_word(each.words[0])
  claim every line in each.lines(style, char_width) { is_clean_line(line) }

  start = marks_for(each.depth) + each.kept
  marker = each.words[0]
  word_begins_line(start, marker)
  if each.is_filled() {
    clean_rules.joined_is_clean(start + marker, [Int(' ')])
    clean_rules.plain_is_clean(spaces(marker.size + 1))
    filled_lines_are_clean(each.filling(style, char_width), each.breaks, 0)
  }
}

proof fn part_is_written_clean(
  each: Part,
  above: Kind,
  style: Style,
  char_width: fn(Char) -> Width,
) {
  require each.can_follow(above), each.is_clean()
  claim every line in each.lines(style, char_width) { is_clean_line(line) }

  marks = marks_for(each.depth)
  marks_are_plain(each.depth)
  clean_rules.joined_is_clean(marks, each.kept)
  match each.kind {
    :blank | :signature | :code => if each.depth > 0 {
      clean_rules.plain_is_clean(marks[..marks.size - 1])
    }
    :item => item_is_written_clean(each, style, char_width)
    :prose => {
      filled_lines_are_clean(each.filling(style, char_width), each.breaks, 0)
    }
  }
}

proof fn parts_are_written_clean(parts: [Part], style: Style, char_width: fn(Char) -> Width) {
  require are_in_order(parts), every each in parts { each.is_clean() }
  decreases parts.size
  claim every line in written(parts, style, char_width) { is_clean_line(line) }

  if parts.size > 0 {
    last = parts.size - 1
    parts_are_written_clean(parts[..last], style, char_width)
    part_is_written_clean(
      parts[last],
      kind_above(parts[..last], parts[last].depth),
      style,
      char_width,
    )
  }
}

pub proof fn mail_is_written_clean(
  text: [u8],
  as_reply: Bool,
  style: Style,
  char_width: fn(Char) -> Width,
) {
  require is_utf8(text)

  spec lines = written(parts_to_write(text, as_reply), style, char_width)
  claim every line in lines { is_clean_line(line) }
  claim every line in lines { not line.any(is_line_break_code) }

  clean_rules.lines_are_clean(text)
  parts_are_clean(clean_lines_in(text), as_reply)
  parts_have_the_words(text, as_reply)
  parts_are_written_clean(parts_to_write(text, as_reply), style, char_width)
}
