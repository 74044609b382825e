// Shows that an unjustified mail grows at most 50 times. A margin has at most 95 characters: 60 for
// the marks, 30 for the indent, and 5 for a marker and its space. So a word of one letter, which
// takes two characters to send, costs at most 96.

part of mail_rules

// The size of these words, if each had a line to itself behind the longest margin.
spec fn cost_of(words: [List<Int>]) -> Int {
  claim result >= 95 * words.size

  words.sum(word => 95 + word.size)
}

// The most that a part's lines can take. Its first word only has the marks and the indent.
spec fn Part.cost(self) -> Int {
  2 * max(@depth, 0) + @kept.size + max(cost_of(@words) - 95, 0)
}

spec fn cost_of_parts(parts: [Part]) -> Int { parts.sum(each => each.cost()) }

proof fn spread_is_small(words: [List<Int>]) {
  require words.size > 0
  decreases words.size
  claim spread(words, words.size - 1).size <= cost_of(words) - 95

  if words.size > 1 { spread_is_small(words[..words.size - 1]) }
}

proof fn filled_lines_are_small(filling: Filling, breaks: [Int], start: Int) {
  spec words = filling.flow.words

  require not filling.justify, filling.hanging.text.size <= 95, 0 <= start < words.size
  decreases words.size - start

  claim size_of(filling.lines(breaks, start))
    <= filling.margin(start).text.size + cost_of(words[start..]) - 95

  end = filling.end(breaks, start)
  line = filling.line(start, end)
  spread_is_small(words[start..end])
  prove line.size <= filling.margin(start).text.size + cost_of(words[start..end]) - 95
  if end < words.size { filled_lines_are_small(filling, breaks, end) }
}

proof fn part_is_small(each: Part, above: Kind, style: Style, char_width: fn(Char) -> Width) {
  require each.can_follow(above), not style.justify
  claim size_of(each.lines(style, char_width)) <= each.cost()

  if each.is_filled() {
    filled_lines_are_small(each.filling(style, char_width), each.breaks, 0)
  }
}

proof fn parts_are_small(parts: [Part], style: Style, char_width: fn(Char) -> Width) {
  require are_in_order(parts), not style.justify
  decreases parts.size
  claim size_of(written(parts, style, char_width)) <= cost_of_parts(parts)

  if parts.size > 0 {
    last = parts.size - 1
    parts_are_small(parts[..last], style, char_width)
    part_is_small(parts[last], kind_above(parts[..last], parts[last].depth), style, char_width)
  }
}

proof fn words_are_paid_for(text: [Int]) {
  decreases text.size
  claim cost_of(words_in(text)) <= 48 * (text.size + 1)

  end = text.find_where(is_gap_code) else text.size
  if end > 0 { terms.words_of_one(text[..end]) }
  if end < text.size {
    words_are_paid_for(text[end + 1..])
    terms.words_around_gap(text[..end], [text[end]], text[end + 1..])
  }
}

proof fn marks_are_paid_for(line: [Int]) {
  decreases line.size
  claim depth_of(line) + text_of(line).size <= line.size

  if has_mark(line) { marks_are_paid_for(after_first_mark(line)) }
}

proof fn part_is_paid_for(depth: Int, text: [Int], above: Kind) {
  require depth >= 0

  spec next = part_of(depth, text, above)
  claim next.cost() <= 2 * depth + 48 * text.size
  claim cost_of(next.words) <= 48 * (text.size + 1)

  indent = indent_of(text)
  rest = text[indent.size..]
  words_are_paid_for(rest)
}

// Each line but the first has an ending before it to pay with. The first may need a reply's mark.
proof fn line_is_paid_for(parts: [Part], line: [Int], as_reply: Bool) {
  claim cost_of_parts(with_line(parts, line, as_reply))
    <= cost_of_parts(parts) + 48 * line.size + if parts.size == 0 { 2 } else { 48 }

  depth = depth_of(line) + Int(as_reply)
  marks_are_paid_for(line)
  part_is_paid_for(depth, text_of(line), kind_above(parts, depth))
}

proof fn lines_are_paid_for(lines: [List<Int>], as_reply: Bool) {
  require lines.size > 0
  decreases lines.size
  claim cost_of_parts(quoted_parts(lines, as_reply)) <= 48 * (size_of(lines) + lines.size - 1) + 2

  last = lines.size - 1
  if last > 0 { lines_are_paid_for(lines[..last], as_reply) }
  line_is_paid_for(quoted_parts(lines[..last], as_reply), lines[last], as_reply)
}

proof fn lines_are_within_text(text: [u8]) {
  require is_utf8(text)
  decreases text.size

  spec lines = codes_by_line(text.line_list())
  claim size_of(lines) + lines.size - 1 <= utf8_chars(text).size

  end = text.find_or_end('\n')
  if end < text.size {
    clean_rules.first_line_is_cut(text)
    lines_are_within_text(text[end + 1..])
  }
}

pub proof fn mail_is_small(
  text: [u8],
  as_reply: Bool,
  style: Style,
  char_width: fn(Char) -> Width,
) {
  require is_utf8(text), not style.justify

  spec parts = parts_to_write(text, as_reply)
  claim size_of(written(parts, style, char_width)) <= 50 * utf8_chars(text).size

  lines = clean_lines_in(text)
  rest = text.replace("\u{feff}", "")
  parts_have_the_words(text, as_reply)
  parts_are_small(parts, style, char_width)
  prove cost_of_parts(parts) <= cost_of_parts(quoted_parts(lines, as_reply))
  if lines.size > 0 {
    lines_are_paid_for(lines, as_reply)
    clean_rules.byte_order_marks_go(text)
    lines_are_within_text(rest)
    prove utf8_chars(text).size > 0
  }
}
