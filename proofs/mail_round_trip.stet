// Shows that the lines that are written for some parts read back as the same parts, and that
// none is too wide without cause.

part of mail_rules

proof fn marks_read_back(depth: Int, text: [Int]) {
  require depth >= 0, not has_mark(text)
  decreases depth

  spec line = marks_for(depth) + text
  claim depth_of(line) == depth and text_of(line) == text

  if depth > 0 { marks_read_back(depth - 1, text) }
}

proof fn bare_marks_read_back(depth: Int) {
  require depth > 0
  decreases depth

  spec line = marks_for(depth)[..2 * depth - 1]
  claim depth_of(line) == depth and text_of(line) == []

  if depth > 1 { bare_marks_read_back(depth - 1) }
}

// A line of words only has the marks that it was given, unless its first word begins with one.
proof fn words_read_back(depth: Int, indent: [Int], text: [Int], words: [List<Int>]) {
  require depth >= 0, indent.all(is_gap_code)
  require fill_rules.is_text_of(text, words), is_marker_word(words[0]) or not is_tied_word(words[0])

  spec line = marks_for(depth) + indent + text
  claim depth_of(line) == depth and text_of(line) == indent + text
  claim words_in(indent + text) == words and indent_of(indent + text) == indent
  claim not is_dashes(indent + text)

  terms.words_after_gap(indent, text)
  marks_read_back(depth, indent + text)
}

proof fn one_more_line(lines: [List<Int>], line: [Int]) {
  claim parts_of(lines + [line]) == with_line(parts_of(lines), line, as_reply: false)
}

proof fn one_more_fits(lines: [List<Int>], line: [Int], width: Int, char_width: fn(Char) -> Width) {
  require width_of(line, char_width) <= width
    or has_one_piece(line)
    or (parts_of(lines + [line]).last() is some(read) and read.kind is :blank | :signature | :code)
  claim all_fit(lines + [line], width, char_width) == all_fit(lines, width, char_width)
}

// `open` is the part so far, which has the filling's words up to `start`.
proof fn later_lines_read_back(
  lines: [List<Int>],
  front: [Part],
  open: Part,
  filling: Filling,
  breaks: [Int],
  start: Int,
  indent: [Int],
  width: Int,
  char_width: fn(Char) -> Width,
) {
  spec words = filling.flow.words

  require parts_of(lines) == front + [open], 0 <= open.depth <= 30
  require open.kind is :item or (open.kind is :prose and indent.size == 0)
  require indent.all(is_gap_code)
  require filling.is_measured(width, char_width),
    filling.hanging.text == marks_for(open.depth) + indent
  require fill_rules.are_words(words), 0 < start <= words.size, fill_rules.can_break(words, start)
  require open.word_count() == start
  decreases words.size - start

  spec later = filling.lines(breaks, start)
  spec whole = Part {
    ..open,
    words: open.words + words[start..],
    breaks: open.breaks + filling.starts(breaks, start),
  }

  claim parts_of(lines + later) == front + [whole]
  claim if all_fit(lines, width, char_width) { all_fit(lines + later, width, char_width) }

  if start < words.size {
    end = filling.end(breaks, start)
    line = filling.line(start, end)
    text = line[filling.hanging.text.size..]
    longer = open.with_words(words[start..end])
    fill_rules.line_reads_back(filling, breaks, start, width, char_width)
    words_read_back(open.depth, indent, text, words[start..end])
    prove part_of(open.depth, indent + text, open.kind)
      == Part { depth: open.depth, kind: :prose, kept: [], words: words[start..end] }
    prove with_line(front + [open], line, as_reply: false) == front + [longer]
    one_more_line(lines, line)
    one_more_fits(lines, line, width, char_width)
    later_lines_read_back(
      lines + [line],
      front,
      longer,
      filling,
      breaks,
      end,
      indent,
      width,
      char_width,
    )
    rest = filling.lines(breaks, end)
    prove later == [line] + rest
    prove lines + later == lines + [line] + rest
  }
}

// Whether these lines, written after the others, add just this part to the mail.
spec fn adds_part(lines: [List<Int>], added: [List<Int>], next: Part) -> Bool {
  parts_of(lines + added) == parts_of(lines) + [next]
}

proof fn paragraph_reads_back(
  lines: [List<Int>],
  next: Part,
  style: Style,
  char_width: fn(Char) -> Width,
) {
  spec above = kind_above(parts_of(lines), next.depth)

  require next.kind is :prose, next.can_follow(above)

  claim adds_part(lines, next.lines(style, char_width), next.refilled(style, char_width))
  claim if all_fit(lines, style.width, char_width) {
    all_fit(lines + next.lines(style, char_width), style.width, char_width)
  }

  prove next.words.size > 0 and fill_rules.are_words(next.words) and next.depth >= 0
  prove next.kept.size == 0 and not is_tied_word(next.words[0]) and above is :blank | :code

  filling = next.filling(style, char_width)
  end = filling.end(next.breaks, 0)
  line = filling.line(0, end)
  text = line[marks_for(next.depth).size..]
  open = Part { ..next, words: next.words[..end], breaks: [] }
  fill_rules.line_reads_back(filling, next.breaks, 0, style.width, char_width)
  words_read_back(next.depth, [], text, open.words)
  prove part_of(next.depth, text, above) == open
  prove with_line(parts_of(lines), line, as_reply: false) == parts_of(lines) + [open]
  one_more_line(lines, line)
  one_more_fits(lines, line, style.width, char_width)
  later_lines_read_back(
    lines + [line],
    parts_of(lines),
    open,
    filling,
    next.breaks,
    end,
    [],
    style.width,
    char_width,
  )
  rest = filling.lines(next.breaks, end)
  prove next.lines(style, char_width) == [line] + rest
  prove lines + ([line] + rest) == lines + [line] + rest
  prove open.words + next.words[end..] == next.words
  prove parts_of(lines + [line] + rest) == parts_of(lines) + [next.refilled(style, char_width)]
}

// An item's first line has its marker, and then `count - 1` more of its words.
proof fn marker_reads_back(lines: [List<Int>], next: Part, text: [Int], count: Int) {
  spec above = kind_above(parts_of(lines), next.depth)

  require next.kind is :item, next.can_follow(above), 0 < count <= next.words.size
  require fill_rules.is_text_of(text, next.words[..count])

  spec line = marks_for(next.depth) + next.kept + text
  spec open = Part { ..next, words: next.words[..count], breaks: [] }
  claim adds_part(lines, [line], open)
  claim has_one_piece(line) == is_one_piece(open.words[1..])

  words_read_back(next.depth, next.kept, text, open.words)
  prove with_line(parts_of(lines), line, as_reply: false) == parts_of(lines) + [open]
}

proof fn marker_comes_first(marker: [Int], text: [Int], words: [List<Int>]) {
  require terms.is_word(marker), fill_rules.is_text_of(text, words)
  claim fill_rules.is_text_of(marker + [Int(' ')] + text, [marker] + words)
}

proof fn item_reads_back(
  lines: [List<Int>],
  next: Part,
  style: Style,
  char_width: fn(Char) -> Width,
) {
  require next.kind is :item, next.can_follow(kind_above(parts_of(lines), next.depth))
  claim adds_part(lines, next.lines(style, char_width), next.refilled(style, char_width))
  claim if all_fit(lines, style.width, char_width) {
    all_fit(lines + next.lines(style, char_width), style.width, char_width)
  }

  prove next.words.size > 0 and fill_rules.are_words(next.words) and next.depth >= 0
  prove next.kept.all(is_gap_code)

  start = marks_for(next.depth) + next.kept
  marker = next.words[0]
  words = next.words[1..]
  if words.size == 0 {
    marker_reads_back(lines, next, marker, 1)
  } else {
    filling = next.filling(style, char_width)
    indent = next.kept + spaces(marker.size + 1)
    end = filling.end(next.breaks, 0)
    line = filling.line(0, end)
    text = line[filling.first.text.size..]
    open = Part { ..next, words: next.words[..end + 1], breaks: [] }
    fill_rules.line_reads_back(filling, next.breaks, 0, style.width, char_width)
    marker_comes_first(marker, text, words[..end])
    marker_reads_back(lines, next, marker + [Int(' ')] + text, end + 1)
    prove line == start + (marker + [Int(' ')] + text)
    fill_rules.spaces_are_gaps(marker.size + 1, char_width)
    later_lines_read_back(
      lines + [line],
      parts_of(lines),
      open,
      filling,
      next.breaks,
      end,
      indent,
      style.width,
      char_width,
    )
    rest = filling.lines(next.breaks, end)
    prove next.lines(style, char_width) == [line] + rest
  }
}

proof fn kept_line_reads_back(
  lines: [List<Int>],
  next: Part,
  style: Style,
  char_width: fn(Char) -> Width,
) {
  spec above = kind_above(parts_of(lines), next.depth)

  require next.kind is :blank | :signature | :code, next.can_follow(above)

  claim adds_part(lines, next.lines(style, char_width), next.refilled(style, char_width))
  claim if all_fit(lines, style.width, char_width) {
    all_fit(lines + next.lines(style, char_width), style.width, char_width)
  }

  is_bare = next.kept.size == 0 and next.depth > 0
  if is_bare { bare_marks_read_back(next.depth) } else { marks_read_back(next.depth, next.kept) }
}

pub proof fn parts_read_back(parts: [Part], style: Style, char_width: fn(Char) -> Width) {
  require are_in_order(parts)
  decreases parts.size

  spec lines = written(parts, style, char_width)
  claim parts_of(lines) == parts.map(each => each.refilled(style, char_width))
  claim all_fit(lines, style.width, char_width)

  if parts.size > 0 {
    front = parts[..parts.size - 1]
    next = parts[parts.size - 1]
    before = written(front, style, char_width)
    parts_read_back(front, style, char_width)
    match next.kind {
      :blank | :signature | :code => kept_line_reads_back(before, next, style, char_width)
      :item => item_reads_back(before, next, style, char_width)
      :prose => paragraph_reads_back(before, next, style, char_width)
    }
  }
}

proof fn same_words(parts: [Part], style: Style, char_width: fn(Char) -> Width) {
  decreases parts.size
  claim words_of_parts(parts.map(each => each.refilled(style, char_width))) == words_of_parts(parts)

  if parts.size > 0 { same_words(parts[..parts.size - 1], style, char_width) }
}

pub proof fn rules_hold(text: [u8], as_reply: Bool, style: Style, char_width: fn(Char) -> Width) {
  require is_utf8(text)

  spec lines = written(parts_to_write(text, as_reply), style, char_width)
  claim words_at_depth(lines) == quoted_words(words_at_depth(clean_lines_in(text)), as_reply)
  claim all_fit(lines, style.width, char_width)
  claim are_in_order(parts_to_write(text, as_reply))
  claim parts_of(lines)
    == parts_to_write(text, as_reply).map(each => each.refilled(style, char_width))

  parts_have_the_words(text, as_reply)
  parts_read_back(parts_to_write(text, as_reply), style, char_width)
  same_words(parts_to_write(text, as_reply), style, char_width)
  lines_are_in_order(lines, as_reply: false)
}
