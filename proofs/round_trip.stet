// Shows that stripping the margins off wrapped lines gives back their paragraphs.

part of margin_rules

// Whether this is the line, perhaps with the CR of a CR LF.
spec fn is_copy(written: [u8], line: [u8]) -> Bool { written == line or written == line + ['\r'] }

spec fn are_copies(written: [List<u8>], lines: [List<u8>]) -> Bool {
  written.size == lines.size and every i in 0..lines.size { is_copy(written[i], lines[i]) }
}

spec fn bare_words(lines: [List<u8>], layout: Layout) -> List<List<List<Int>>> {
  bare_lines(lines, layout).map(line => words_in(utf8_chars(line)))
}

proof fn ascii_gap_is_blank(gap: [u8]) {
  require every byte in gap { byte == ' ' or 9 <= byte <= 13 }
  decreases gap.size
  claim is_blank_text(gap)

  if gap.size > 0 { ascii_gap_is_blank(gap[1..]) }
}

proof fn blank_after_start(line: [u8], start: [u8]) {
  require is_blank_text(line), is_utf8(start), start.is_prefix_of(line)
  claim is_blank_text(line[start.size..])

  utf8_match(line, start, 0)
  terms.blank_cut(line, start.size)
}

proof fn blank_stays_blank(line: [u8], margin: [u8]) {
  require is_blank_text(line), is_utf8(margin)
  claim is_blank_text(after_margin(line, margin) else line)

  if margin.is_prefix_of(line) { blank_after_start(line, margin) }
}

proof fn blank_line_stays_blank(line: [u8], layout: Layout, starts_paragraph: Bool) {
  require is_copy(line, []) or is_copy(line, layout.prefix.bytes.trim_end())
  claim is_blank_text(bare_line(line, layout, starts_paragraph))

  prefix = layout.prefix.bytes
  if not is_copy(line, []) {
    end = prefix.trim_end().size
    size = trimmed_bytes(prefix).size
    ascii_gap_is_blank(prefix[end..])
    terms.trimmed_is_shortest(prefix, end)
    terms.blank_cut(prefix[size..], end - size)
    ascii_gap_is_blank(line[end..])
    utf8_join(prefix[size..end], line[end..])

    // The line is the trimmed prefix, and then only whitespace.
    prove line == trimmed_bytes(prefix) + (prefix[size..end] + line[end..])
  }

  if after_margin(line, prefix) is some(rest) {
    // Neither indent can make a word of what's left.
    blank_stays_blank(rest, layout.first_indent.bytes)
    blank_stays_blank(rest, layout.hanging_indent.bytes)
  }
}

proof fn line_strips_back(written: [u8], line: [u8], layout: Layout, index: Int) {
  spec margin = frame_of(layout).margin(index)

  require is_copy(written, line), margin.is_prefix_of(line), is_utf8(line[margin.size..])

  claim words_in(utf8_chars(bare_line(written, layout, index == 0))) == words_in(body(line, margin))

  indent = if index == 0 { layout.first_indent.bytes } else { layout.hanging_indent.bytes }
  text = line[margin.size..]
  ending = written[line.size..]
  prove written == layout.prefix.bytes + (indent + (text + ending))
  prove after_margin(indent + (text + ending), indent) == text + ending
  terms.words_around_gap(utf8_chars(text), utf8_chars(ending), [])
}

proof fn paragraph_strips_back(
  written: [List<u8>],
  lines: [List<u8>],
  next_word: List<Int>?,
  layout: Layout,
  char_width: fn(Char) -> Width,
) {
  require are_copies(written, lines),
    frame_of(layout).is_wrapped_before(lines, next_word, char_width)
  decreases lines.size
  claim every words in bare_words(written, layout) { words.size > 0 }
  claim bare_words(written, layout).flat_map(words => words) == frame_of(layout).words_on(lines)
  claim is_between_paragraphs(bare_lines(written, layout)) == (lines.size == 0)

  if lines.size > 0 {
    last = lines.size - 1
    words = words_in(body(lines[last], frame_of(layout).margin(last)))
    bare = bare_line(written[last], layout, last == 0)
    paragraph_strips_back(written[..last], lines[..last], words.first(), layout, char_width)
    line_strips_back(written[last], lines[last], layout, last)
    prove words.size > 0
    if is_blank_text(bare) { terms.blank_has_no_words(bare) }
    prove bare_lines(written, layout) == bare_lines(written[..last], layout) + [bare]
  }
}

proof fn stripping_starts_again(a: [List<u8>], b: [List<u8>], layout: Layout) {
  require is_between_paragraphs(bare_lines(a, layout))
  decreases b.size
  claim bare_lines(a + b, layout) == bare_lines(a, layout) + bare_lines(b, layout)

  if b.size > 0 { stripping_starts_again(a, b[..b.size - 1], layout) }
}

proof fn bare_around_blank(a: [List<u8>], blank: [u8], b: [List<u8>], layout: Layout) {
  require is_copy(blank, []) or is_copy(blank, layout.prefix.bytes.trim_end())
  claim paragraphs_from(bare_words(a + [blank] + b, layout))
    == paragraphs_from(bare_words(a, layout)) + paragraphs_from(bare_words(b, layout))

  starts_paragraph = is_between_paragraphs(bare_lines(a, layout))
  bare = bare_line(blank, layout, starts_paragraph)
  blank_line_stays_blank(blank, layout, starts_paragraph)
  terms.blank_has_no_words(bare)
  stripping_starts_again(a + [blank], b, layout)
  terms.paragraphs_around_blank(bare_words(a, layout), bare_words(b, layout))
}

proof fn lines_strip_back(
  written: [List<u8>],
  lines: [List<u8>],
  layout: Layout,
  char_width: fn(Char) -> Width,
) {
  require are_copies(written, lines)
  require wrap_rules.are_wrapped(lines, layout, char_width),
    wrap_rules.are_separated(lines, layout, char_width)
  decreases lines.size
  claim paragraphs_from(bare_words(written, layout))
    == wrap_rules.words_by_paragraph(lines, layout).filter(words => words.size > 0)

  end = lines.find_where(line => line.size <= layout.prefix.size) else lines.size
  prove wrap_rules.paragraphs_of(lines, layout)[0] == lines[..end]
  paragraph_strips_back(written[..end], lines[..end], none, layout, char_width)
  terms.paragraph_of_run(bare_words(written[..end], layout))
  first = frame_of(layout).words_on(lines[..end])
  prove paragraphs_from(bare_words(written[..end], layout))
    == [first].filter(words => words.size > 0)
  if end < lines.size {
    rest = lines[end + 1..]
    prove wrap_rules.paragraphs_of(lines, layout)
      == [lines[..end]] + wrap_rules.paragraphs_of(rest, layout)
    lines_strip_back(written[end + 1..], rest, layout, char_width)
    prove written == written[..end] + [written[end]] + written[end + 1..]
    bare_around_blank(written[..end], written[end], written[end + 1..], layout)
    prove wrap_rules.words_by_paragraph(lines, layout)
      == [first] + if rest.size == 0 { [[]] } else { wrap_rules.words_by_paragraph(rest, layout) }
  }
}

proof fn joined_lines_are_copies(lines: [List<u8>], carriage: [u8], tail: [u8]) {
  require lines.size > 0, every line in lines { not line.has('\n') }
  require is_copy(carriage, []), is_copy(tail, [])
  decreases lines.size
  claim are_copies((lines.join(carriage + ['\n']) + tail).parts('\n'), lines)

  last = lines.size - 1
  if last > 0 {
    front = lines[..last].join(carriage + ['\n']) + carriage
    joined_lines_are_copies(lines[..last], carriage, carriage)
    parts_join(front, '\n', lines[last] + tail)
  }
}

proof fn bare_text_has_bare_words(text: [u8], layout: Layout) {
  claim paragraphs_in(bare_text(text, layout))
    == paragraphs_from(bare_words(text.parts('\n'), layout))

  lines_lose_only_margins(text.parts('\n'), layout)
}

proof fn joined_lines_strip_back(
  lines: [List<u8>],
  carriage: [u8],
  tail: [u8],
  layout: Layout,
  char_width: fn(Char) -> Width,
) {
  require wrap_rules.are_wrapped(lines, layout, char_width),
    wrap_rules.are_separated(lines, layout, char_width)
  require every line in lines { wrap_rules.is_one_line(line) }
  require is_copy(carriage, []), is_copy(tail, [])

  spec written = (lines.join(carriage + ['\n']) + tail).parts('\n')
  claim paragraphs_from(bare_words(written, layout))
    == wrap_rules.words_by_paragraph(lines, layout).filter(words => words.size > 0)

  if lines.size > 0 {
    joined_lines_are_copies(lines, carriage, tail)
    lines_strip_back(written, lines, layout, char_width)
  } else {
    terms.paragraph_of_run([])
    bare_around_blank([], tail, [], layout)
  }
}

proof fn last_line_feed_is_ignored(text: [u8], layout: Layout) {
  claim paragraphs_in(bare_text(text + ['\n'], layout)) == paragraphs_in(bare_text(text, layout))

  bare_text_has_bare_words(text, layout)
  bare_text_has_bare_words(text + ['\n'], layout)
  terms.paragraph_of_run([])
  bare_around_blank(text.parts('\n'), [], [], layout)
}

// The lines may end with LF or CR LF, and the last one needn't have an ending.
pub proof fn text_strips_back(
  lines: [List<u8>],
  ending: [u8],
  last_ending: [u8],
  text: [u8],
  layout: Layout,
  char_width: fn(Char) -> Width,
) {
  require wrap_rules.is_wrapping_of(lines, text, layout, char_width)
  require ending == ['\n'] or ending == ['\r', '\n'], last_ending == ending or last_ending == []
  claim paragraphs_in(bare_text(lines.join(ending) + last_ending, layout)) == paragraphs_in(text)

  carriage = ending[..ending.size - 1]
  tail = if last_ending == [] { [] } else { carriage }
  joined_lines_strip_back(lines, carriage, tail, layout, char_width)
  terms.no_paragraph_is_empty(text)
  bare_text_has_bare_words(lines.join(ending) + tail, layout)
  prove paragraphs_in(bare_text(lines.join(ending) + tail, layout)) == paragraphs_in(text)
  if last_ending != [] { last_line_feed_is_ignored(lines.join(ending) + tail, layout) }
}
