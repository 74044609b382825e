// Shows that good lines make a good paragraph, and that good paragraphs make a good text.

part of wrap_rules

proof fn good_line_is_one(
  frame: Frame,
  line: [u8],
  margin: [u8],
  next_word: List<Int>?,
  char_width: fn(Char) -> Width,
) {
  require frame.is_good_line(line, margin, next_word, char_width), is_one_line(margin)
  claim is_one_line(line)

  terms.ascii_is_a_character(line[margin.size..], '\n')
  terms.ascii_is_a_character(line[margin.size..], '\r')
}

proof fn wrapped_lines_fit(
  lines: [List<u8>],
  next_word: List<Int>?,
  layout: Layout,
  char_width: fn(Char) -> Width,
) {
  require frame_of(layout).is_wrapped_before(lines, next_word, char_width)
  decreases lines.size
  claim every line in lines {
    fits(line, layout, char_width) and is_one_line(line) and line.size > layout.prefix.size
  }

  if lines.size > 0 {
    last = lines.size - 1
    margin = frame_of(layout).margin(last)
    prove is_one_line(margin)
    good_line_is_one(frame_of(layout), lines[last], margin, next_word, char_width)
    wrapped_lines_fit(
      lines[..last],
      words_in(body(lines[last], margin)).first(),
      layout,
      char_width,
    )
  }
}

pub proof fn one_paragraph(lines: [List<u8>], layout: Layout, char_width: fn(Char) -> Width) {
  require frame_of(layout).is_wrapped(lines, char_width)
  claim are_wrapped(lines, layout, char_width)
  claim words_of(lines, layout) == frame_of(layout).words_on(lines)
  claim lines.size == 0 or words_by_paragraph(lines, layout) == [frame_of(layout).words_on(lines)]
  claim every line in lines { fits(line, layout, char_width) }
  claim every line in lines { is_one_line(line) }
  claim are_separated(lines, layout, char_width)

  wrapped_lines_fit(lines, none, layout, char_width)
}

pub proof fn around_blank_line(
  a: [List<u8>],
  blank: [u8],
  b: [List<u8>],
  layout: Layout,
  char_width: fn(Char) -> Width,
) {
  require blank.size <= layout.prefix.size
  require are_wrapped(a, layout, char_width), are_wrapped(b, layout, char_width)
  claim are_wrapped(a + [blank] + b, layout, char_width)
  claim words_of(a + [blank] + b, layout) == words_of(a, layout) + words_of(b, layout)
  claim if a.size > 0 and b.size > 0 {
    words_by_paragraph(a + [blank] + b, layout)
      == words_by_paragraph(a, layout) + words_by_paragraph(b, layout)
  }

  terms.split_at_separator(a, blank, b, line => line.size <= layout.prefix.size)
}
