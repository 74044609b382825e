// Shows that the rules leave no choice: some paragraphs can only be wrapped in one way.

part of wrap_rules

// A good line doesn't stop short of another one, since its next word would then have fitted.
proof fn takes_as_many(
  frame: Frame,
  margin: [u8],
  words: [List<Int>],
  a: [u8],
  b: [u8],
  char_width: fn(Char) -> Width,
) {
  spec a_words = words_in(body(a, margin))
  spec b_words = words_in(body(b, margin))

  require frame.starts_line(a, margin, words, char_width)
  require frame.starts_line(b, margin, words, char_width)

  claim a_words.size >= b_words.size

  if a_words.size < b_words.size {
    count = a_words.size
    space = char_width(' ')
    prove padding_of(body(b, margin)) * space >= 0
    prove b_words == a_words + [words[count]] + b_words[count + 1..]
    prove b_words[count + 1..].sum(word => width_of(word, char_width)) >= 0
    prove unpadded_width(b_words, char_width)
      >= unpadded_width(a_words, char_width) + space + width_of(words[count], char_width)
  }
}

// Whether this is a good line for the start of these words, which run to the paragraph's end.
spec fn Frame.starts_line(
  self,
  line: [u8],
  margin: [u8],
  words: [List<Int>],
  char_width: fn(Char) -> Width,
) -> Bool {
  taken = words_in(body(line, margin))
  taken.is_prefix_of(words) and @is_good_line(line, margin, words.get(taken.size), char_width)
}

proof fn same_multiple(a: Int, b: Int, step: Int) {
  require step > 0, a * step < (b + 1) * step, b * step < (a + 1) * step
  claim a == b
}

proof fn only_one_line(
  frame: Frame,
  margin: [u8],
  words: [List<Int>],
  a: [u8],
  b: [u8],
  char_width: fn(Char) -> Width,
) {
  require frame.starts_line(a, margin, words, char_width)
  require frame.starts_line(b, margin, words, char_width)
  claim a == b

  takes_as_many(frame, margin, words, a, b, char_width)
  takes_as_many(frame, margin, words, b, a, char_width)
  taken = words_in(body(a, margin))
  prove taken == words_in(body(b, margin))
  if is_word(body(a, margin)) { terms.words_of_one(body(a, margin)) }
  if is_word(body(b, margin)) { terms.words_of_one(body(b, margin)) }
  if frame.justify and 1 < taken.size < words.size and char_width(' ') > 0 {
    same_multiple(padding_of(body(a, margin)), padding_of(body(b, margin)), char_width(' '))
  }

  prove padding_of(body(a, margin)) == padding_of(body(b, margin))
  prove body(a, margin) == body(b, margin)
  utf8_back(a[margin.size..], b[margin.size..])
  prove a == margin + a[margin.size..] and b == margin + b[margin.size..]
}

// Whether these are good lines for the start of a paragraph that has these words.
spec fn Frame.starts_paragraph(
  self,
  lines: [List<u8>],
  words: [List<Int>],
  char_width: fn(Char) -> Width,
) -> Bool {
  taken = @words_on(lines)
  taken.is_prefix_of(words) and @is_wrapped_before(lines, words.get(taken.size), char_width)
}

proof fn only_one_start(
  frame: Frame,
  a: [List<u8>],
  b: [List<u8>],
  words: [List<Int>],
  char_width: fn(Char) -> Width,
) {
  require frame.starts_paragraph(a, words, char_width), frame.starts_paragraph(b, words, char_width)
  require a.size == b.size or (a.size < b.size and frame.words_on(a) == words)
  decreases b.size
  claim a == b

  if b.size > 0 {
    last = b.size - 1
    if a.size < b.size {
      only_one_start(frame, a, b[..last], words, char_width)
    } else {
      only_one_start(frame, a[..last], b[..last], words, char_width)
      rest = words[frame.words_on(b[..last]).size..]
      only_one_line(frame, frame.margin(last), rest, a[last], b[last], char_width)
    }
  }
}

proof fn only_one_paragraph(
  frame: Frame,
  a: [List<u8>],
  b: [List<u8>],
  char_width: fn(Char) -> Width,
) {
  require frame.is_wrapped(a, char_width), frame.is_wrapped(b, char_width)
  require frame.words_on(a) == frame.words_on(b)
  claim a == b

  if a.size <= b.size {
    only_one_start(frame, a, b, frame.words_on(a), char_width)
  } else {
    only_one_start(frame, b, a, frame.words_on(a), char_width)
  }
}

proof fn same_paragraphs(
  a: [List<u8>],
  b: [List<u8>],
  layout: Layout,
  char_width: fn(Char) -> Width,
) {
  require paragraphs_of(a, layout) == paragraphs_of(b, layout)
  require are_separated(a, layout, char_width), are_separated(b, layout, char_width)
  decreases a.size
  claim a == b

  if a.find_where(line => line.size <= layout.prefix.size) is some(a_end)
      and b.find_where(line => line.size <= layout.prefix.size) is some(b_end) {
    prove paragraphs_of(a, layout) == [a[..a_end]] + paragraphs_of(a[a_end + 1..], layout)
    prove paragraphs_of(b, layout) == [b[..b_end]] + paragraphs_of(b[b_end + 1..], layout)
    same_paragraphs(a[a_end + 1..], b[b_end + 1..], layout, char_width)
  }
}

pub proof fn only_one_wrapping(
  a: [List<u8>],
  b: [List<u8>],
  layout: Layout,
  char_width: fn(Char) -> Width,
) {
  require words_by_paragraph(a, layout) == words_by_paragraph(b, layout)
  require are_wrapped(a, layout, char_width), are_wrapped(b, layout, char_width)
  require are_separated(a, layout, char_width), are_separated(b, layout, char_width)
  claim a == b

  if a.size > 0 and b.size > 0 {
    a_paragraphs = paragraphs_of(a, layout)
    b_paragraphs = paragraphs_of(b, layout)
    prove every i in 0..a_paragraphs.size { a_paragraphs[i] == b_paragraphs[i] } by {
      only_one_paragraph(frame_of(layout), a_paragraphs[i], b_paragraphs[i], char_width)
    }

    same_paragraphs(a, b, layout, char_width)
  }
}
