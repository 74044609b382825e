// Shows what reading one more word, and the gap after it, does to a text's paragraphs.

part of terms

// The paragraphs of a text, if these words had come before it on its first line.
pub spec fn paragraphs_after(open: [List<Int>], text: [u8]) -> List<List<List<Int>>> {
  opaque

  lines = words_by_line(text)
  paragraphs_from([open + lines[0]] + lines[1..])
}

pub proof fn paragraphs_around_blank(a: [List<List<Int>>], b: [List<List<Int>>]) {
  claim paragraphs_from(a + [[]] + b) == paragraphs_from(a) + paragraphs_from(b)

  split_at_separator(a, [], b, line => line.size == 0)
}

pub proof fn paragraph_of_run(lines: [List<List<Int>>]) {
  require every line in lines { line.size > 0 }
  claim paragraphs_from(lines) == if lines.size == 0 { [] } else { [lines.flat_map(line => line)] }
}

pub proof fn no_paragraph_is_empty(text: [u8]) {
  claim paragraphs_in(text).filter(words => words.size > 0) == paragraphs_in(text)
}

proof fn lines_run_on(a: [List<Int>], b: [List<Int>], rest: [List<List<Int>>]) {
  require a.size > 0, b.size > 0
  claim paragraphs_from([a, b] + rest) == paragraphs_from([a + b] + rest)

  end = rest.find_where(line => line.size == 0) else rest.size
  run = rest[..end]
  paragraph_of_run([a, b] + run)
  paragraph_of_run([a + b] + run)
  if end < rest.size {
    paragraphs_around_blank([a, b] + run, rest[end + 1..])
    paragraphs_around_blank([a + b] + run, rest[end + 1..])
  }
}

pub proof fn ascii_is_a_character(text: [u8], byte: u8) {
  require is_utf8(text), byte < 128
  decreases text.size
  claim text.has(byte) == utf8_chars(text).has(byte)

  if text.size > 0 {
    utf8_rest(text)
    ascii_is_a_character(text[utf8_width(text[0])..], byte)
  }
}

proof fn parts_after(start: [u8], rest: [u8]) {
  require not start.has('\n')
  claim (start + rest).parts('\n') == [start + rest.parts('\n')[0]] + rest.parts('\n')[1..]
}

proof fn lines_after(start: [u8], rest: [u8]) {
  require is_utf8(start), not start.has('\n')
  claim words_by_line(start + rest)
    == [words_in(utf8_chars(start) + utf8_chars(rest.parts('\n')[0]))] + words_by_line(rest)[1..]

  parts_after(start, rest)
}

proof fn lines_around_feed(a: [u8], b: [u8]) {
  require not a.has('\n')
  claim words_by_line(a + ['\n'] + b) == [words_in(utf8_chars(a))] + words_by_line(b)
}

pub proof fn blank_cut(text: [u8], at: Int) {
  require is_blank_text(text), text.is_boundary(at)
  claim is_blank_text(text[..at]) and is_blank_text(text[at..])

  utf8_chars_cut(text, at)
}

proof fn blank_around_feed(gap: [u8], at: Int) {
  require is_blank_text(gap), gap.find('\n') == at
  claim 0 <= at < gap.size and gap == gap[..at] + ['\n'] + gap[at + 1..]
  claim is_blank_text(gap[..at]) and is_blank_text(gap[at + 1..]) and not gap[..at].has('\n')
  claim feeds_in(gap) == 1 + feeds_in(gap[at + 1..])
}

spec fn feeds_in(text: [u8]) -> Int { text.count(byte => byte == '\n') }

pub proof fn blank_has_no_words(text: [u8]) {
  require is_blank_text(text)
  claim words_in(utf8_chars(text)) == []

  words_after_gap(utf8_chars(text), [])
}

proof fn lines_after_gap(gap: [u8], rest: [u8]) {
  require is_blank_text(gap)
  decreases gap.size
  claim paragraphs_in(gap + rest) == paragraphs_in(rest)
  claim if feeds_in(gap) == 0 {
    words_by_line(gap + rest) == words_by_line(rest)
  } else {
    words_by_line(gap + rest)[0] == []
  }

  if gap.find('\n') is some(at) {
    blank_around_feed(gap, at)
    blank_has_no_words(gap[..at])
    lines_around_feed(gap[..at], gap[at + 1..] + rest)
    prove gap + rest == gap[..at] + ['\n'] + (gap[at + 1..] + rest)
    lines_after_gap(gap[at + 1..], rest)
    paragraphs_around_blank([], words_by_line(gap[at + 1..] + rest))
  } else {
    lines_after(gap, rest)
    words_after_gap(utf8_chars(gap), utf8_chars(rest.parts('\n')[0]))
  }
}

pub proof fn paragraphs_after_gap(gap: [u8], rest: [u8]) {
  require is_blank_text(gap)
  claim paragraphs_after([], rest) == paragraphs_in(gap + rest)

  lines_after_gap(gap, rest)
}

pub proof fn paragraphs_at_end(open: [List<Int>]) {
  claim paragraphs_after(open, []) == if open.size == 0 { [] } else { [open] }
  claim paragraphs_in([]) == []

  prove words_by_line([]) == [[]]

  paragraphs_around_blank([], [])
  paragraph_of_run([])
}

// A line has words unless it's blank.
pub proof fn has_a_word(codes: [Int], at: Int) {
  require 0 <= at < codes.size, not is_gap_code(codes[at])
  decreases at
  claim words_in(codes).size > 0

  if is_gap_code(codes[0]) { has_a_word(codes[1..], at - 1) }
}

proof fn first_line_has_a_word(text: [u8]) {
  require is_utf8(text), utf8_chars(text).size > 0, not is_gap_code(utf8_chars(text)[0])
  claim words_by_line(text)[0].size > 0

  end = text.find_or_end('\n')
  has_a_word(utf8_chars(text[..end]), 0)
}

proof fn paragraphs_after_feed(open: [List<Int>], gap: [u8], rest: [u8]) {
  require open.size > 0, is_blank_text(gap), is_utf8(rest)
  require rest.size == 0 or (utf8_chars(rest).size > 0 and not is_gap_code(utf8_chars(rest)[0]))
  claim paragraphs_from([open] + words_by_line(gap + rest))
    == if feeds_in(gap) > 0 { [open] + paragraphs_in(rest) } else { paragraphs_after(open, rest) }

  lines = words_by_line(gap + rest)
  lines_after_gap(gap, rest)
  if feeds_in(gap) > 0 or rest.size == 0 {
    paragraphs_at_end(open)
    paragraphs_around_blank([open], lines[1..])
    paragraphs_around_blank([], lines[1..])
    paragraph_of_run([])
  } else {
    first_line_has_a_word(rest)
    lines_run_on(open, lines[0], lines[1..])
  }
}

// A gap ends the paragraph just if it has two line feeds.
pub proof fn paragraphs_after_word(open: [List<Int>], word: [u8], gap: [u8], rest: [u8]) {
  require is_utf8(word), is_word(utf8_chars(word)), is_blank_text(gap), is_utf8(rest)
  require rest.size == 0
    or (gap.size > 0 and utf8_chars(rest).size > 0 and not is_gap_code(utf8_chars(rest)[0]))

  spec words = open + [utf8_chars(word)]
  claim paragraphs_after(open, word + gap + rest)
    == if feeds_in(gap) > 1 { [words] + paragraphs_in(rest) } else { paragraphs_after(words, rest) }

  ascii_is_a_character(word, '\n')
  words_of_one(utf8_chars(word))
  if gap.find('\n') is some(at) {
    blank_around_feed(gap, at)
    utf8_chars_join(word, gap[..at])
    words_around_gap(utf8_chars(word), utf8_chars(gap[..at]), [])
    prove word + gap + rest == word + gap[..at] + ['\n'] + (gap[at + 1..] + rest)
    lines_around_feed(word + gap[..at], gap[at + 1..] + rest)
    prove words_by_line(word + gap + rest)
      == [[utf8_chars(word)]] + words_by_line(gap[at + 1..] + rest)
    paragraphs_after_feed(words, gap[at + 1..], rest)
  } else {
    utf8_join(word, gap)
    utf8_chars_join(word, gap)
    lines_after(word + gap, rest)
    words_around_gap(utf8_chars(word), utf8_chars(gap), utf8_chars(rest.parts('\n')[0]))
    prove words_by_line(word + gap + rest)
      == [[utf8_chars(word)] + words_by_line(rest)[0]] + words_by_line(rest)[1..]
  }
}
