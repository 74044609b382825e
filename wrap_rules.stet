// Says what the lines of `wrap` and `refill` have to be, by reading them back. It's only for the
// claims.

part proofs/wrap_rules, proofs/one_answer

import ./reflow { Layout }
import ./terms { is_gap_code, is_word, paragraphs_in, spread, unpadded_width, width_of, words_in }
import ./words { Width }

// A layout, with the prefix joined to each indent.
pub spec data Frame { first: List<u8>, hanging: List<u8>, width: Int, justify: Bool }

pub spec fn frame_of(layout: Layout) -> Frame {
  Frame {
    first: layout.prefix.bytes + layout.first_indent.bytes,
    hanging: layout.prefix.bytes + layout.hanging_indent.bytes,
    width: layout.width,
    justify: layout.justify,
  }
}

pub spec fn Frame.margin(self, index: Int) -> [u8] {
  if index == 0 { @first } else { @hanging }
}

// The characters of a line that follow its margin.
pub spec fn body(line: [u8], margin: [u8]) -> [Int] {
  if margin.size <= line.size { utf8_chars(line[margin.size..]) } else { [] }
}

pub spec fn Frame.words_on(self, lines: [List<u8>]) -> List<List<Int>> {
  if lines.size == 0 { return [] }
  last = lines.size - 1
  @words_on(lines[..last]) + words_in(body(lines[last], @margin(last)))
}

// The number of spaces in a line's body, beyond one for each gap.
pub spec fn padding_of(codes: [Int]) -> Int {
  codes.count(code => code == ' ') - (words_in(codes).size - 1)
}

// Whether a line's body is just its words with spaces between them, and none at either end.
pub spec fn is_evenly_spaced(codes: [Int]) -> Bool {
  opaque

  padding_of(codes) >= 0
    and codes == spread(words_in(codes), codes.count(code => code == ' '))
    and every code in codes { code == ' ' or not is_gap_code(code) }
}

// `next_word` is the first on the following line, or none at the end of the paragraph.
pub spec fn Frame.is_good_line(
  self,
  line: [u8],
  margin: [u8],
  next_word: List<Int>?,
  char_width: fn(Char) -> Width,
) -> Bool {
  opaque

  words = words_in(body(line, margin))
  width = width_of(utf8_chars(line), char_width)
  unpadded = width_of(utf8_chars(margin), char_width) + unpadded_width(words, char_width)
  space = char_width(' ')
  is_justified = @justify and next_word is not none and words.size > 1 and space > 0

  has_words = margin.is_prefix_of(line) and is_utf8(line[margin.size..]) and words.size > 0
  fits = width <= @width or is_word(body(line, margin))
  is_full = if next_word is some(word) {
    unpadded + space + width_of(word, char_width) > @width
  } else {
    true
  }

  padding = padding_of(body(line, margin))
  is_padded_right = width == unpadded + padding * space
    and if is_justified { width + space > @width } else { padding == 0 }
  has_words and fits and is_full and is_padded_right and is_evenly_spaced(body(line, margin))
}

pub spec fn Frame.is_wrapped(self, lines: [List<u8>], char_width: fn(Char) -> Width) -> Bool {
  @is_wrapped_before(lines, none, char_width)
}

// Whether these are good lines for a paragraph to start with, if `next_word` comes after them.
pub spec fn Frame.is_wrapped_before(
  self,
  lines: [List<u8>],
  next_word: List<Int>?,
  char_width: fn(Char) -> Width,
) -> Bool {
  if lines.size == 0 { return true }
  last = lines.size - 1
  first_word = words_in(body(lines[last], @margin(last))).first()
  @is_wrapped_before(lines[..last], first_word, char_width)
    and @is_good_line(lines[last], @margin(last), next_word, char_width)
}

// What goes between two paragraphs.
pub spec fn separator_of(layout: Layout, char_width: fn(Char) -> Width) -> [u8] {
  trimmed = layout.prefix.bytes.trim_end()
  if width_of(utf8_chars(trimmed), char_width) <= layout.width { trimmed } else { [] }
}

// Splits wrapped text at the lines that have no room for a word after the prefix.
pub spec fn paragraphs_of(lines: [List<u8>], layout: Layout) -> List<List<List<u8>>> {
  lines.split_where(line => line.size <= layout.prefix.size)
}

// The words that follow the margins, from the first line to the last.
pub spec fn words_of(lines: [List<u8>], layout: Layout) -> List<List<Int>> {
  paragraphs_of(lines, layout).flat_map(paragraph => frame_of(layout).words_on(paragraph))
}

// The same words, with a list for each paragraph. A spare blank line would make an empty one.
pub spec fn words_by_paragraph(lines: [List<u8>], layout: Layout) -> List<List<List<Int>>> {
  if lines.size == 0 { return [] }
  paragraphs_of(lines, layout).map(paragraph => frame_of(layout).words_on(paragraph))
}

pub spec fn are_wrapped(lines: [List<u8>], layout: Layout, char_width: fn(Char) -> Width) -> Bool {
  every paragraph in paragraphs_of(lines, layout) {
    frame_of(layout).is_wrapped(paragraph, char_width)
  }
}

// Whether each line that `paragraphs_of` splits at really is a blank one.
pub spec fn are_separated(
  lines: [List<u8>],
  layout: Layout,
  char_width: fn(Char) -> Width,
) -> Bool {
  every line in lines {
    line.size > layout.prefix.size or line == separator_of(layout, char_width)
  }
}

pub spec fn is_one_line(line: [u8]) -> Bool { not line.has('\n') and not line.has('\r') }

// Whether the line is within the width, or is just a margin and one word.
pub spec fn fits(line: [u8], layout: Layout, char_width: fn(Char) -> Width) -> Bool {
  frame = frame_of(layout)
  width_of(utf8_chars(line), char_width) <= layout.width
    or (frame.first.is_prefix_of(line) and is_word(body(line, frame.first)))
    or (frame.hanging.is_prefix_of(line) and is_word(body(line, frame.hanging)))
}

// All that `wrap` claims of its lines.
pub spec fn is_wrapping_of(
  lines: [List<u8>],
  text: [u8],
  layout: Layout,
  char_width: fn(Char) -> Width,
) -> Bool {
  words_of(lines, layout) == words_in(utf8_chars(text))
    and words_by_paragraph(lines, layout) == paragraphs_in(text)
    and are_separated(lines, layout, char_width)
    and are_wrapped(lines, layout, char_width)
    and every line in lines { is_one_line(line) and fits(line, layout, char_width) }
}
