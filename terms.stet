// Defines widths, words and paragraphs for the claims. None of this is compiled, and it calls none
// of the code that it judges. A text is its bytes here, and its characters are code points.

part proofs/terms, proofs/paragraphs, proofs/trimming

import ./words { Width }

// Unicode's whitespace, apart from the no-break spaces U+00A0, U+2007 and U+202F.
pub spec fn is_gap_code(code: Int) -> Bool {
  9 <= code <= 13
    or code == ' '
    or code == 0x85
    or code == 0x1680
    or (0x2000 <= code <= 0x200a and code != 0x2007)
    or code == 0x2028
    or code == 0x2029
    or code == 0x205f
    or code == 0x3000
}

pub spec fn is_word(codes: [Int]) -> Bool {
  codes.size > 0 and every code in codes { not is_gap_code(code) }
}

pub spec fn is_marker_word(word: [Int]) -> Bool {
  if word.size == 1 { return word[0] == '-' or word[0] == '*' or word[0] == '+' }
  2 <= word.size <= 4
    and (word[word.size - 1] == '.' or word[word.size - 1] == ')')
    and every i in 0..word.size - 1 { '0' <= word[i] <= '9' }
}

pub spec fn is_tied_word(word: [Int]) -> Bool {
  opaque

  (word.size > 0 and word[0] == '>') or is_marker_word(word)
}

pub spec fn codes_by_line(lines: [List<u8>]) -> List<List<Int>> {
  lines.map(line => utf8_chars(line))
}

// How many characters these lines have together.
pub spec fn size_of(lines: [List<Int>]) -> Int { lines.sum(line => line.size) }

pub spec fn words_in(codes: [Int]) -> List<List<Int>> {
  codes.split_where(is_gap_code).filter(part => part.size > 0)
}

pub spec fn is_blank_text(text: [u8]) -> Bool {
  is_utf8(text) and every code in utf8_chars(text) { is_gap_code(code) }
}

pub spec fn words_by_line(text: [u8]) -> List<List<List<Int>>> {
  text.parts('\n').map(line => words_in(utf8_chars(line)))
}

// Joins the words of each run of lines that have any.
pub spec fn paragraphs_from(lines: [List<List<Int>>]) -> List<List<List<Int>>> {
  opaque

  lines
    .split_where(line => line.size == 0)
    .map(run => run.flat_map(line => line))
    .filter(words => words.size > 0)
}

// The words of each paragraph. Lines end at a line feed, and paragraphs at a line with no words.
pub spec fn paragraphs_in(text: [u8]) -> List<List<List<Int>>> {
  paragraphs_from(words_by_line(text))
}

pub spec fn code_width(code: Int, char_width: fn(Char) -> Width) -> Int {
  claim result >= 0

  if 0 <= code <= 0x10_ffff and Char.of(u32(code)) is some(c) { char_width(c) } else { 0 }
}

pub spec fn width_of(codes: [Int], char_width: fn(Char) -> Width) -> Int {
  claim result >= 0

  codes.sum(code => code_width(code, char_width))
}

// A text without its trailing whitespace.
pub spec fn trimmed(text: [Int]) -> [Int] {
  claim result.size <= text.size and result == text[..result.size]
  claim result.size == 0 or not is_gap_code(text[result.size - 1])
  claim every at in result.size..text.size { is_gap_code(text[at]) }

  if text.size > 0 and is_gap_code(text[text.size - 1]) {
    trimmed(text[..text.size - 1])
  } else {
    text
  }
}

// The same in bytes, as the rules for margins need it.
pub spec fn trimmed_bytes(text: [u8]) -> List<u8> {
  claim result.is_prefix_of(text) and is_blank_text(text[result.size..])

  if text.size == 0 or is_blank_text(text) { [] } else { [text[0]] + trimmed_bytes(text[1..]) }
}

// The width of some words with one space between each and the next.
pub spec fn unpadded_width(words: [List<Int>], char_width: fn(Char) -> Width) -> Int {
  words.sum(word => width_of(word, char_width)) + (words.size - 1) * char_width(' ')
}

pub spec fn spaces(count: Int) -> List<Int> { repeated_byte(' ', count).map(_ => Int(' ')) }

// The words, with this many spaces shared evenly among their gaps. Each gap's share is rounded
// down, starting from the right, so the leftmost get what's left over.
pub spec fn spread(words: [List<Int>], space_count: Int) -> List<Int> {
  if words.size == 0 { return [] }
  gaps = words.size - 1
  if gaps == 0 { return words[0] }
  last_gap = space_count / gaps
  spread(words[..gaps], space_count - last_gap) + spaces(last_gap) + words[gaps]
}
