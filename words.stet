// Finds the words and paragraphs of a text, and measures them.

import ./terms {
  is_gap_code, is_marker_word, is_tied_word, is_word, paragraphs_after, paragraphs_in, trimmed,
  trimmed_bytes, width_of, words_in,
}

// A width in the caller's unit, such as columns or printer dots.
pub type Width = Int where 0 <= it

// A sum of Widths may not fit in an Int. This has room for the widest characters in the longest
// text.
pub type TextWidth = i128 where 0 <= it <= 1 << 120

// A run of characters that a line can't break in.
pub type Word { pub readonly text: Str, pub readonly width: TextWidth }
  claim is_word(utf8_chars(@text))

pub spec fn codes_of(words: [Word]) -> List<List<Int>> { words.map(word => utf8_chars(word.text)) }

pub spec fn are_measured(words: [Word], char_width: fn(Char) -> Width) -> Bool {
  every word in words { word.width == width_of(utf8_chars(word.text), char_width) }
}

// Whether a line may break at this character. That's any whitespace but the three no-break spaces.
pub fn is_gap(c: Char) -> Bool {
  claim result == is_gap_code(Int(c))

  c.is_space() and c is not '\u{a0}' | '\u{2007}' | '\u{202f}'
}

// Whether this word begins a list item, if it comes first on a mail's line.
pub fn is_marker(word: Str) -> Bool {
  claim result == is_marker_word(utf8_chars(word))

  if word is "-" | "*" | "+" { return true }
  2 <= word.size <= 4
    and word.bytes[word.size - 1] is '.' | ')'
    and word.bytes[..word.size - 1].all(byte => byte.is_digit())
}

// Whether this word would invent a quote or an item, if wrapping put it first on a mail's line.
pub fn is_tied(word: Str) -> Bool {
  claim result == is_tied_word(utf8_chars(word))

  word.starts_with(">") or is_marker(word)
}

pub fn measure(text: Str, char_width: pure fn(Char) -> Width) -> TextWidth {
  claim result == width_of(utf8_chars(text), char_width)

  var total: i128 = 0
  for c in text.chars {
    invariant total + width_of(utf8_chars(_rest), char_width)
      == width_of(utf8_chars(text), char_width)
    invariant _rest.size <= text.size
      and 0 <= total <= i128(text.size - _rest.size) * Int.max_value()

    total += char_width(c)
  }

  total
}

// Returns the words of the first paragraph, and the text that follows it. A paragraph ends at a
// blank line. There are no words only if the whole text is blank.
pub fn first_paragraph(text: Str, char_width: pure fn(Char) -> Width) -> (List<Word>, Str) {
  from text
  claim codes_of(result.0) + words_in(utf8_chars(result.1)) == words_in(utf8_chars(text))
  claim paragraphs_in(text)
    == if result.0.is_empty() { [] } else { [codes_of(result.0)] + paragraphs_in(result.1) }
  claim are_measured(result.0, char_width)
  claim text.has('\n') or result.1.is_empty()
  claim if result.0.is_empty() { result.1.is_empty() } else { result.1.size < text.size }

  (indent, unindented) = cut_run(text, of_gaps: true)
  proof terms.words_after_gap(utf8_chars(indent), utf8_chars(unindented))
  proof terms.paragraphs_after_gap(indent, unindented)

  var words = List<Word>(), rest = unindented
  while not rest.is_empty() {
    // Each word has either been taken or is still to come.
    invariant codes_of(words) + words_in(utf8_chars(rest)) == words_in(utf8_chars(text))
    invariant paragraphs_after(codes_of(words), rest) == paragraphs_in(text)
    invariant rest.is_empty() or starts_run(rest, of_gaps: false)
    invariant text.has('\n') or not rest.has('\n')
    decreases rest.size

    (word, after_word) = cut_run(rest, of_gaps: false)
    (gap, after_gap) = cut_run(after_word, of_gaps: true)
    proof terms.words_of_one(utf8_chars(word))
    proof terms.words_around_gap(utf8_chars(word), utf8_chars(gap), utf8_chars(after_gap))
    prove utf8_chars(rest) == utf8_chars(word) + utf8_chars(gap) + utf8_chars(after_gap)
    spec before = codes_of(words)
    proof terms.paragraphs_after_word(before, word, gap, after_gap)
    words.push(Word { text: word, width: measure(word, char_width) })
    prove codes_of(words) == before + [utf8_chars(word)]
    rest = after_gap
    if gap.bytes.count(byte => byte == '\n') > 1 { return (words, rest) }
  }

  proof terms.paragraphs_at_end(codes_of(words))
  (words, rest)
}

// Cuts a text after the gap characters that it starts with, or after the other characters.
pub fn cut_run(text: Str, of_gaps: Bool) -> (Str, Str) {
  claim result.0 + result.1 == text
  claim utf8_chars(result.0) + utf8_chars(result.1) == utf8_chars(text)
  claim every code in utf8_chars(result.0) { is_gap_code(code) == of_gaps }
  claim result.1.is_empty() or starts_run(result.1, not of_gaps)
  claim if starts_run(text, of_gaps) { result.0.size > 0 and utf8_chars(result.0).size > 0 }

  var size = 0
  for c in text.chars {
    invariant 0 <= size <= text.size and text.is_boundary(size) and _rest == text.bytes[size..]

    if is_gap(c) != of_gaps { break }
    proof utf8_chars_cut(text, size)
    proof utf8_chars_cut(text, size + c.utf8_size())
    size += c.utf8_size()
  }

  (text[..size], text[size..])
}

pub spec fn starts_run(text: [u8], of_gaps: Bool) -> Bool {
  utf8_chars(text).size > 0 and is_gap_code(utf8_chars(text)[0]) == of_gaps
}

// `trim_end` only knows ASCII's whitespace, and `unicode.trim` would take a no-break space.
pub fn without_trailing_gap(text: Str) -> Str {
  claim result == trimmed_bytes(text)
  claim utf8_chars(result) == trimmed(utf8_chars(text))

  var size = 0, kept = 0
  for c in text.chars {
    invariant 0 <= kept <= size <= text.size and text.is_boundary(kept)
    invariant text.is_boundary(size) and _rest == text.bytes[size..]
    invariant kept == trimmed_bytes(text.bytes[..size]).size
    invariant utf8_chars(text.bytes[..kept]) == trimmed(utf8_chars(text.bytes[..size]))

    spec character = text.bytes[size..size + c.utf8_size()]
    proof utf8_chars_cut(text, size)
    prove text.bytes[..size + c.utf8_size()] == text.bytes[..size] + character
    proof terms.trimmed_after_character(text.bytes[..size], character, Int(c))
    prove utf8_chars(text.bytes[..size + c.utf8_size()])
      == utf8_chars(text.bytes[..size]) + [Int(c)]
    size += c.utf8_size()
    if not is_gap(c) { kept = size }
  }

  text[..kept]
}
