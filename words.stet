// Finds the words and paragraphs of a text, and measures them.

// A width in the caller's unit, such as columns or printer dots.
pub type Width = Int where 0 <= it

// A run of characters that a line can't break in. Its width is an i128, since a sum of Widths may
// not fit in an Int.
pub type Word { pub readonly text: Str, pub readonly width: i128 }

// Whether a line may break at this character. That's any whitespace but the three no-break spaces.
pub fn is_gap(c: Char) -> Bool { c.is_space() and c is not '\u{a0}' | '\u{2007}' | '\u{202f}' }

pub fn measure(text: Str, char_width: pure fn(Char) -> Width) -> i128 {
  var total: i128 = 0
  for c in text.chars { total += char_width(c) }
  total
}

// Returns the words of the first paragraph, and the text that follows it. A paragraph ends at a
// blank line. There are no words only if the whole text is blank.
pub fn first_paragraph(text: Str, char_width: pure fn(Char) -> Width) -> (List<Word>, Str) {
  from text

  var words = List<Word>(), rest = cut_run(text, of_gaps: true).1
  while not rest.is_empty() {
    (word, after_word) = cut_run(rest, of_gaps: false)
    (gap, after_gap) = cut_run(after_word, of_gaps: true)
    words.push(Word { text: word, width: measure(word, char_width) })
    rest = after_gap
    if gap.bytes.count(byte => byte == '\n') > 1 { break }
  }

  (words, rest)
}

// Cuts a text after the gap characters that it starts with, or after the other characters.
inline fn cut_run(text: Str, of_gaps: Bool) -> (Str, Str) {
  var size = 0
  for c in text.chars {
    if is_gap(c) != of_gaps { break }
    size += c.utf8_size()
  }

  (text[..size], text[size..])
}
