// Shows how to find a margin's mark one character at a time.

part of margin_rules

// The mark is the shortest start of a margin that only has whitespace after it.
pub proof fn mark_is_shortest(margin: [u8], at: Int) {
  require 0 <= at <= margin.size
  decreases at
  claim if is_blank_text(margin[at..]) { mark_of(margin).size <= at }

  if at > 0 { mark_is_shortest(margin[1..], at - 1) }
}

pub proof fn mark_is_whole(margin: [u8]) {
  require is_utf8(margin)
  claim margin.is_boundary(mark_of(margin).size) and is_utf8(mark_of(margin))

  size = mark_of(margin).size
  if size < margin.size { utf8_rest(margin[size..]) }
  utf8_chars_cut(margin, size)
}

pub proof fn mark_after_character(margin: [u8], character: [u8], code: Int) {
  require is_utf8(margin), is_utf8(character), utf8_chars(character) == [code]
  claim mark_of(margin + character).size
    == if is_gap_code(code) { mark_of(margin).size } else { margin.size + character.size }

  longer = margin + character
  old_size = mark_of(margin).size
  size = mark_of(longer).size
  utf8_join(margin, character)
  mark_is_whole(longer)
  if size <= margin.size {
    prove longer[size..] == margin[size..] + character
    utf8_chars_cut(margin, size)
    utf8_chars_join(margin[size..], character)
    prove is_gap_code(code) and is_blank_text(margin[size..])
    mark_is_shortest(margin, size)
  } else if size < longer.size {
    at = size - margin.size
    utf8_chars_cut(character, at)
    utf8_rest(character[..at])
    utf8_rest(character[at..])
    prove false
  }

  if is_gap_code(code) {
    prove longer[old_size..] == margin[old_size..] + character
    utf8_join(margin[old_size..], character)
    utf8_chars_join(margin[old_size..], character)
    mark_is_shortest(longer, old_size)
  }
}
