// Shows how to find a text's trailing whitespace one character at a time.

part of terms

// Trimming leaves the shortest start of a text that only has whitespace after it.
pub proof fn trimmed_is_shortest(text: [u8], at: Int) {
  require 0 <= at <= text.size
  decreases at
  claim if is_blank_text(text[at..]) { trimmed_bytes(text).size <= at }

  if at > 0 { trimmed_is_shortest(text[1..], at - 1) }
}

pub proof fn trimmed_after_character(text: [u8], character: [u8], code: Int) {
  require is_utf8(text), is_utf8(character), utf8_chars(character) == [code]
  claim trimmed_bytes(text + character).size
    == if is_gap_code(code) { trimmed_bytes(text).size } else { text.size + character.size }

  longer = text + character
  old_size = trimmed_bytes(text).size
  size = trimmed_bytes(longer).size
  if size <= text.size {
    prove longer[size..] == text[size..] + character
    prove is_gap_code(code) and is_blank_text(text[size..])
    trimmed_is_shortest(text, size)
  } else if size < longer.size {
    // What's left can't end inside the character.
    at = size - text.size
    utf8_chars_cut(character, at)
  }

  if is_gap_code(code) {
    prove longer[old_size..] == text[old_size..] + character
    trimmed_is_shortest(longer, old_size)
  }
}
