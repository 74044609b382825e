// Shows that a filled line reads back with its words, and how wide it is.

part of fill_rules

pub spec fn are_words(words: [List<Int>]) -> Bool {
  every word in words { is_word(word) }
}

// Whether this text has these words, and begins and ends with them.
pub spec fn is_text_of(text: [Int], words: [List<Int>]) -> Bool {
  words.size > 0
    and words_in(text) == words
    and text.size > 0
    and not is_gap_code(text[0])
    and not is_gap_code(text[text.size - 1])
}

pub proof fn spaces_are_gaps(count: Int, char_width: fn(Char) -> Width) {
  require count >= 0
  decreases count
  claim spaces(count).size == count and every code in spaces(count) { code == ' ' }
  claim width_of(spaces(count), char_width) == count * char_width(' ')

  if count > 0 { spaces_are_gaps(count - 1, char_width) }
}

pub proof fn spread_reads_back(
  words: [List<Int>],
  space_count: Int,
  char_width: fn(Char) -> Width,
) {
  require words.size > 0, are_words(words)
  require space_count >= words.size - 1, words.size > 1 or space_count == 0
  decreases words.size

  spec text = spread(words, space_count)
  claim is_text_of(text, words)
  claim width_of(text, char_width)
    == words.sum(word => width_of(word, char_width)) + space_count * char_width(' ')

  gaps = words.size - 1
  terms.words_of_one(words[gaps])
  if gaps > 0 {
    last_gap = space_count / gaps
    front = spread(words[..gaps], space_count - last_gap)
    spread_reads_back(words[..gaps], space_count - last_gap, char_width)
    spaces_are_gaps(last_gap, char_width)
    terms.words_around_gap(front, spaces(last_gap), words[gaps])
  }
}
