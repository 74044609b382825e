// Shows that a line that has been written reads back with its words and its width.

part of lines

proof fn spaces_read_back(count: Int, char_width: fn(Char) -> Width) {
  require count >= 0
  decreases count

  spec codes = utf8_chars(repeated_byte(' ', count))
  claim is_utf8(repeated_byte(' ', count))
  claim codes.size == count and every code in codes { code == ' ' }
  claim width_of(codes, char_width) == count * char_width(' ')

  if count > 0 { spaces_read_back(count - 1, char_width) }
}

proof fn spaced_reads_back(words: [Word], gaps: Int, padding: Int, char_width: fn(Char) -> Width) {
  require words.size > 0
  decreases words.size

  spec written = spaced(words, gaps, padding)
  claim is_utf8(written)
  claim words_in(utf8_chars(written)) == codes_of(words)
  claim width_of(utf8_chars(written), char_width)
    == unpadded_width(codes_of(words), char_width)
      + shares(padding, gaps, words.size - 1) * char_width(' ')

  last = words.size - 1
  word = utf8_chars(words[last].text)
  terms.words_of_one(word)
  if last > 0 {
    front = spaced(words[..last], gaps, padding)
    count = 1 + share(padding, gaps, last - 1)
    gap = repeated_byte(' ', count)
    spaced_reads_back(words[..last], gaps, padding, char_width)
    spaces_read_back(count, char_width)
    utf8_join(front, gap)
    utf8_chars_join(front, gap)
    prove utf8_chars(written) == utf8_chars(front) + utf8_chars(gap) + word
    terms.words_around_gap(utf8_chars(front), utf8_chars(gap), word)
    prove unpadded_width(codes_of(words), char_width)
      == unpadded_width(codes_of(words[..last]), char_width)
        + char_width(' ')
        + width_of(word, char_width)
  }
}

proof fn line_reads_back(
  line: [u8],
  margin: [u8],
  words: [Word],
  padding: Int,
  char_width: fn(Char) -> Width,
) {
  require is_utf8(margin), words.size > 0, are_measured(words, char_width)
  require padding >= 0, words.size > 1 or padding == 0
  require line == margin + spaced(words, words.size - 1, padding)
  claim margin.is_prefix_of(line)
  claim words_in(body(line, margin)) == codes_of(words)
  claim if words.size == 1 { is_word(body(line, margin)) }
  claim span(words, char_width(' ')) == unpadded_width(codes_of(words), char_width)
  claim width_of(utf8_chars(line), char_width)
    == width_of(utf8_chars(margin), char_width)
      + span(words, char_width(' '))
      + padding * char_width(' ')

  spaced_reads_back(words, words.size - 1, padding, char_width)
}
