// Shows that a line that has been written reads back with its words, its gaps and its width.

part of lines

proof fn spaces_read_back(count: Int, char_width: fn(Char) -> Width) {
  require count >= 0
  decreases count

  spec codes = utf8_chars(repeated_byte(' ', count))
  claim is_utf8(repeated_byte(' ', count))
  claim codes.size == count and every code in codes { code == ' ' }
  claim codes == spaces(count) and codes.count(code => code == ' ') == count
  claim width_of(codes, char_width) == count * char_width(' ')

  if count > 0 { spaces_read_back(count - 1, char_width) }
}

pub proof fn spaced_reads_back(
  words: [Word],
  gaps: Int,
  padding: Int,
  char_width: fn(Char) -> Width,
) {
  require words.size > 0
  decreases words.size

  spec written = spaced(words, gaps, padding)
  claim is_utf8(written)
  claim words_in(utf8_chars(written)) == codes_of(words)
  claim width_of(utf8_chars(written), char_width)
    == unpadded_width(codes_of(words), char_width)
      + shares(padding, gaps, words.size - 1) * char_width(' ')

  last = words.size - 1
  word = utf8_chars(words[last].text)
  terms.words_of_one(word)
  if last > 0 {
    front = spaced(words[..last], gaps, padding)
    count = 1 + share(padding, gaps, last - 1)
    gap = repeated_byte(' ', count)
    spaced_reads_back(words[..last], gaps, padding, char_width)
    spaces_read_back(count, char_width)
    utf8_join(front, gap)
    prove utf8_chars(written) == utf8_chars(front) + utf8_chars(gap) + word
    terms.words_around_gap(utf8_chars(front), utf8_chars(gap), word)
    prove unpadded_width(codes_of(words), char_width)
      == unpadded_width(codes_of(words[..last]), char_width)
        + char_width(' ')
        + width_of(word, char_width)
  }
}

// The last of `count` gaps has the smallest share, which is their average rounded down.
proof fn last_share(padding: Int, gaps: Int, count: Int) {
  require padding >= 0, 0 < count <= gaps
  claim shares(padding, gaps, count)
    == shares(padding, gaps, count - 1) + share(padding, gaps, count - 1)
  claim (count + shares(padding, gaps, count)) / count == 1 + share(padding, gaps, count - 1)
}

pub proof fn spaced_is_spread(
  words: [Word],
  gaps: Int,
  padding: Int,
  char_width: fn(Char) -> Width,
) {
  require 0 < words.size <= gaps + 1, padding >= 0
  decreases words.size

  spec codes = utf8_chars(spaced(words, gaps, padding))
  spec space_count = words.size - 1 + shares(padding, gaps, words.size - 1)
  claim codes.count(code => code == ' ') == space_count
  claim codes == spread(codes_of(words), space_count)
  claim every code in codes { code == ' ' or not is_gap_code(code) }

  last = words.size - 1
  word = utf8_chars(words[last].text)
  prove word.count(code => code == ' ') == 0
  if last > 0 {
    count = 1 + share(padding, gaps, last - 1)
    spaced_is_spread(words[..last], gaps, padding, char_width)
    spaced_reads_back(words[..last], gaps, padding, char_width)
    spaces_read_back(count, char_width)
    last_share(padding, gaps, last)
  }
}

pub proof fn line_reads_back(
  line: [u8],
  margin: [u8],
  words: [Word],
  padding: Int,
  char_width: fn(Char) -> Width,
) {
  require is_utf8(margin), words.size > 0, are_measured(words, char_width)
  require padding >= 0, words.size > 1 or padding == 0
  require line == margin + spaced(words, words.size - 1, padding)
  claim margin.is_prefix_of(line) and is_utf8(line[margin.size..])
  claim padding_of(body(line, margin)) == padding and is_evenly_spaced(body(line, margin))
  claim words_in(body(line, margin)) == codes_of(words)
  claim if words.size == 1 { is_word(body(line, margin)) }
  claim span(words, char_width(' ')) == unpadded_width(codes_of(words), char_width)
  claim width_of(utf8_chars(line), char_width)
    == width_of(utf8_chars(margin), char_width)
      + span(words, char_width(' '))
      + padding * char_width(' ')

  spaced_reads_back(words, words.size - 1, padding, char_width)
  spaced_is_spread(words, words.size - 1, padding, char_width)
}
