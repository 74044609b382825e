// Shows that a mail's line ends where the rules say, and is written as they say.

part of mail_lines

proof fn span_is_width(passage: Passage, start: Int, count: Int) {
  require 0 <= start, 0 <= count, start + count <= passage.words.size
  claim span(passage.words[start..][..count], passage.space_width)
    == passage.flow().width(start, start + count)
}

proof fn longest_line_is_chosen(passage: Passage, start: Int, count: Int, limit: Int, room: Int) {
  require 0 <= start <= limit <= passage.words.size

  spec rest = passage.words[start..]

  require is_longest_line(rest, count, room, passage.space_width)
  require start + count <= limit or count == piece_size(codes_of(rest))
  decreases limit

  claim passage.flow().last_end(start, limit, room) == start + count

  prove codes_of(rest) == passage.flow().words[start..]
  span_is_width(passage, start, limit - start)
  if limit > start + count or (limit > start and count == piece_size(codes_of(rest))) {
    longest_line_is_chosen(passage, start, count, limit - 1, room)
  }
}

proof fn is_filled_line(
  line: [u8],
  margin: [u8],
  words: [Word],
  start: Int,
  end: Int,
  filling: Filling,
) {
  spec padding = filling.padding(start, end)

  require is_utf8(margin), utf8_chars(margin) == filling.margin(start).text
  require codes_of(words) == filling.flow.words, 0 <= start < end <= words.size
  require line == margin + lines.spaced(words[start..end], end - start - 1, padding)

  claim utf8_chars(line) == filling.line(start, end)

  // These say nothing of widths that's needed here, so any width function will do.
  lines.spaced_reads_back(words[start..end], end - start - 1, padding, _ => 0)
  lines.spaced_is_spread(words[start..end], end - start - 1, padding, _ => 0)
  prove codes_of(words)[start..end] == codes_of(words[start..end])
}
