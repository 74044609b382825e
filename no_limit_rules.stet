// Says in a simpler way how a mail's words fill its lines when the limit is 0, so that no line is
// short. It's only for the claims.

part proofs/no_limit_rules

import ./fill_rules { Filling, Flow, Style, can_break, padding_for, piece_size }
import ./terms { spread, unpadded_width, width_of }
import ./words { Width }

// The most words, up to `limit`, that fit in the room and can end a line. If there are none, it's
// the first piece.
pub spec fn line_size(
  words: [List<Int>],
  limit: Int,
  room: Int,
  char_width: fn(Char) -> Width,
) -> Int {
  decreases limit
  claim if words.size > 0 { 1 <= result <= words.size and can_break(words, result) }

  if not (0 < limit <= words.size) { return piece_size(words) }
  if can_break(words, limit) and unpadded_width(words[..limit], char_width) <= room { return limit }

  line_size(words, limit - 1, room, char_width)
}

// The first line of these words, and how many of them it has.
pub spec fn first_line(
  style: Style,
  words: [List<Int>],
  margin: [Int],
  char_width: fn(Char) -> Width,
) -> (List<Int>, Int) {
  opaque

  claim if words.size > 0 { 1 <= result.1 <= words.size and can_break(words, result.1) }

  if words.size == 0 { return ([], 0) }
  room = style.width - width_of(margin, char_width)
  count = line_size(words, words.size, room, char_width)
  spare = room - unpadded_width(words[..count], char_width)
  padding = padding_for(count, style.justify and count < words.size, spare, char_width(' '))
  (margin + spread(words[..count], count - 1 + padding), count)
}

// The lines of these words when no line is short.
pub spec fn filled(
  style: Style,
  words: [List<Int>],
  first: [Int],
  hanging: [Int],
  char_width: fn(Char) -> Width,
) -> List<List<Int>> {
  decreases words.size

  if words.size == 0 { return [] }
  (line, count) = first_line(style, words, first, char_width)
  [line] + filled(style, words[count..], hanging, hanging, char_width)
}
