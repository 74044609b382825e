// Says how a mail's words fill its lines. It's only for the claims.

part proofs/fill_rules

import ./terms {
  is_gap_code, is_tied_word, is_word, spaces, spread, unpadded_width, width_of, words_in,
}
import ./words { Width }

pub spec data Style { width: Int, justify: Bool, short_limit: Int }

// Whether a line may end after `count` of these words.
pub spec fn can_break(words: [List<Int>], count: Int) -> Bool {
  count == words.size or (0 < count < words.size and not is_tied_word(words[count]))
}

pub spec fn is_one_piece(words: [List<Int>]) -> Bool {
  every at in 1..words.size { is_tied_word(words[at]) }
}

// How many words the first unbreakable piece has.
pub spec fn piece_size(words: [List<Int>]) -> Int {
  claim if words.size > 0 { 1 <= result <= words.size and can_break(words, result) }
  claim every count in 1..result { not can_break(words, count) }

  if words.size == 0 { return 0 }
  1 + (words[1..].find_where(word => not is_tied_word(word)) else words.size - 1)
}

// The most words, up to `limit`, that fit in the room and can end a line. If there are none, it's
// the first piece.
pub spec fn line_size(
  words: [List<Int>],
  limit: Int,
  room: Int,
  char_width: fn(Char) -> Width,
) -> Int {
  decreases limit
  claim if words.size > 0 { 1 <= result <= words.size and can_break(words, result) }

  if not (0 < limit <= words.size) { return piece_size(words) }
  if can_break(words, limit) and unpadded_width(words[..limit], char_width) <= room { return limit }

  line_size(words, limit - 1, room, char_width)
}

// How many spaces justifying adds to a line of `count` words, if it has `spare` room left.
pub spec fn padding_for(count: Int, is_justified: Bool, spare: Int, space_width: Int) -> Int {
  claim result >= 0

  if is_justified and count > 1 and spare >= 0 and space_width > 0 {
    spare / space_width
  } else {
    0
  }
}

// The first line of these words, and how many of them it has.
pub spec fn Style.first_line(
  self,
  words: [List<Int>],
  margin: [Int],
  char_width: fn(Char) -> Width,
) -> (List<Int>, Int) {
  opaque

  claim if words.size > 0 { 1 <= result.1 <= words.size and can_break(words, result.1) }

  if words.size == 0 { return ([], 0) }
  room = @width - width_of(margin, char_width)
  count = line_size(words, words.size, room, char_width)
  spare = room - unpadded_width(words[..count], char_width)
  padding = padding_for(count, @justify and count < words.size, spare, char_width(' '))
  (margin + spread(words[..count], count - 1 + padding), count)
}

// The lines of these words when no line is short.
pub spec fn Style.filled(
  self,
  words: [List<Int>],
  first: [Int],
  hanging: [Int],
  char_width: fn(Char) -> Width,
) -> List<List<Int>> {
  decreases words.size

  if words.size == 0 { return [] }
  (line, count) = @first_line(words, first, char_width)
  [line] + @filled(words[count..], hanging, hanging, char_width)
}
