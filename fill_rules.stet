// Says how a mail's words fill its lines, at any limit for short lines. It's only for the claims.
// A position counts the words before it, and `breaks` has the position of each of the sender's
// lines but the first.

part proofs/fill_rules, proofs/line_ends, proofs/short_again, proofs/short_breaks

import ./terms {
  is_gap_code, is_tied_word, is_word, spaces, spread, unpadded_width, width_of, words_in,
}
import ./words { Width }

pub spec data Style { width: Int, justify: Bool, short_limit: Int }

// Whether a line may end after `count` of these words.
pub spec fn can_break(words: [List<Int>], count: Int) -> Bool {
  count == words.size or (0 < count < words.size and not is_tied_word(words[count]))
}

pub spec fn is_one_piece(words: [List<Int>]) -> Bool {
  every at in 1..words.size { is_tied_word(words[at]) }
}

// How many words the first unbreakable piece has.
pub spec fn piece_size(words: [List<Int>]) -> Int {
  claim if words.size > 0 { 1 <= result <= words.size and can_break(words, result) }
  claim every count in 1..result { not can_break(words, count) }

  if words.size == 0 { return 0 }
  1 + (words[1..].find_where(word => not is_tied_word(word)) else words.size - 1)
}

// How many spaces justifying adds to a line of `count` words, if it has `spare` room left.
pub spec fn padding_for(count: Int, is_justified: Bool, spare: Int, space_width: Int) -> Int {
  claim result >= 0

  if is_justified and count > 1 and spare >= 0 and space_width > 0 {
    spare / space_width
  } else {
    0
  }
}

pub spec fn are_breaks(breaks: [Int], word_count: Int) -> Bool {
  (every at in breaks { 0 <= at < word_count }) and every i in 0..breaks.size {
    every j in i + 1..breaks.size { breaks[i] < breaks[j] }
  }
}

// Where the sender's line with this index began.
pub spec fn start_of(breaks: [Int], line: Int) -> Int {
  if 0 < line <= breaks.size { breaks[line - 1] } else { 0 }
}

pub spec fn end_of(breaks: [Int], line: Int, word_count: Int) -> Int {
  if 0 <= line < breaks.size { breaks[line] } else { word_count }
}

// The words of each of the sender's lines, from the one with this index.
pub spec fn sent_lines(words: [List<Int>], breaks: [Int], from: Int) -> List<List<List<Int>>> {
  decreases breaks.size + 1 - from

  start = start_of(breaks, from)
  end = end_of(breaks, from, words.size)
  if from > breaks.size or not (0 <= start <= end <= words.size) { return [] }
  [words[start..end]] + sent_lines(words, breaks, from + 1)
}

// The words of a paragraph, or those that follow an item's marker, and how wide they are.
pub spec data Flow {
  words: List<List<Int>>,
  widths: List<Int>,
  marker_width: Int?,
  space_width: Int,
  short_limit: Int,
}

pub spec fn Flow.has_widths(self) -> Bool {
  @widths.size == @words.size
    and @space_width >= 0
    and (@marker_width else 0) >= 0
    and every width in @widths { width >= 0 }
}

// The width of some of the words, with one space between each two.
pub spec fn Flow.width(self, start: Int, end: Int) -> Int {
  if not (0 <= start <= end <= @widths.size) { return 0 }
  @widths[start..end].sum() + (end - start - 1) * @space_width
}

pub spec fn Flow.is_short(self, start: Int, end: Int, is_first: Bool) -> Bool {
  marker = if is_first and @marker_width is some(width) { width + @space_width } else { 0 }
  marker + @width(start, end) < @short_limit
}

// Whether the sender's line with this index was short, and had another after it.
pub spec fn Flow.was_short(self, breaks: [Int], line: Int) -> Bool {
  0 <= line < breaks.size and @is_short(start_of(breaks, line), breaks[line], line == 0)
}

// Whether neither that line nor the next has to share a line with the word before it, as a tied
// word does, and so does the first after a marker.
pub spec fn Flow.stands_alone(self, breaks: [Int], line: Int) -> Bool {
  0 <= line < breaks.size
    and can_break(@words, breaks[line])
    and (line == 0 or can_break(@words, breaks[line - 1]))
}

// The last place, up to `limit`, where the line from `start` can end and still fit in the room. If
// there's none, it's the end of the first piece.
pub spec fn Flow.last_end(self, start: Int, limit: Int, room: Int) -> Int {
  decreases limit - start
  claim if 0 <= start < @words.size { start < result <= @words.size and can_break(@words, result) }

  if not (0 <= start < @words.size) { return @words.size }
  if limit <= start { return start + piece_size(@words[start..]) }
  if can_break(@words, limit) and @width(start, limit) <= room { return limit }
  @last_end(start, limit - 1, room)
}

// Where the line from `start` ends, if it takes as many pieces as will fit.
pub spec fn Flow.full_end(self, start: Int, room: Int) -> Int {
  @last_end(start, @words.size, room)
}

// Where one of the sender's lines ends the line from `start`, if there's room for more after it.
// That's after it if the result is short too, or else before it.
pub spec fn Flow.end_for(self, breaks: [Int], line: Int, start: Int) -> Int? {
  if not @was_short(breaks, line) { return none }
  joint = start_of(breaks, line)
  end = breaks[line]
  if end <= start or not can_break(@words, end) { return none }
  if @is_short(start, end, start == 0) { return end }
  if start < joint < end and can_break(@words, joint) { joint } else { none }
}

// The first such end that the sender's lines give, from this one on, or else `full`.
pub spec fn Flow.first_end(self, breaks: [Int], line: Int, start: Int, full: Int) -> Int {
  decreases breaks.size - line
  claim result == full or (start < result < full and can_break(@words, result))

  if not (0 <= line < breaks.size) or breaks[line] >= full { return full }
  @end_for(breaks, line, start) else @first_end(breaks, line + 1, start, full)
}

// What goes before a line's words, and the width that it leaves for them.
pub spec data MarginAndRoom { text: List<Int>, room: Int }

pub spec data Filling { flow: Flow, first: MarginAndRoom, hanging: MarginAndRoom, justify: Bool }

pub spec fn Filling.margin(self, start: Int) -> MarginAndRoom {
  if start == 0 { @first } else { @hanging }
}

pub spec fn Filling.full_end(self, start: Int) -> Int { @flow.full_end(start, @margin(start).room) }

// Where the line from `start` ends.
pub spec fn Filling.end(self, breaks: [Int], start: Int) -> Int {
  claim if 0 <= start < @flow.words.size {
    start < result <= @flow.words.size and can_break(@flow.words, result)
  }

  @flow.first_end(breaks, 0, start, @full_end(start))
}

// A line is only justified if it's full, and is neither short nor the last.
pub spec fn Filling.padding(self, start: Int, end: Int) -> Int {
  is_justified = @justify
    and end == @full_end(start)
    and end < @flow.words.size
    and not @flow.is_short(start, end, start == 0)
  spare = @margin(start).room - @flow.width(start, end)
  padding_for(end - start, is_justified, spare, @flow.space_width)
}

pub spec fn Filling.line(self, start: Int, end: Int) -> List<Int> {
  opaque

  if not (0 <= start < end <= @flow.words.size) { return [] }
  @margin(start).text + spread(@flow.words[start..end], end - start - 1 + @padding(start, end))
}

// The lines from the one that begins at `start`.
pub spec fn Filling.lines(self, breaks: [Int], start: Int) -> List<List<Int>> {
  decreases @flow.words.size - start

  if not (0 <= start < @flow.words.size) { return [] }
  end = @end(breaks, start)
  [@line(start, end)] + @lines(breaks, end)
}

// Where those lines begin.
pub spec fn Filling.starts(self, breaks: [Int], start: Int) -> List<Int> {
  decreases @flow.words.size - start

  if not (0 <= start < @flow.words.size) { return [] }
  [start] + @starts(breaks, @end(breaks, start))
}

// The breaks between the lines that are written.
pub spec fn Filling.new_breaks(self, breaks: [Int]) -> List<Int> {
  @starts(breaks, @end(breaks, 0))
}
