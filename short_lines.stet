// Decides where a mail's line ends early, to keep the break after a short line. A second refill
// only sees which lines came out short, and has to make the same choices from that.

import ./lines { first_piece_size }
import ./words { TextWidth, Width, Word, is_tied }

// The words of a paragraph or an item, and the lines that they were sent on.
pub data Passage {
  words: [Word],   // Not an item's marker.
  breaks: [Size],  // How many of the words come before each line but the first.
  marker_width: TextWidth?,
  space_width: Width,
  short_limit: Width,
}

// Returns where the line that begins at the word `start` ends, if it may not be filled. `passed`
// counts the breaks that are no later than `start`, and `room` is the width after the margin.
pub fn Passage.early_end(self, start: Size, passed: Size, room: i128) -> Size? {
  var spare = room + @space_width, end = start
  for line in passed..@breaks.size {
    joint = end
    end = @breaks[line]
    spare = try @room_after(@words[joint..end], spare)

    // A tied word can't begin a line, even after a short one, or it might invent a quote.
    if is_tied(@words[end].text) or not @was_short(line) { continue }
    if room + @space_width - spare <= @short_room(is_first: start == 0) { return end }

    // A second refill would only break here if the line is full. If it isn't, the short line has to
    // begin a new one.
    if joint > start and not is_tied(@words[joint].text) {
      next_piece = @words[end..end + first_piece_size(@words[end..])]
      return if @room_after(next_piece, spare) is none { none } else { joint }
    }
  }

  none
}

// Whether a line of the words from `start` to `end` comes out short.
pub fn Passage.is_short(self, start: Size, end: Size) -> Bool {
  @room_after(@words[start..end], @short_room(is_first: start == 0)) is not none
}

// Whether the sender's line with this index was short.
fn Passage.was_short(self, line: Size) -> Bool {
  start = if line == 0 { 0 } else { @breaks[line - 1] }
  @room_after(@words[start..@breaks[line]], @short_room(is_first: line == 0)) is not none
}

// The most that a short line's words can take, with a space before each.
fn Passage.short_room(self, is_first: Bool) -> i128 {
  most = i128(@short_limit) - 1
  if is_first and @marker_width is some(width) { most - width } else { most + @space_width }
}

// Returns what's left of the room after these words, with a space before each, or none if they
// don't fit. It stops at the first that doesn't, which keeps the work linear.
fn Passage.room_after(self, words: [Word], room: i128) -> i128? {
  var spare = room
  for word in words {
    spare -= @space_width + word.width
    if spare < 0 { return none }
  }

  spare
}
