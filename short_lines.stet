// Decides where a mail's line ends early, to keep the break after a short line. A second refill
// only sees which lines came out short, and has to make the same choices from that.

import ./lines { first_piece_size }
import ./short_rules { Flow, are_breaks }
import ./words { TextWidth, Width, Word, codes_of, is_tied }

// What's left of a width, which is negative if it's been overrun.
type Room = i128 where -(1 << 121) <= it <= 1 << 121

// The words of a paragraph, or those that follow an item's marker, and the lines they were sent on.
pub type Body {
  pub readonly words: List<Word>,
  pub readonly breaks: List<Int>,  // How many of the words come before each line but the first.
}
  // As a `proved require`, this would make each importer prove that its function never panics.
  claim are_breaks(@breaks, @words.size)

pub fn Body.of_line(take words: List<Word>) -> Body { Body { words, breaks: [] } }

pub fn Body.add_line(edit self, take words: List<Word>) {
  claim @words == old @words + old words
  claim @breaks
    == if (old words).is_empty() { old @breaks } else { old @breaks + [(old @words).size] }

  if not words.is_empty() { @breaks.push(@words.size) }
  @words.append(words)
}

// A body, with what it takes to tell which of its lines are short.
pub type Passage {
  pub readonly words: [Word],
  pub readonly breaks: [Int],
  pub readonly space_width: Width,
  marker_width: TextWidth?,
  short_limit: Width,
}
  claim are_breaks(@breaks, @words.size)

pub fn Passage.new(
  body: Body,
  marker_width: TextWidth?,
  space_width: Width,
  short_limit: Width,
) -> Passage {
  Passage { words: body.words, breaks: body.breaks, space_width, marker_width, short_limit }
}

pub spec fn Passage.flow(self) -> Flow {
  claim result.has_widths()

  Flow {
    words: codes_of(@words),
    widths: @words.map(word => Int(word.width)),
    marker_width: if @marker_width is some(width) { Int(width) } else { none },
    space_width: @space_width,
    short_limit: @short_limit,
  }
}

// Whether `passed` counts the breaks that are no later than the word `start`.
pub spec fn Passage.is_at(self, start: Int, passed: Int) -> Bool {
  0 <= start < @words.size
    and 0 <= passed <= @breaks.size
    and (every i in 0..passed { @breaks[i] <= start })
    and (passed == @breaks.size or start < @breaks[passed])
}

// Returns where the line that begins at the word `start` ends, if it may not be filled. `room` is
// the width after the margin.
pub fn Passage.early_end(self, start: Size, passed: Size, room: Room) -> Size? {
  proved require @is_at(start, passed)
  spec flow = @flow()
  spec full = flow.full_end(start, room)
  spec chosen = flow.first_end(@breaks, 0, start, full)
  claim chosen == (result else full)
  claim if result == full { flow.is_short(start, full, start == 0) }

  proof short_rules.passed_lines_end_nothing(flow, @breaks, passed, start, full)
  var spare = room + @space_width, end = start
  for line in passed..@breaks.size {
    invariant end == (if line == passed { start } else { @breaks[line - 1] }) and start <= end
    invariant spare == room - flow.width(start, end) and spare <= room + @space_width
    invariant chosen == flow.first_end(@breaks, line, start, full)

    joint = end
    end = @breaks[line]
    proof short_rules.widths_add_up(flow, start, joint, end)
    proof short_rules.full_line_reaches(flow, start, end, room)
    proof if flow.width(start, end) > room {
      short_rules.distant_lines_end_nothing(flow, @breaks, line, start, room)
    }

    spare = try @room_after(joint, end, spare)

    // A tied word can't begin a line, even after a short one, or it might invent a quote.
    if is_tied(@words[end].text) or not @was_short(line) { continue }
    if room + @space_width - spare <= @short_room(is_first: start == 0) { return end }

    // A second refill would only break here if the line is full. If it isn't, the short line has to
    // begin a new one.
    if joint > start and not is_tied(@words[joint].text) {
      next = end + first_piece_size(@words[end..])
      prove codes_of(@words[end..]) == flow.words[end..]
      proof short_rules.widths_add_up(flow, start, end, next)
      proof short_rules.next_piece_decides(flow, start, end, room)
      return if @room_after(end, next, spare) is none { none } else { joint }
    }
  }

  none
}

// Whether a line of the words from `start` to `end` comes out short.
pub fn Passage.is_short(self, start: Size, end: Size) -> Bool {
  require start < end <= @words.size
  claim result == @flow().is_short(start, end, start == 0)

  @room_after(start, end, @short_room(is_first: start == 0)) is not none
}

// Whether the sender's line with this index was short.
fn Passage.was_short(self, line: Size) -> Bool {
  proved require line < @breaks.size and @breaks[line] > 0
  claim result == @flow().was_short(@breaks, line)

  start = if line == 0 { 0 } else { @breaks[line - 1] }
  @room_after(start, @breaks[line], @short_room(is_first: line == 0)) is not none
}

// The most that a short line's words can take, with a space before each.
fn Passage.short_room(self, is_first: Bool) -> Room {
  most = i128(@short_limit) - 1
  if is_first and @marker_width is some(width) { most - width } else { most + @space_width }
}

// Returns what's left of the room after these words, with a space before each, or none if they
// don't fit. It stops at the first that doesn't, which keeps the work linear.
fn Passage.room_after(self, start: Size, end: Size, room: i128) -> i128? {
  require start < end <= @words.size, room >= -(1 << 121)
  spec left = room - @space_width - @flow().width(start, end)
  claim if result is some(spare) { spare == left and 0 <= spare <= room } else { left < 0 }

  var spare = room
  for at in start..end {
    invariant spare == room - @space_width - @flow().width(start, at)

    spare -= @space_width + @words[at].width
    if spare < 0 { return none }
  }

  spare
}
