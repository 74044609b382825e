// Shows how far a line can reach, and which of the sender's lines can end it early.

part of fill_rules

pub proof fn widths_add_up(flow: Flow, start: Int, at: Int, end: Int) {
  require flow.has_widths(), 0 <= start <= at <= end <= flow.words.size

  spec front = flow.width(start, at) + flow.space_width
  spec back = flow.width(at, end) + flow.space_width
  claim flow.width(start, end) + flow.space_width == front + back and front >= 0 and back >= 0
}

proof fn last_end_is_last(flow: Flow, start: Int, end: Int, limit: Int, room: Int) {
  require 0 <= start < flow.words.size, start <= limit
  decreases limit - start

  spec last = flow.last_end(start, limit, room)
  claim flow.width(start, last) <= room or last == start + piece_size(flow.words[start..])
  claim if start < end <= limit and can_break(flow.words, end) and flow.width(start, end) <= room {
    end <= last
  }

  if limit > start { last_end_is_last(flow, start, end, limit - 1, room) }
}

// A full line reaches each end that fits. It only takes more than fits if that's its first piece.
pub proof fn full_line_reaches(flow: Flow, start: Int, end: Int, room: Int) {
  require flow.has_widths(), 0 <= start < end <= flow.words.size

  spec full = flow.full_end(start, room)
  spec fits = flow.width(start, end) <= room
  claim if fits and can_break(flow.words, end) { end <= full }
  claim if end <= full and not fits { full == start + piece_size(flow.words[start..]) }
  claim if end <= full and not fits {
    every at in start + 1..full { not can_break(flow.words, at) }
  }

  last_end_is_last(flow, start, end, flow.words.size, room)
}

// A line that could end at `end` is full there just if the next piece doesn't fit.
pub proof fn next_piece_decides(flow: Flow, start: Int, end: Int, room: Int) {
  require flow.has_widths(), 0 <= start < end < flow.words.size, can_break(flow.words, end)

  spec next = end + piece_size(flow.words[end..])
  spec full = flow.full_end(start, room)
  claim (end < full) == (flow.width(start, next) <= room)

  full_line_reaches(flow, start, next, room)
}

pub proof fn passed_lines_end_nothing(
  flow: Flow,
  breaks: [Int],
  passed: Int,
  start: Int,
  full: Int,
) {
  require 0 <= passed <= breaks.size, start < full, every i in 0..passed { breaks[i] <= start }
  decreases passed
  claim flow.first_end(breaks, 0, start, full) == flow.first_end(breaks, passed, start, full)

  if passed > 0 {
    passed_lines_end_nothing(flow, breaks, passed - 1, start, full)
  }
}

// Once one of the sender's lines doesn't fit, neither it nor a later one ends the line early.
pub proof fn distant_lines_end_nothing(
  flow: Flow,
  breaks: [Int],
  line: Int,
  start: Int,
  room: Int,
) {
  require flow.has_widths(), are_breaks(breaks, flow.words.size)
  require 0 <= line < breaks.size, 0 <= start < breaks[line], flow.width(start, breaks[line]) > room
  decreases breaks.size - line

  spec full = flow.full_end(start, room)
  claim flow.first_end(breaks, line, start, full) == full

  full_line_reaches(flow, start, breaks[line], room)
  if line + 1 < breaks.size {
    distant_lines_end_nothing(flow, breaks, line + 1, start, room)
  }
}

pub spec fn Filling.is_measured(self, width: Int, char_width: fn(Char) -> Width) -> Bool {
  @flow.widths == @flow.words.map(word => width_of(word, char_width))
    and @flow.space_width == char_width(' ')
    and (@flow.marker_width else 0) >= 0
    and @first.room == width - width_of(@first.text, char_width)
    and @hanging.room == width - width_of(@hanging.text, char_width)
}

pub proof fn width_is_measured(
  filling: Filling,
  start: Int,
  end: Int,
  width: Int,
  char_width: fn(Char) -> Width,
) {
  spec flow = filling.flow

  require filling.is_measured(width, char_width), 0 <= start <= end <= flow.words.size

  claim flow.has_widths()
  claim flow.width(start, end) == unpadded_width(flow.words[start..end], char_width)
}

pub proof fn line_reads_back(
  filling: Filling,
  breaks: [Int],
  start: Int,
  width: Int,
  char_width: fn(Char) -> Width,
) {
  spec flow = filling.flow

  require filling.is_measured(width, char_width),
    are_words(flow.words),
    0 <= start < flow.words.size

  spec end = filling.end(breaks, start)
  spec line = filling.line(start, end)
  spec margin = filling.margin(start).text
  claim margin.size <= line.size and line == margin + line[margin.size..]
  claim is_text_of(line[margin.size..], flow.words[start..end])
  claim width_of(line, char_width) <= width or is_one_piece(flow.words[start..end])

  room = filling.margin(start).room
  padding = filling.padding(start, end)
  width_is_measured(filling, start, end, width, char_width)
  full_line_reaches(flow, start, end, room)
  spread_reads_back(flow.words[start..end], end - start - 1 + padding, char_width)
}
