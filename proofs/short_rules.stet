// Shows how far a line can reach, and which of the sender's lines can end it early.

part of short_rules

pub proof fn widths_add_up(flow: Flow, start: Int, at: Int, end: Int) {
  require flow.has_widths(), 0 <= start <= at <= end <= flow.words.size

  spec front = flow.width(start, at) + flow.space_width
  spec back = flow.width(at, end) + flow.space_width
  claim flow.width(start, end) + flow.space_width == front + back and front >= 0 and back >= 0

  prove flow.widths[start..end] == flow.widths[start..at] + flow.widths[at..end]
}

proof fn last_end_is_last(flow: Flow, start: Int, end: Int, limit: Int, room: Int) {
  require 0 <= start < flow.words.size, start <= limit
  decreases limit - start

  spec last = flow.last_end(start, limit, room)
  claim flow.width(start, last) <= room or last == start + piece_size(flow.words[start..])
  claim if start < end <= limit and can_break(flow.words, end) and flow.width(start, end) <= room {
    end <= last
  }

  if limit > start { last_end_is_last(flow, start, end, limit - 1, room) }
}

// A full line reaches each end that fits. It only takes more than fits if that's its first piece.
pub proof fn full_line_reaches(flow: Flow, start: Int, end: Int, room: Int) {
  require flow.has_widths(), 0 <= start < end <= flow.words.size

  spec full = flow.full_end(start, room)
  spec fits = flow.width(start, end) <= room
  claim if fits and can_break(flow.words, end) { end <= full }
  claim if end <= full and not fits { full == start + piece_size(flow.words[start..]) }
  claim if end <= full and not fits {
    every at in start + 1..full { not can_break(flow.words, at) }
  }

  last_end_is_last(flow, start, end, flow.words.size, room)
  if end <= full and not fits {
    widths_add_up(flow, start, end, full)
    prove every at in start + 1..full { not can_break(flow.words, at) } by {
      prove not can_break(flow.words[start..], at - start)
    }
  }
}

// A line that could end at `end` is full there just if the next piece doesn't fit.
pub proof fn next_piece_decides(flow: Flow, start: Int, end: Int, room: Int) {
  require flow.has_widths(), 0 <= start < end < flow.words.size, can_break(flow.words, end)

  spec next = end + piece_size(flow.words[end..])
  spec full = flow.full_end(start, room)
  claim (end < full) == (flow.width(start, next) <= room)

  prove can_break(flow.words, next)
  full_line_reaches(flow, start, next, room)
  prove end >= full or can_break(flow.words[end..], full - end)
}

pub proof fn passed_lines_end_nothing(
  flow: Flow,
  breaks: [Int],
  passed: Int,
  start: Int,
  full: Int,
) {
  require 0 <= passed <= breaks.size, start < full, every i in 0..passed { breaks[i] <= start }
  decreases passed
  claim flow.first_end(breaks, 0, start, full) == flow.first_end(breaks, passed, start, full)

  if passed > 0 {
    passed_lines_end_nothing(flow, breaks, passed - 1, start, full)
  }
}

// Once one of the sender's lines doesn't fit, neither it nor a later one ends the line early.
pub proof fn distant_lines_end_nothing(
  flow: Flow,
  breaks: [Int],
  line: Int,
  start: Int,
  room: Int,
) {
  require flow.has_widths(), are_breaks(breaks, flow.words.size)
  require 0 <= line < breaks.size, 0 <= start < breaks[line], flow.width(start, breaks[line]) > room
  decreases breaks.size - line

  spec full = flow.full_end(start, room)
  claim flow.first_end(breaks, line, start, full) == full

  full_line_reaches(flow, start, breaks[line], room)
  if line + 1 < breaks.size {
    widths_add_up(flow, start, breaks[line], breaks[line + 1])
    distant_lines_end_nothing(flow, breaks, line + 1, start, room)
  }
}
