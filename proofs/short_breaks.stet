// Shows that a short line's break stays, and that nothing changes without a limit.

part of short_rules

proof fn no_line_ends_early(flow: Flow, breaks: [Int], line: Int, start: Int, full: Int) {
  require flow.has_widths(), flow.short_limit == 0, 0 <= start, full <= flow.words.size
  decreases breaks.size - line
  claim flow.first_end(breaks, line, start, full) == full

  if 0 <= line < breaks.size and breaks[line] < full {
    no_line_ends_early(flow, breaks, line + 1, start, full)
  }
}

proof fn is_never_short(flow: Flow, start: Int, end: Int, is_first: Bool) {
  require flow.has_widths(), flow.short_limit == 0, 0 <= start < end <= flow.words.size
  claim not flow.is_short(start, end, is_first)
}

proof fn last_end_is_line_size(
  filling: Filling,
  start: Int,
  limit: Int,
  room: Int,
  width: Int,
  char_width: fn(Char) -> Width,
) {
  spec words = filling.flow.words

  require filling.is_measured(width, char_width),
    0 <= start < words.size,
    start <= limit <= words.size
  decreases limit

  claim filling.flow.last_end(start, limit, room)
    == start + fill_rules.line_size(words[start..], limit - start, room, char_width)

  if limit > start {
    last_end_is_line_size(filling, start, limit - 1, room, width, char_width)
  }
}

pub proof fn no_limit_fills_plainly(
  filling: Filling,
  breaks: [Int],
  start: Int,
  style: Style,
  char_width: fn(Char) -> Width,
) {
  spec flow = filling.flow

  require filling.is_measured(style.width, char_width), filling.justify == style.justify
  require flow.has_widths(), flow.short_limit == 0, 0 <= start <= flow.words.size
  decreases flow.words.size - start

  spec margin = filling.margin(start)
  claim filling.lines(breaks, start)
    == style.filled(flow.words[start..], margin.text, filling.hanging.text, char_width)

  if start < flow.words.size {
    end = filling.full_end(start)
    no_line_ends_early(flow, breaks, 0, start, end)
    is_never_short(flow, start, end, start == 0)
    last_end_is_line_size(filling, start, flow.words.size, margin.room, style.width, char_width)
    width_is_measured(filling, start, end, style.width, char_width)
    no_limit_fills_plainly(filling, breaks, end, style, char_width)
  }
}

pub proof fn short_break_stays(filling: Filling, breaks: [Int], line: Int, start: Int) {
  spec flow = filling.flow

  require flow.has_widths(), are_breaks(breaks, flow.words.size), flow.was_short(breaks, line)
  require flow.stands_alone(breaks, line), 0 <= start < breaks[line]
  decreases flow.words.size - start

  spec end = filling.end(breaks, start)
  claim filling.starts(breaks, end).has(breaks[line])

  ends_by(flow, breaks, 0, line, start, filling.full_end(start))
  if end < breaks[line] { short_break_stays(filling, breaks, line, end) }
}

// Whether the sender's line with this index is short, fits, and can end a line.
pub spec fn Filling.can_keep(self, breaks: [Int], line: Int) -> Bool {
  start = start_of(breaks, line)
  end = end_of(breaks, line, @flow.words.size)
  0 <= start < end
    and can_break(@flow.words, end)
    and @flow.is_short(start, end, line == 0)
    and @flow.width(start, end) <= @margin(start).room
}

proof fn line_is_kept(filling: Filling, breaks: [Int], line: Int) {
  spec flow = filling.flow

  require flow.has_widths(), are_breaks(breaks, flow.words.size), flow.marker_width is none
  require 0 <= line <= breaks.size, filling.can_keep(breaks, line)

  spec start = start_of(breaks, line)
  spec end = end_of(breaks, line, flow.words.size)
  claim filling.end(breaks, start) == end
  claim filling.line(start, end)
    == filling.margin(start).text + spread(flow.words[start..end], end - start - 1)

  full_line_reaches(flow, start, end, filling.margin(start).room)
  passed_lines_end_nothing(flow, breaks, line, start, filling.full_end(start))
}

pub proof fn lines_are_kept(filling: Filling, breaks: [Int], from: Int) {
  spec flow = filling.flow

  require flow.has_widths(), are_breaks(breaks, flow.words.size), flow.marker_width is none
  require filling.first == filling.hanging
  require 0 <= from <= breaks.size, every line in 0..=breaks.size { filling.can_keep(breaks, line) }
  decreases breaks.size - from

  claim filling.lines(breaks, start_of(breaks, from)) == sent_lines(flow.words, breaks, from)
    .map(words => filling.first.text + spread(words, words.size - 1))

  line_is_kept(filling, breaks, from)
  if from < breaks.size { lines_are_kept(filling, breaks, from + 1) }
}
