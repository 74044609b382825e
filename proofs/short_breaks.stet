// Shows that a short line's break stays.

part of fill_rules

pub proof fn short_break_stays(filling: Filling, breaks: [Int], line: Int, start: Int) {
  spec flow = filling.flow

  require flow.has_widths(), are_breaks(breaks, flow.words.size), flow.was_short(breaks, line)
  require flow.stands_alone(breaks, line), 0 <= start < breaks[line]
  decreases flow.words.size - start

  spec end = filling.end(breaks, start)
  claim filling.starts(breaks, end).has(breaks[line])

  ends_by(flow, breaks, 0, line, start, filling.full_end(start))
  if end < breaks[line] { short_break_stays(filling, breaks, line, end) }
}

// Whether the sender's line with this index is short, fits, and can end a line.
pub spec fn Filling.can_keep(self, breaks: [Int], line: Int) -> Bool {
  start = start_of(breaks, line)
  end = end_of(breaks, line, @flow.words.size)
  0 <= start < end
    and can_break(@flow.words, end)
    and @flow.is_short(start, end, line == 0)
    and @flow.width(start, end) <= @margin(start).room
}

proof fn line_is_kept(filling: Filling, breaks: [Int], line: Int) {
  spec flow = filling.flow

  require flow.has_widths(), are_breaks(breaks, flow.words.size), flow.marker_width is none
  require 0 <= line <= breaks.size, filling.can_keep(breaks, line)

  spec start = start_of(breaks, line)
  spec end = end_of(breaks, line, flow.words.size)
  claim filling.end(breaks, start) == end
  claim filling.line(start, end)
    == filling.margin(start).text + spread(flow.words[start..end], end - start - 1)

  full_line_reaches(flow, start, end, filling.margin(start).room)
  passed_lines_end_nothing(flow, breaks, line, start, filling.full_end(start))
}

pub proof fn lines_are_kept(filling: Filling, breaks: [Int], from: Int) {
  spec flow = filling.flow

  require flow.has_widths(), are_breaks(breaks, flow.words.size), flow.marker_width is none
  require filling.first == filling.hanging
  require 0 <= from <= breaks.size, every line in 0..=breaks.size { filling.can_keep(breaks, line) }
  decreases breaks.size - from

  claim filling.lines(breaks, start_of(breaks, from)) == sent_lines(flow.words, breaks, from)
    .map(words => filling.first.text + spread(words, words.size - 1))

  line_is_kept(filling, breaks, from)
  if from < breaks.size { lines_are_kept(filling, breaks, from + 1) }
}
