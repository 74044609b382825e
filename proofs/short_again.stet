// Shows that filling makes the same choices from the lines that it wrote as from the sender's.

part of fill_rules

// A line goes no further than one of the sender's that would end it.
proof fn ends_by(flow: Flow, breaks: [Int], from: Int, line: Int, start: Int, full: Int) {
  require are_breaks(breaks, flow.words.size), 0 <= from <= line
  require flow.end_for(breaks, line, start) is not none
  decreases line - from
  claim flow.first_end(breaks, from, start, full) <= breaks[line]

  if from < line { ends_by(flow, breaks, from + 1, line, start, full) }
}

// A line that ends early is short, or else the next is short and there was room after it.
proof fn early_end_shows(filling: Filling, breaks: [Int], line: Int, start: Int) {
  spec flow = filling.flow

  require flow.has_widths(), are_breaks(breaks, flow.words.size)
  require 0 <= line, 0 <= start < flow.words.size
  decreases breaks.size - line

  spec full = filling.full_end(start)
  spec end = flow.first_end(breaks, line, start, full)
  spec next = filling.end(breaks, end)
  claim end == full
    or flow.is_short(start, end, start == 0)
    or (next < full and flow.is_short(end, next, false))

  if line < breaks.size and breaks[line] < full {
    if flow.end_for(breaks, line, start) is none {
      early_end_shows(filling, breaks, line + 1, start)
    } else if end < breaks[line] {
      ends_by(flow, breaks, 0, line, end, filling.full_end(end))
    }
  }
}

// `again` has the breaks that were written, and `start` is where the line with this index began.
proof fn same_end(filling: Filling, breaks: [Int], again: [Int], line: Int, start: Int) {
  spec flow = filling.flow
  spec end = filling.end(breaks, start)

  require flow.has_widths(), are_breaks(breaks, flow.words.size), 0 <= start < flow.words.size
  require 0 <= line <= again.size, start == start_of(again, line), (line == 0) == (start == 0)
  require every i in 0..line { again[i] <= start }
  require again[line..] == filling.starts(breaks, end)

  claim filling.end(again, start) == end

  full = filling.full_end(start)
  passed_lines_end_nothing(flow, again, line, start, full)
  early_end_shows(filling, breaks, 0, start)
  prove end == flow.words.size or (line < again.size and again[line] == end)
  if end < full and not flow.is_short(start, end, start == 0) {
    next = filling.end(breaks, end)
    prove again[line + 1..] == filling.starts(breaks, next)
    prove flow.first_end(again, line + 1, start, full) == end
  }
}

proof fn same_later_lines(filling: Filling, breaks: [Int], again: [Int], line: Int, start: Int) {
  spec flow = filling.flow
  spec end = filling.end(breaks, start)

  require flow.has_widths(), are_breaks(breaks, flow.words.size), 0 <= start < flow.words.size
  require 0 <= line <= again.size, start == start_of(again, line), (line == 0) == (start == 0)
  require every i in 0..line { again[i] <= start }
  require again[line..] == filling.starts(breaks, end)
  decreases flow.words.size - start

  claim filling.lines(again, start) == filling.lines(breaks, start)

  same_end(filling, breaks, again, line, start)
  if end < flow.words.size { same_later_lines(filling, breaks, again, line + 1, end) }
}

pub proof fn same_lines(filling: Filling, breaks: [Int]) {
  require filling.flow.has_widths(), are_breaks(breaks, filling.flow.words.size)
  claim filling.lines(filling.new_breaks(breaks), 0) == filling.lines(breaks, 0)

  if filling.flow.words.size > 0 {
    same_later_lines(filling, breaks, filling.new_breaks(breaks), 0, 0)
  }
}
