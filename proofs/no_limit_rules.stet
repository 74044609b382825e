// Shows that with a limit of 0, the general rules for filling give the same lines as these.

part of no_limit_rules

proof fn no_line_ends_early(flow: Flow, breaks: [Int], line: Int, start: Int, full: Int) {
  require flow.has_widths(), flow.short_limit == 0, 0 <= start, full <= flow.words.size
  decreases breaks.size - line
  claim flow.first_end(breaks, line, start, full) == full

  if 0 <= line < breaks.size and breaks[line] < full {
    no_line_ends_early(flow, breaks, line + 1, start, full)
  }
}

proof fn is_never_short(flow: Flow, start: Int, end: Int, is_first: Bool) {
  require flow.has_widths(), flow.short_limit == 0, 0 <= start < end <= flow.words.size
  claim not flow.is_short(start, end, is_first)
}

proof fn last_end_is_line_size(
  filling: Filling,
  start: Int,
  limit: Int,
  room: Int,
  width: Int,
  char_width: fn(Char) -> Width,
) {
  spec words = filling.flow.words

  require filling.is_measured(width, char_width),
    0 <= start < words.size,
    start <= limit <= words.size
  decreases limit

  claim filling.flow.last_end(start, limit, room)
    == start + line_size(words[start..], limit - start, room, char_width)

  if limit > start {
    last_end_is_line_size(filling, start, limit - 1, room, width, char_width)
  }
}

pub proof fn no_limit_fills_plainly(
  filling: Filling,
  breaks: [Int],
  start: Int,
  style: Style,
  char_width: fn(Char) -> Width,
) {
  spec flow = filling.flow

  require filling.is_measured(style.width, char_width), filling.justify == style.justify
  require flow.has_widths(), flow.short_limit == 0, 0 <= start <= flow.words.size
  decreases flow.words.size - start

  spec margin = filling.margin(start)
  claim filling.lines(breaks, start)
    == filled(style, flow.words[start..], margin.text, filling.hanging.text, char_width)

  if start < flow.words.size {
    end = filling.full_end(start)
    no_line_ends_early(flow, breaks, 0, start, end)
    is_never_short(flow, start, end, start == 0)
    last_end_is_line_size(filling, start, flow.words.size, margin.room, style.width, char_width)
    fill_rules.width_is_measured(filling, start, end, style.width, char_width)
    no_limit_fills_plainly(filling, breaks, end, style, char_width)
  }
}
