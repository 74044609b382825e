// Decides where the lines of a mail's paragraph or item end. A line takes as many unbreakable
// pieces as will fit, unless it ends early to keep the break after a short line. A second refill
// only sees which lines came out short, and has to make the same choices from that.

part proofs/mail_lines

import ./fill_rules { Filling, Flow, MarginAndRoom, are_breaks, can_break, piece_size }
import ./lines { Format, Padding, Room, fit_words, padding_to_justify, span, write_line }
import ./terms { codes_by_line }
import ./words { TextWidth, Width, Word, codes_of, is_tied }

// The words of a paragraph, or those that follow an item's marker, and the lines they were sent on.
pub type Body {
  pub readonly words: List<Word>,
  pub readonly breaks: List<Int>,  // How many of the words come before each line but the first.
}
  // Filling relies on the breaks being in order. The type says so, because `Block.lines` takes the
  // importer's width function, and so mustn't have a `proved require` (see `wrap_lines.fill`).
  claim are_breaks(@breaks, @words.size)

pub fn Body.of_line(take words: List<Word>) -> Body { Body { words, breaks: [] } }

pub fn Body.add_line(edit self, take words: List<Word>) {
  claim @words == old @words + old words
  claim @breaks
    == if (old words).is_empty() { old @breaks } else { old @breaks + [(old @words).size] }

  if not words.is_empty() { @breaks.push(@words.size) }
  @words.append(words)
}

// A body, with what it takes to tell which of its lines are short.
pub type Passage {
  words: [Word],
  breaks: [Int],
  space_width: Width,
  marker_width: TextWidth?,
  short_limit: Width,
}
  claim are_breaks(@breaks, @words.size)

pub fn Passage.new(
  body: Body,
  marker_width: TextWidth?,
  space_width: Width,
  short_limit: Width,
) -> Passage {
  Passage { words: body.words, breaks: body.breaks, space_width, marker_width, short_limit }
}

pub spec fn Passage.flow(self) -> Flow {
  claim result.has_widths()

  Flow {
    words: codes_of(@words),
    widths: @words.map(word => Int(word.width)),
    marker_width: if @marker_width is some(width) { Int(width) } else { none },
    space_width: @space_width,
    short_limit: @short_limit,
  }
}

pub spec fn Passage.filling(self, format: Format) -> Filling {
  Filling {
    flow: @flow(),
    first: MarginAndRoom { text: utf8_chars(format.first.text), room: format.first.room },
    hanging: MarginAndRoom { text: utf8_chars(format.hanging.text), room: format.hanging.room },
    justify: format.justify,
  }
}

// The index of a word, and that of the sender's line that it's on.
data Position { word: Size, sent_line: Size }

spec fn Passage.has_position(self, at: Position) -> Bool {
  at.word <= @words.size
    and at.sent_line <= @breaks.size
    and (every i in 0..at.sent_line { @breaks[i] <= at.word })
    and (at.sent_line == @breaks.size or at.word < @breaks[at.sent_line])
}

// The search begins at the sender's line `from_line`, so that filling passes each break only once.
fn Passage.position_of(self, word: Size, from_line: Size) -> Position {
  proved require word <= @words.size and from_line <= @breaks.size
  proved require every i in 0..from_line { @breaks[i] <= word }
  claim result.word == word and @has_position(result)

  var sent_line = from_line
  while sent_line < @breaks.size and @breaks[sent_line] <= word { sent_line += 1 }

  Position { word, sent_line }
}

pub fn Passage.fill(self, format: Format) -> List<Text> {
  spec filling = @filling(format)
  claim codes_by_line(result) == filling.lines(@breaks, 0)

  var filled = List<Text>(), start = @position_of(0, from_line: 0)
  while start.word < @words.size {
    invariant codes_by_line(filled) + filling.lines(@breaks, start.word)
      == filling.lines(@breaks, 0)
    decreases @words.size - start.word

    margin = format.margin(is_first: start.word == 0).text
    (end, padding) = @plan_line(start, format)
    line = write_line(margin, @words[start.word..end], padding)
    proof is_filled_line(line, margin, @words, start.word, end, filling)
    filled.push(line)
    start = @position_of(end, from_line: start.sent_line)
  }

  filled
}

// Returns where the line that begins here ends, and how many spaces to add to its gaps.
fn Passage.plan_line(self, at: Position, format: Format) -> (Size, Padding) {
  proved require @has_position(at) and at.word < @words.size
  spec filling = @filling(format)
  claim result.0 == filling.end(@breaks, at.word)
  claim result.1 == filling.padding(at.word, result.0)

  start = at.word
  room = format.margin(is_first: start == 0).room
  if @early_end(at, room) is some(end) { return (end, 0) }

  (count, spare) = fit_pieces(@words[start..], room, @space_width)
  proof longest_line_is_chosen(self, start, count, @words.size, room)
  end = start + count

  // A second refill would keep the break after a short line, and take its padding out.
  is_justified = format.justify and end < @words.size and not @is_short(start, end)
  (end, if is_justified { padding_to_justify(count, spare, @space_width) } else { 0 })
}

// Like `fit_words`, but never stops before a tied word. The whole first piece is always taken.
fn fit_pieces(words: [Word], room: Room, space_width: Width) -> (Size, Width) {
  require not words.is_empty()
  claim 1 <= result.0 <= words.size
  claim is_longest_line(words, result.0, room, space_width)
  claim result.1 == max(room - span(words[..result.0], space_width), 0)

  (most, left) = fit_words(words, room, space_width)
  if most == words.size { return (most, left) }

  // No width is negative, so once one word hasn't fitted, no longer line does.
  prove every more in most + 1..=words.size { span(words[..more], space_width) > room }

  // The next line takes all of the piece that's given back, so no word is given back twice.
  var taken = most, spare: i128 = left
  while is_tied(words[taken].text) {
    invariant 1 <= taken <= most and spare == max(room - span(words[..taken], space_width), 0)
    invariant 0 <= spare <= max(room, 0)
    invariant taken == 1 or span(words[..taken], space_width) <= room
    invariant every later in taken + 1..=most { not can_break(codes_of(words), later) }
    decreases taken

    if taken == 1 { return (first_piece_size(words), 0) }
    taken -= 1
    spare += space_width + words[taken].width
  }

  (taken, Int(spare))
}

// Whether `count` words fit or are the first piece, and can end a line, and no more of them do
// both.
spec fn is_longest_line(words: [Word], count: Int, room: Int, space_width: Int) -> Bool {
  0 < count <= words.size
    and can_break(codes_of(words), count)
    and (span(words[..count], space_width) <= room or count == piece_size(codes_of(words)))
    and every more in count + 1..=words.size {
      not can_break(codes_of(words), more) or span(words[..more], space_width) > room
    }
}

// Counts the first word and those that are tied to it.
fn first_piece_size(words: [Word]) -> Size {
  require not words.is_empty()
  claim 1 <= result <= words.size
  claim result == piece_size(codes_of(words))

  var size = 1
  while size < words.size and is_tied(words[size].text) { size += 1 }

  size
}

// Returns where the line that begins here ends, if a short line stops it from being filled.
fn Passage.early_end(self, at: Position, room: Room) -> Size? {
  proved require @has_position(at) and at.word < @words.size
  spec flow = @flow()
  spec full = flow.full_end(at.word, room)
  spec chosen = flow.first_end(@breaks, 0, at.word, full)
  claim chosen == (result else full)
  claim if result == full { flow.is_short(at.word, full, at.word == 0) }

  start = at.word
  proof fill_rules.passed_lines_end_nothing(flow, @breaks, at.sent_line, start, full)
  var spare = room + @space_width, end = start
  for line in at.sent_line..@breaks.size {
    invariant end == (if line == at.sent_line { start } else { @breaks[line - 1] }) and start <= end
    invariant spare == room - flow.width(start, end) and spare <= room + @space_width
    invariant chosen == flow.first_end(@breaks, line, start, full)

    joint = end
    end = @breaks[line]
    proof fill_rules.widths_add_up(flow, start, joint, end)
    proof fill_rules.full_line_reaches(flow, start, end, room)

    // The search can stop at the first of the sender's lines that doesn't fit.
    proof if flow.width(start, end) > room {
      fill_rules.distant_lines_end_nothing(flow, @breaks, line, start, room)
    }

    spare = try @room_after(joint, end, spare)

    // A tied word can't begin a line, even after a short one, or it might invent a quote.
    if is_tied(@words[end].text) or not @was_short(line) { continue }
    if room + @space_width - spare <= @short_room(is_first: start == 0) { return end }

    // A second refill would only break here if the line is full. If it isn't, the short line has to
    // begin a new one.
    if joint > start and not is_tied(@words[joint].text) {
      next = end + first_piece_size(@words[end..])
      prove codes_of(@words[end..]) == flow.words[end..]
      proof fill_rules.widths_add_up(flow, start, end, next)
      proof fill_rules.next_piece_decides(flow, start, end, room)
      return if @room_after(end, next, spare) is none { none } else { joint }
    }
  }

  none
}

// Whether a line of the words from `start` to `end` comes out short.
fn Passage.is_short(self, start: Size, end: Size) -> Bool {
  require start < end <= @words.size
  claim result == @flow().is_short(start, end, start == 0)

  @room_after(start, end, @short_room(is_first: start == 0)) is not none
}

// Whether the sender's line with this index was short.
fn Passage.was_short(self, line: Size) -> Bool {
  proved require line < @breaks.size and @breaks[line] > 0
  claim result == @flow().was_short(@breaks, line)

  start = if line == 0 { 0 } else { @breaks[line - 1] }
  @room_after(start, @breaks[line], @short_room(is_first: line == 0)) is not none
}

// The most that a short line's words can take, with a space before each.
fn Passage.short_room(self, is_first: Bool) -> i128 {
  most = i128(@short_limit) - 1
  if is_first and @marker_width is some(width) { most - width } else { most + @space_width }
}

// Returns what's left of the room after these words, with a space before each, or none if they
// don't fit. It stops at the first that doesn't, which keeps the work linear.
fn Passage.room_after(self, start: Size, end: Size, room: i128) -> i128? {
  require start < end <= @words.size, room >= -(1 << 121)
  spec left = room - @space_width - @flow().width(start, end)
  claim if result is some(spare) { spare == left and 0 <= spare <= room } else { left < 0 }

  var spare = room
  for at in start..end {
    invariant spare == room - @space_width - @flow().width(start, at)

    spare -= @space_width + @words[at].width
    if spare < 0 { return none }
  }

  spare
}
