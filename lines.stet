// Decides which words go on a line, and writes them out.

part proofs/lines

import ./fill_rules { can_break, padding_for, piece_size }
import ./reflow { Layout }
import ./rules { Frame, body, is_evenly_spaced, padding_of, spaces, spread, unpadded_width }
import ./short_lines { Passage }
import ./short_rules { Filling, Margin }
import ./terms { codes_by_line, is_gap_code, is_word, width_of, words_in }
import ./words { TextWidth, Width, Word, are_measured, codes_of, is_tied, measure }

// A number of spaces that justifying adds to a line.
type Padding = Int where 0 <= it

// A prefix and an indent together. It's measured once for a whole text, and not for each paragraph.
type LineStart { text: Text, width: TextWidth }

fn LineStart.of(text: Str, char_width: pure fn(Char) -> Width) -> LineStart {
  LineStart { text, width: measure(text, char_width) }
}

pub type Filler { first: LineStart, hanging: LineStart, width: Width, justify: Bool }

// `first` goes before the words of the first line, and `hanging` before those of the others.
pub fn Filler.new(
  first: Str,
  hanging: Str,
  width: Width,
  justify: Bool,
  char_width: pure fn(Char) -> Width,
) -> Filler {
  claim result.frame() == Frame { first: first.bytes, hanging: hanging.bytes, width, justify }
  claim result.is_measured(char_width)

  Filler {
    first: LineStart.of(first, char_width),
    hanging: LineStart.of(hanging, char_width),
    width,
    justify,
  }
}

pub spec fn Filler.frame(self) -> Frame {
  Frame { first: @first.text.bytes, hanging: @hanging.text.bytes, width: @width, justify: @justify }
}

pub spec fn Filler.is_measured(self, char_width: fn(Char) -> Width) -> Bool {
  @first.width == width_of(utf8_chars(@first.text), char_width)
    and @hanging.width == width_of(utf8_chars(@hanging.text), char_width)
}

// Returns the lines of one paragraph.
pub fn Filler.fill(self, words: [Word], char_width: pure fn(Char) -> Width) -> List<Text> {
  // As a `proved require`, this would make each importer prove that its function never panics.
  spec is_measured = @is_measured(char_width) and are_measured(words, char_width)
  claim if is_measured {
    @frame().words_on(result) == codes_of(words) and @frame().is_wrapped(result, char_width)
  }

  var lines = List<Text>(), done = 0
  while done < words.size {
    // `done` is 0 just for the first line, so that's the one with the first indent.
    invariant 0 <= done <= words.size and (done == 0) == lines.is_empty()
    invariant if is_measured {
      @frame().words_on(lines) == codes_of(words[..done])
        and @frame().is_wrapped_before(lines, codes_at(words, done), char_width)
    }

    decreases words.size - done

    (line, count) = @next_line(words[done..], is_first: done == 0, char_width)
    lines.push(line)
    done += count
  }

  lines
}

// Returns the line that starts with these words, and how many of them it took.
fn Filler.next_line(
  self,
  words: [Word],
  is_first: Bool,
  char_width: pure fn(Char) -> Width,
) -> (Text, Size) {
  require not words.is_empty()
  spec is_measured = @is_measured(char_width) and are_measured(words, char_width)
  spec margin = if is_first { @frame().first } else { @frame().hanging }
  claim 1 <= result.1 <= words.size
  claim if is_measured {
    words_in(body(result.0, margin)) == codes_of(words[..result.1])
      and @frame().is_good_line(result.0, margin, codes_at(words, result.1), char_width)
  }

  start = if is_first { @first } else { @hanging }
  (count, padding) =
    plan_line(words, start.width, @width, char_width(' '), @justify, keeps_ties: false)
  line = write_line(start.text, words[..count], padding)
  proof if is_measured {
    line_reads_back(line, start.text, words[..count], padding, char_width)
  }

  (line, count)
}

pub spec fn Filler.filling(self, passage: Passage) -> Filling {
  Filling {
    flow: passage.flow(),
    first: Margin { text: utf8_chars(@first.text), room: @width - @first.width },
    hanging: Margin { text: utf8_chars(@hanging.text), room: @width - @hanging.width },
    justify: @justify,
  }
}

// Returns the lines of a mail's paragraph or item. No line breaks before a tied word.
pub fn Filler.fill_passage(self, passage: Passage) -> List<Text> {
  spec filling = @filling(passage)
  claim codes_by_line(result) == filling.lines(passage.breaks, 0)

  words = passage.words
  var lines = List<Text>(), done = 0, passed = 0
  while done < words.size {
    invariant codes_by_line(lines) + filling.lines(passage.breaks, done)
      == filling.lines(passage.breaks, 0)
    decreases words.size - done

    while passed < passage.breaks.size and passage.breaks[passed] <= done { passed += 1 }

    start = if done == 0 { @first } else { @hanging }
    (count, padding) = @plan_passage_line(passage, done, passed, start.width)
    line = write_line(start.text, words[done..done + count], padding)
    proof is_filled_line(line, start.text, words, done, done + count, filling)
    lines.push(line)
    done += count
  }

  lines
}

// Returns how many words go on the line that begins at the word `start`, and how many spaces to add
// to its gaps. `passed` counts the sender's breaks that are no later than `start`.
fn Filler.plan_passage_line(
  self,
  passage: Passage,
  start: Size,
  passed: Size,
  margin_width: TextWidth,
) -> (Size, Padding) {
  spec filling = @filling(passage)
  proved require passage.is_at(start, passed)
    and filling.margin(start).room == @width - margin_width
  claim start + result.0 == filling.end(passage.breaks, start)
  claim result.1 == filling.padding(start, start + result.0)

  if passage.early_end(start, passed, @width - margin_width) is some(end) {
    return (end - start, 0)
  }

  rest = passage.words[start..]
  (count, padding) =
    plan_line(rest, margin_width, @width, passage.space_width, @justify, keeps_ties: true)

  proof longest_line_is_chosen(passage, start, count, passage.words.size, @width - margin_width)

  // A second refill would keep the break after a short line, and take its padding out.
  (count, if passage.is_short(start, start + count) { 0 } else { padding })
}

spec fn codes_at(words: [Word], at: Int) -> List<Int>? {
  if 0 <= at < words.size { utf8_chars(words[at].text) } else { none }
}

// Returns how many of the words go on a line, and how many spaces to add to its gaps. The first
// word always goes on it, with any that are tied to it, even if they don't fit.
fn plan_line(
  words: [Word],
  margin_width: TextWidth,
  width: Width,
  space_width: Width,
  justify: Bool,
  keeps_ties: Bool,
) -> (Size, Padding) {
  require not words.is_empty()
  claim 1 <= result.0 <= words.size
  spec count = result.0
  spec padding = result.1
  spec unpadded = margin_width + span(words[..count], space_width)
  claim if not keeps_ties { count == 1 or unpadded + padding * space_width <= width }
  claim if not keeps_ties {
    count == words.size or unpadded + space_width + words[count].width > width
  }

  claim if keeps_ties {
    is_longest_line(words, count, width - margin_width, space_width)
  }

  claim padding == padding_for(count, justify and count < words.size, width - unpadded, space_width)
  claim if justify and 1 < count < words.size and space_width > 0 {
    unpadded + (padding + 1) * space_width > width
  } else {
    padding == 0
  }

  var used: i128 = margin_width + words[0].width, taken = 1
  while taken < words.size and used + space_width + words[taken].width <= width {
    invariant 1 <= taken <= words.size and used == margin_width + span(words[..taken], space_width)

    used += space_width + words[taken].width
    taken += 1
  }

  if taken == words.size { return (taken, 0) }

  // No width is negative, so once one word hasn't fitted, no longer line does.
  spec most = taken
  prove every more in most + 1..=words.size {
    margin_width + span(words[..more], space_width) > width
  }

  // The next line takes all of the piece that's given back, so no word is given back twice.
  while keeps_ties and is_tied(words[taken].text) {
    invariant used == margin_width + span(words[..taken], space_width)
    invariant 0 <= used <= 1 << 121 and (taken == 1 or used <= width)
    invariant every later in taken + 1..=most { not can_break(codes_of(words), later) }
    decreases taken

    if taken == 1 { return (first_piece_size(words), 0) }
    taken -= 1
    used -= space_width + words[taken].width
  }

  // A lone word has no gap to widen, and spaces that have no width can't widen one.
  can_pad = justify and taken > 1 and space_width > 0
  (taken, if can_pad { Int(width - used) / space_width } else { 0 })
}

// Counts the first word and those that are tied to it.
pub fn first_piece_size(words: [Word]) -> Size {
  require not words.is_empty()
  claim 1 <= result <= words.size
  claim result == piece_size(codes_of(words))

  var size = 1
  while size < words.size and is_tied(words[size].text) { size += 1 }

  size
}

// Returns the margin and then the words. Each gap has one space and an even share of the padding,
// and the leftmost gaps take what's left over.
fn write_line(margin: Str, words: [Word], padding: Padding) -> Text {
  require not words.is_empty()
  claim result == margin + spaced(words, words.size - 1, padding)

  gaps = words.size - 1
  var line: Text = margin
  line.add(words[0].text)
  for gap, word in words[1..] {
    // The line has every word up to this gap.
    invariant line == margin + spaced(words[..gap + 1], gaps, padding)

    extra = padding / gaps + Int(gap < padding % gaps)
    spec before = line.bytes
    line.push(' ')
    for added in 0..extra {
      invariant line == before + repeated_byte(' ', 1 + added)

      line.push(' ')
    }

    line.add(word.text)
  }

  line
}

spec fn span(words: [Word], space_width: Int) -> Int {
  words.sum(word => word.width) + (words.size - 1) * space_width
}

// Whether `count` words fit or are the first piece, and can end a line, and no more of them do
// both.
spec fn is_longest_line(words: [Word], count: Int, room: Int, space_width: Int) -> Bool {
  0 < count <= words.size
    and can_break(codes_of(words), count)
    and (span(words[..count], space_width) <= room or count == piece_size(codes_of(words)))
    and every more in count + 1..=words.size {
      not can_break(codes_of(words), more) or span(words[..more], space_width) > room
    }
}

spec fn share(padding: Int, gaps: Int, gap: Int) -> Int {
  claim result >= 0

  if gaps <= 0 or padding < 0 {
    0
  } else {
    padding / gaps + if gap < padding % gaps { 1 } else { 0 }
  }
}

// The padding that the first `count` gaps get.
spec fn shares(padding: Int, gaps: Int, count: Int) -> Int {
  if gaps <= 0 or padding < 0 { 0 } else { count * (padding / gaps) + min(count, padding % gaps) }
}

// What `write_line` has put after the margin once it has written these words.
spec fn spaced(words: [Word], gaps: Int, padding: Int) -> [u8] {
  if words.size == 0 { return [] }
  last = words.size - 1
  if last == 0 { return words[0].text.bytes }
  spaced(words[..last], gaps, padding)
    + repeated_byte(' ', 1 + share(padding, gaps, last - 1))
    + words[last].text.bytes
}
