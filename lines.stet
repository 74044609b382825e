// Measures and writes one line, for `wrap` and for a mail alike. Where a line ends is decided in
// wrap_lines.stet and mail_lines.stet.

part proofs/lines

import ./fill_rules { padding_for }
import ./terms { is_gap_code, is_word, spaces, spread, unpadded_width, width_of, words_in }
import ./words { Width, Word, are_measured, codes_of, measure }
import ./wrap_rules { Frame, body, is_evenly_spaced, padding_of }

// A number of spaces that justifying adds to a line.
pub type Padding = Int where 0 <= it

// The width that a margin leaves for words. It's negative if the margin alone is too wide.
pub type Room = i128 where -(1 << 120) <= it < 1 << 63

// All that goes before a line's words. It's measured once, however many lines have it.
pub data LineStart { text: Text, room: Room }

fn LineStart.of(take text: Text, width: Width, char_width: pure fn(Char) -> Width) -> LineStart {
  room = width - measure(text, char_width)
  LineStart { text, room }
}

// How the lines of a paragraph are laid out.
pub data Format { first: LineStart, hanging: LineStart, width: Width, justify: Bool }

// `first` goes before the words of the first line, and `hanging` before those of the others.
pub fn Format.new(
  take first: Text,
  take hanging: Text,
  width: Width,
  justify: Bool,
  char_width: pure fn(Char) -> Width,
) -> Format {
  claim result.frame()
    == Frame { first: (old first).bytes, hanging: (old hanging).bytes, width, justify }
  claim result.is_measured(char_width)

  Format {
    first: LineStart.of(first, width, char_width),
    hanging: LineStart.of(hanging, width, char_width),
    width,
    justify,
  }
}

pub spec fn Format.frame(self) -> Frame {
  Frame { first: @first.text.bytes, hanging: @hanging.text.bytes, width: @width, justify: @justify }
}

pub spec fn Format.is_measured(self, char_width: fn(Char) -> Width) -> Bool {
  @first.room == @width - width_of(utf8_chars(@first.text), char_width)
    and @hanging.room == @width - width_of(utf8_chars(@hanging.text), char_width)
}

pub fn Format.margin(self, is_first: Bool) -> read LineStart {
  if is_first { @first } else { @hanging }
}

// Returns how many of the words fit in the room, and how much of it they leave. The first word is
// always taken, and leaves nothing if it doesn't fit.
pub fn fit_words(words: [Word], room: Room, space_width: Width) -> (Size, Width) {
  require not words.is_empty()

  // `stet add` can only use this bound to clear a caller's guards if it names `result` itself.
  claim 1 <= result.0 <= words.size

  spec count = result.0
  spec unpadded = span(words[..count], space_width)
  claim count == 1 or unpadded <= room
  claim count == words.size or unpadded + space_width + words[count].width > room
  claim result.1 == max(room - unpadded, 0)

  var spare: i128 = room - words[0].width, taken = 1
  while taken < words.size and space_width + words[taken].width <= spare {
    invariant 1 <= taken <= words.size and spare == room - span(words[..taken], space_width)

    spare -= space_width + words[taken].width
    taken += 1
  }

  (taken, Int(max(spare, 0)))
}

// Returns how many spaces it takes to justify a line of `count` words that has `spare` room left.
pub fn padding_to_justify(count: Size, spare: Width, space_width: Width) -> Padding {
  claim result == padding_for(count, is_justified: true, spare, space_width)

  // A lone word has no gap to widen, and spaces that have no width can't widen one.
  if count > 1 and space_width > 0 { spare / space_width } else { 0 }
}

// Returns the margin and then the words. Each gap has one space and an even share of the padding,
// and the leftmost gaps take what's left over.
pub fn write_line(margin: Str, words: [Word], padding: Padding) -> Text {
  require not words.is_empty()
  claim result == margin + spaced(words, words.size - 1, padding)

  gaps = words.size - 1
  var line: Text = margin
  line.add(words[0].text)
  for gap, word in words[1..] {
    // The line has every word up to this gap.
    invariant line == margin + spaced(words[..gap + 1], gaps, padding)

    extra = padding / gaps + Int(gap < padding % gaps)
    spec before = line.bytes
    line.push(' ')
    for added in 0..extra {
      invariant line == before + repeated_byte(' ', 1 + added)

      line.push(' ')
    }

    line.add(word.text)
  }

  line
}

// The width of these words with one space between each two.
pub spec fn span(words: [Word], space_width: Int) -> Int {
  words.sum(word => word.width) + (words.size - 1) * space_width
}

spec fn share(padding: Int, gaps: Int, gap: Int) -> Int {
  claim result >= 0

  if gaps <= 0 or padding < 0 {
    0
  } else {
    padding / gaps + if gap < padding % gaps { 1 } else { 0 }
  }
}

// The padding that the first `count` gaps get.
spec fn shares(padding: Int, gaps: Int, count: Int) -> Int {
  if gaps <= 0 or padding < 0 { 0 } else { count * (padding / gaps) + min(count, padding % gaps) }
}

// What `write_line` has put after the margin once it has written these words.
pub spec fn spaced(words: [Word], gaps: Int, padding: Int) -> [u8] {
  if words.size == 0 { return [] }
  last = words.size - 1
  if last == 0 { return words[0].text.bytes }
  spaced(words[..last], gaps, padding)
    + repeated_byte(' ', 1 + share(padding, gaps, last - 1))
    + words[last].text.bytes
}
