// Decides which words go on a line, and writes them out.

import ./words { Width, Word, measure }

// What goes before a line's words, and the room that it leaves for them, which may be negative.
pub type LineStart { margin: Text, room: i128 }

pub fn LineStart.of(
  take margin: Text,
  width: Width,
  char_width: pure fn(Char) -> Width,
) -> LineStart {
  room = width - measure(margin, char_width)
  LineStart { margin, room }
}

pub fn wrap_paragraph(
  words: [Word],
  first: LineStart,
  hanging: LineStart,
  space_width: Width,
  justify: Bool,
) -> List<Text> {
  var lines = List<Text>(), done = 0
  while done < words.size {
    start = if done == 0 { first } else { hanging }
    end = done + count_for_line(words[done..], start.room, space_width)
    on_line = words[done..end]
    padding = if justify and end < words.size {
      spare_spaces(on_line, start.room, space_width)
    } else {
      0
    }

    lines.push(write_line(start.margin, on_line, padding))
    done = end
  }

  lines
}

// Returns how many of the words go on a line that has this much room for them. The first always
// does, even if it doesn't fit.
fn count_for_line(words: [Word], room: i128, space_width: Width) -> Size {
  require not words.is_empty()

  var used = words[0].width
  for count in 1..words.size {
    used += space_width + words[count].width
    if used > room { return count }
  }

  words.size
}

// Returns how many more spaces would fit between the words. A lone word has no gap to widen, and
// spaces that have no width can't widen one.
fn spare_spaces(words: [Word], room: i128, space_width: Width) -> Int {
  if words.size < 2 or space_width == 0 { return 0 }
  used = words.sum(word => word.width) + i128(words.size - 1) * space_width
  Int((room - used) / space_width)
}

// Returns the margin and then the words. Each gap has one space and an even share of the padding,
// and the leftmost gaps take what's left over.
fn write_line(margin: Str, words: [Word], padding: Int) -> Text {
  gaps = words.size - 1
  var line: Text = margin
  line.add(words[0].text)
  for gap, word in words[1..] {
    spaces = 1 + padding / gaps + Int(gap < padding % gaps)
    for _ in 0..spaces { line.push(' ') }
    line.add(word.text)
  }

  line
}
