// Decides which words go on a line, and writes them out.

import ./words { Width, Word, measure }

// What goes before a line's words, and the room that it leaves for them, which may be negative.
pub type LineStart { margin: Text, room: i128 }

pub fn LineStart.of(
  take margin: Text,
  width: Width,
  char_width: pure fn(Char) -> Width,
) -> LineStart {
  room = width - measure(margin, char_width)
  LineStart { margin, room }
}

pub fn wrap_paragraph(
  words: [Word],
  first: LineStart,
  hanging: LineStart,
  space_width: Width,
) -> List<Text> {
  var lines = List<Text>(), done = 0
  while done < words.size {
    start = if done == 0 { first } else { hanging }
    end = done + count_for_line(words[done..], start.room, space_width)
    lines.push(write_line(start.margin, words[done..end]))
    done = end
  }

  lines
}

// Returns how many of the words go on a line that has this much room for them. The first always
// does, even if it doesn't fit.
fn count_for_line(words: [Word], room: i128, space_width: Width) -> Size {
  require not words.is_empty()

  var used = words[0].width
  for count in 1..words.size {
    used += space_width + words[count].width
    if used > room { return count }
  }

  words.size
}

// Returns the margin and then the words, with a space between each and the next.
fn write_line(margin: Str, words: [Word]) -> Text {
  var line: Text = margin
  for index, word in words {
    if index > 0 { line.push(' ') }
    line.add(word.text)
  }

  line
}
