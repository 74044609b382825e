// Wraps paragraphs to a given width, measuring characters by a function that you supply.

pub module

import ./lines { count_for_line, write_line }
import ./words { Word, first_paragraph }

// A width in any unit that you like, such as columns or printer dots.
pub type Width = words.Width

pub data Layout { width: Width }

// Fills each line with as many words as will fit, and returns the lines without line endings. A
// word that's too wide gets a line to itself. A blank line in the text ends a paragraph, and one
// blank line comes out between each paragraph and the next.
pub fn wrap(text: Str, layout: Layout, char_width: pure fn(Char) -> Width) -> List<Text> {
  space_width = char_width(' ')
  var lines = List<Text>(), rest = text
  loop {
    (words, after) = first_paragraph(rest, char_width)
    if words.is_empty() { return lines }
    if not lines.is_empty() { lines.push("") }
    lines.append(wrap_paragraph(words, layout, space_width))
    rest = after
  }
}

fn wrap_paragraph(words: [Word], layout: Layout, space_width: Width) -> List<Text> {
  var lines = List<Text>(), start = 0
  while start < words.size {
    end = start + count_for_line(words[start..], layout.width, space_width)
    lines.push(write_line(words[start..end]))
    start = end
  }

  lines
}
