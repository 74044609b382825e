// Decides which words go on a line, and writes them out.

import ./words { Width, Word }

// Returns how many of the words go on a line that has this much room for them. The first always
// does, even if it doesn't fit.
pub fn count_for_line(words: [Word], room: i128, space_width: Width) -> Size {
  require not words.is_empty()

  var used = words[0].width
  for count in 1..words.size {
    used += space_width + words[count].width
    if used > room { return count }
  }

  words.size
}

// Returns the words with a space between each and the next.
pub fn write_line(words: [Word]) -> Text {
  var line = ""
  for index, word in words {
    if index > 0 { line.push(' ') }
    line.add(word.text)
  }

  line
}
