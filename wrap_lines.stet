// Decides where the lines of `wrap` end. Each takes as many words as will fit.

import ./lines { Format, fit_words, line_reads_back, padding_to_justify, write_line }
import ./terms { words_in }
import ./words { Width, Word, are_measured, codes_of }
import ./wrap_rules { body }

// Returns the lines of one paragraph.
pub fn fill(words: [Word], format: Format, char_width: pure fn(Char) -> Width) -> List<Text> {
  // Keep this a premise of the claim, and don't make it a `proved require`. An importer's release
  // would prove that again for the importer's own width function, and could only do so if that
  // function were proved never to panic. slow/importer.sh catches this mistake.
  spec is_measured = format.is_measured(char_width) and are_measured(words, char_width)
  claim if is_measured {
    format.frame().words_on(result) == codes_of(words)
      and format.frame().is_wrapped(result, char_width)
  }

  var lines = List<Text>(), done = 0
  while done < words.size {
    // `done` is 0 just for the first line, so that's the one with the first indent.
    invariant 0 <= done <= words.size and (done == 0) == lines.is_empty()
    invariant if is_measured {
      format.frame().words_on(lines) == codes_of(words[..done])
        and format.frame().is_wrapped_before(lines, codes_at(words, done), char_width)
    }

    decreases words.size - done

    (line, count) = next_line(words[done..], format, is_first: done == 0, char_width)
    lines.push(line)
    done += count
  }

  lines
}

// Returns the line that starts with these words, and how many of them it took.
fn next_line(
  words: [Word],
  format: Format,
  is_first: Bool,
  char_width: pure fn(Char) -> Width,
) -> (Text, Size) {
  require not words.is_empty()
  spec is_measured = format.is_measured(char_width) and are_measured(words, char_width)
  spec margin = if is_first { format.frame().first } else { format.frame().hanging }
  claim 1 <= result.1 <= words.size
  claim if is_measured {
    words_in(body(result.0, margin)) == codes_of(words[..result.1])
      and format.frame().is_good_line(result.0, margin, codes_at(words, result.1), char_width)
  }

  start = format.margin(is_first)
  space_width = char_width(' ')
  (count, spare) = fit_words(words, start.room, space_width)
  is_justified = format.justify and count < words.size
  padding = if is_justified { padding_to_justify(count, spare, space_width) } else { 0 }
  line = write_line(start.text, words[..count], padding)
  proof if is_measured {
    line_reads_back(line, margin, words[..count], padding, char_width)
  }

  (line, count)
}

spec fn codes_at(words: [Word], at: Int) -> List<Int>? {
  if 0 <= at < words.size { utf8_chars(words[at].text) } else { none }
}
