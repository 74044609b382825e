// Wraps paragraphs to a given width, measuring characters by a function that you supply.

pub module

must not panic

import ./clean_rules { clean_lines_in, is_clean_line, is_line_break_code }
import ./cleaning
import ./fill_rules { Style }
import ./lines { Format }
import ./mail
import ./mail_rules { parts_of, parts_to_write, quoted_words, words_at_depth, written }
import ./margin_rules { bare_text }
import ./margins
import ./terms { codes_by_line, paragraphs_in, size_of, width_of, words_in }
import ./words { first_paragraph, measure }
import ./wrap_lines
import ./wrap_rules

// A width in any unit that you like, such as columns or printer dots.
pub type Width = words.Width

// Text that goes before a line's words. It's written just as it is, and counts toward the width.
pub type Margin = Text where not it.has('\n') and not it.has('\r'), "can't have a line break"

// A line is the prefix, then an indent, and then its words.
pub data Layout {
  width: Width,
  prefix: Margin = "",
  first_indent: Margin = "",    // For the first line of each paragraph.
  hanging_indent: Margin = "",  // For its other lines.
  justify: Bool = false,        // Widens the gaps with spaces, on all but a paragraph's last line.
}

// Fills each line with as many words as will fit, and returns the lines without line endings. A
// word that's too wide gets a line to itself. A blank line in the text ends a paragraph, and one
// blank line comes out between each paragraph and the next.
pub fn wrap(text: Str, layout: Layout, char_width: pure fn(Char) -> Width) -> List<Text> {
  // Every word comes out intact, once and in order.
  claim wrap_rules.words_of(result, layout) == words_in(utf8_chars(text))

  // Paragraphs are never joined or split, and the only blank lines are one between each two.
  claim wrap_rules.words_by_paragraph(result, layout) == paragraphs_in(text)

  // A blank line is the trimmed prefix, or is empty if that's too wide.
  claim wrap_rules.are_separated(result, layout, char_width)

  // No line has a line break in it.
  claim every line in result { wrap_rules.is_one_line(line) }

  // No line is too wide, unless it has just one word.
  claim every line in result { wrap_rules.fits(line, layout, char_width) }

  // Each line has the right margin, and is as full as it can be. Its gaps are spaces, and are only
  // padded to justify it.
  claim wrap_rules.are_wrapped(result, layout, char_width)

  claim terminates

  first = "{layout.prefix}{layout.first_indent}"
  hanging = "{layout.prefix}{layout.hanging_indent}"
  format = Format(first, hanging, layout.width, layout.justify, char_width)
  prove format.frame() == wrap_rules.frame_of(layout)
  separator = blank_line(layout, char_width)

  var lines = List<Text>(), rest = text
  proof wrap_rules.one_paragraph(lines, layout, char_width)
  loop {
    invariant wrap_rules.words_of(lines, layout) + words_in(utf8_chars(rest))
      == words_in(utf8_chars(text))
    invariant wrap_rules.words_by_paragraph(lines, layout) + paragraphs_in(rest)
      == paragraphs_in(text)
    invariant wrap_rules.are_separated(lines, layout, char_width)
    invariant every line in lines { wrap_rules.is_one_line(line) }
    invariant every line in lines { wrap_rules.fits(line, layout, char_width) }
    invariant wrap_rules.are_wrapped(lines, layout, char_width)
    decreases rest.size

    (words, after) = first_paragraph(rest, char_width)
    if words.is_empty() { return lines }

    paragraph = wrap_lines.fill(words, format, char_width)
    proof wrap_rules.one_paragraph(paragraph, layout, char_width)
    proof wrap_rules.around_blank_line(lines, separator, paragraph, layout, char_width)
    if not lines.is_empty() { lines.push(separator) }
    lines.append(paragraph)
    rest = after
  }
}

// Wraps afresh a text whose lines already have the layout's prefix and indents. To change those,
// pass `wrap` the result of `strip_margins` with the old layout.
pub fn refill(text: Str, layout: Layout, char_width: pure fn(Char) -> Width) -> List<Text> {
  // Every word that follows the margins comes out, by all the rules of `wrap`.
  claim wrap_rules.is_wrapping_of(result, bare_text(text, layout), layout, char_width)

  claim terminates

  wrap(strip_margins(text, layout), layout, char_width)
}

// Takes the layout's prefix and indent off each line, once, and keeps the line endings. A line that
// lacks the prefix is left whole, and one that only lacks the indent just loses the prefix.
pub fn strip_margins(text: Str, layout: Layout) -> Text {
  claim result == bare_text(text, layout)

  // No line is added or dropped, and none loses more than one prefix and one indent.
  claim margin_rules.lines_lost_only_margins(text, result, layout)

  proof margin_rules.text_loses_only_margins(text, layout)
  margins.strip(text, layout)
}

// Refills a whole mail, and returns the lines without line endings. Each depth of quoting is filled
// by itself. With `as_reply`, every line is quoted once more. The break after a line stays if its
// words are narrower than `short_limit`. Byte order marks are dropped first, and stray line breaks
// and loose no-break spaces are read as spaces. README.md has the rules.
pub fn refill_mail(
  text: Str,
  width: Width,
  char_width: pure fn(Char) -> Width,
  justify: Bool = false,
  as_reply: Bool = false,
  short_limit: Width = 0,
) -> List<Text> {
  spec style = Style { width, justify, short_limit }
  spec parts = parts_to_write(text, as_reply)

  // The lines are just those that the rules give.
  claim codes_by_line(result) == written(parts, style, char_width)

  // Nobody is given another person's words.
  claim words_at_depth(codes_by_line(result))
    == quoted_words(words_at_depth(clean_lines_in(text)), as_reply)

  // No line is too wide, unless it's blank or kept, or has just one unbreakable piece.
  claim mail_rules.all_fit(codes_by_line(result), width, char_width)

  // No line holds a character that a viewer might end it at, and show the rest unquoted.
  claim every line in codes_by_line(result) { not line.any(is_line_break_code) }

  // No byte order mark or no-break space is left where it could hide a quote or a blank line.
  claim every line in codes_by_line(result) { is_clean_line(line) }

  // A small mail can't give a huge result. Only justifying, to the caller's width, adds more.
  claim if not justify { size_of(codes_by_line(result)) <= 50 * utf8_chars(text).size }

  // With a limit of 0, the sender's lines make no difference to how words are filled.
  claim if short_limit == 0 {
    codes_by_line(result) == parts.flat_map(each => each.plain_lines(style, char_width))
  }

  // Read back, the result still has the break after each short line.
  spec read_back = parts_of(codes_by_line(result))
  claim read_back.size == parts.size and every at in 0..parts.size {
    parts[at].keeps_short_breaks(read_back[at], style, char_width)
  }

  // A paragraph of short lines that all fit comes out line for line.
  claim every at in 0..parts.size {
    if parts[at].has_only_short_lines(style, char_width) {
      (written(parts[..at], style, char_width) + parts[at].line_for_line()).is_prefix_of(
        codes_by_line(result)
      )
    }
  }

  claim terminates

  proof mail_rules.rules_hold(text, as_reply, style, char_width)
  proof mail_rules.mail_is_written_clean(text, as_reply, style, char_width)
  proof if not justify { mail_rules.mail_is_small(text, as_reply, style, char_width) }
  proof mail_rules.parts_keep_promises(parts, style, char_width)
  sent_lines = cleaning.clean_lines(text)
  var lines = List<Text>()
  for done, block in mail.read(sent_lines, as_reply, char_width) {
    invariant done <= parts.size
      and codes_by_line(lines) == written(parts[..done], style, char_width)

    prove parts[done] == block.part()
    lines.append(block.lines(width, char_width, justify, short_limit))
  }

  lines
}

// The line between two paragraphs has the prefix without its trailing spaces, tabs and form feeds.
// But only a word may make a line too wide, so it's left empty if even that doesn't fit.
fn blank_line(layout: Layout, char_width: pure fn(Char) -> Width) -> Str {
  claim result == wrap_rules.separator_of(layout, char_width)
  claim result.size <= layout.prefix.size and wrap_rules.is_one_line(result)
  claim width_of(utf8_chars(result), char_width) <= layout.width

  trimmed = layout.prefix.trim_end()
  if measure(trimmed, char_width) <= layout.width { trimmed } else { "" }
}
