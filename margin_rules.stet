// Says what's left of a text once its margins are off. It's only for the claims.

part proofs/margin_rules, proofs/round_trip

import ./reflow { Layout }
import ./terms {
  is_blank_text, is_gap_code, paragraphs_from, paragraphs_in, trimmed_bytes, words_in,
}
import ./words { Width }
import ./wrap_rules { body, frame_of }

pub spec fn starts_with_word(text: [u8]) -> Bool {
  utf8_chars(text).first() is some(code) and not is_gap_code(code)
}

// What follows the margin, or else the trimmed margin if that isn't the start of a longer word.
pub spec fn after_margin(line: [u8], margin: [u8]) -> List<u8>? {
  trimmed = trimmed_bytes(margin)
  if margin.is_prefix_of(line) {
    line[margin.size..]
  } else if trimmed.is_prefix_of(line) and not starts_with_word(line[trimmed.size..]) {
    line[trimmed.size..]
  } else {
    none
  }
}

pub spec fn bare_line(line: [u8], layout: Layout, starts_paragraph: Bool) -> List<u8> {
  indent = if starts_paragraph { layout.first_indent.bytes } else { layout.hanging_indent.bytes }
  rest = after_margin(line, layout.prefix.bytes) else return line
  after_margin(rest, indent) else rest
}

// Whether a line that follows these bare ones is the first of its paragraph.
pub spec fn is_between_paragraphs(bare: [List<u8>]) -> Bool {
  bare.size == 0 or is_blank_text(bare[bare.size - 1])
}

pub spec fn bare_lines(lines: [List<u8>], layout: Layout) -> List<List<u8>> {
  claim result.size == lines.size

  if lines.size == 0 { return [] }
  last = lines.size - 1
  before = bare_lines(lines[..last], layout)
  before + [bare_line(lines[last], layout, is_between_paragraphs(before))]
}

pub spec fn bare_text(text: [u8], layout: Layout) -> List<u8> {
  bare_lines(text.parts('\n'), layout).join("\n")
}

pub spec fn visible(text: [u8]) -> List<Int> {
  utf8_chars(text).filter(code => not is_gap_code(code))
}

// Whether `bare` is the end of the line, and all that it lacks apart from whitespace is nothing,
// the prefix, or the prefix and one indent. This doesn't depend on how a margin is recognized.
pub spec fn lost_only_margins(line: [u8], bare: [u8], layout: Layout) -> Bool {
  opaque

  if bare.size > line.size or line[line.size - bare.size..] != bare { return false }
  lost = visible(line[..line.size - bare.size])
  prefix = visible(layout.prefix)
  lost == []
    or lost == prefix
    or lost == prefix + visible(layout.first_indent)
    or lost == prefix + visible(layout.hanging_indent)
}

pub spec fn lines_lost_only_margins(text: [u8], bare: [u8], layout: Layout) -> Bool {
  before = text.parts('\n')
  after = bare.parts('\n')
  after.size == before.size
    and every i in 0..before.size { lost_only_margins(before[i], after[i], layout) }
}
