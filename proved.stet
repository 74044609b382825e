// This file is only here for its proofs, and the package's users can't import it.

import ./reflow { Layout, Width }
import ./rules
import ./terms { paragraphs_in }

pub data Font { char_width: fn(Char) -> Width }

// A function's claims are only proved for the closures that it's given. A stored function could be
// any, so these calls have the claims of `wrap` and `refill` proved for every way of measuring.
pub fn wrap_in_any_font(text: Str, layout: Layout, font: Font) -> List<Text> {
  reflow.wrap(text, layout, font.char_width)
}

pub fn refill_in_any_font(text: Str, layout: Layout, font: Font) -> List<Text> {
  reflow.refill(text, layout, font.char_width)
}

// How a text was wrapped or spaced makes no difference. Only the words of its paragraphs do.
fn only_paragraphs_matter(
  a: Str,
  b: Str,
  layout: Layout,
  char_width: pure fn(Char) -> Width,
) -> Bool {
  claim if paragraphs_in(a) == paragraphs_in(b) { result }

  a_lines = reflow.wrap(a, layout, char_width)
  b_lines = reflow.wrap(b, layout, char_width)
  prove if paragraphs_in(a) == paragraphs_in(b) { a_lines == b_lines } by {
    rules.only_one_wrapping(a_lines, b_lines, layout, char_width)
  }

  a_lines == b_lines
}

pub fn only_paragraphs_matter_in_any_font(a: Str, b: Str, layout: Layout, font: Font) -> Bool {
  only_paragraphs_matter(a, b, layout, font.char_width)
}
