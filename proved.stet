// This file is only here for its proofs, and the package's users can't import it.

import ./reflow { Layout, Width }

pub data Font { char_width: fn(Char) -> Width }

// A function's claims are only proved for the closures that it's given. A stored function could be
// any, so these calls have the claims of `wrap` and `refill` proved for every way of measuring.
pub fn wrap_in_any_font(text: Str, layout: Layout, font: Font) -> List<Text> {
  reflow.wrap(text, layout, font.char_width)
}

pub fn refill_in_any_font(text: Str, layout: Layout, font: Font) -> List<Text> {
  reflow.refill(text, layout, font.char_width)
}
