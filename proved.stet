// This file is only here for its proofs, and the package's users can't import it.

import ./fill_rules { Style }
import ./mail_rules
import ./margin_rules { bare_text }
import ./reflow { Layout, Width }
import ./terms { codes_by_line, paragraphs_in }
import ./wrap_rules

// How a caller makes one text of some lines.
pub data Endings { has_carriage_return: Bool, ends_last_line: Bool }

// Refilling the output with the same settings changes nothing, whether it came from `wrap` or from
// `refill`.
fn refilling_changes_nothing(
  text: Str,
  layout: Layout,
  endings: Endings,
  char_width: pure fn(Char) -> Width,
) -> Bool {
  claim result

  bare = reflow.strip_margins(text, layout)
  wrapped = reflow.wrap(text, layout, char_width)
  refilled = reflow.refill(text, layout, char_width)
  wrapped_again = reflow.refill(text_of(wrapped, endings), layout, char_width)
  refilled_again = reflow.refill(text_of(refilled, endings), layout, char_width)
  proof margin_rules.text_strips_back(
    wrapped,
    endings.between(),
    endings.last(),
    text,
    layout,
    char_width,
  )
  proof margin_rules.text_strips_back(
    refilled,
    endings.between(),
    endings.last(),
    bare,
    layout,
    char_width,
  )
  proof wrap_rules.only_one_wrapping(wrapped_again, wrapped, layout, char_width)
  proof wrap_rules.only_one_wrapping(refilled_again, refilled, layout, char_width)
  wrapped_again == wrapped and refilled_again == refilled
}

// Wrapping loses nothing that refilling needs. With the same margins, but any other width, font or
// justification, refilling the lines is like wrapping the original text.
fn refilling_is_like_wrapping(
  text: Str,
  layout: Layout,
  width: Width,
  justify: Bool,
  endings: Endings,
  old_char_width: pure fn(Char) -> Width,
  char_width: pure fn(Char) -> Width,
) -> Bool {
  claim result

  lines = reflow.wrap(text, layout, old_char_width)
  written = text_of(lines, endings)
  resized = Layout { ..layout, width, justify }
  refilled = reflow.refill(written, resized, char_width)
  wrapped = reflow.wrap(text, resized, char_width)
  proof margin_rules.text_strips_back(
    lines,
    endings.between(),
    endings.last(),
    text,
    layout,
    old_char_width,
  )
  proof wrap_rules.only_one_wrapping(refilled, wrapped, resized, char_width)
  refilled == wrapped
}

// How a text was wrapped or spaced makes no difference. Only the words of its paragraphs do.
fn only_paragraphs_matter(
  a: Str,
  b: Str,
  layout: Layout,
  char_width: pure fn(Char) -> Width,
) -> Bool {
  claim if paragraphs_in(a) == paragraphs_in(b) { result }

  a_lines = reflow.wrap(a, layout, char_width)
  b_lines = reflow.wrap(b, layout, char_width)
  prove if paragraphs_in(a) == paragraphs_in(b) { a_lines == b_lines } by {
    wrap_rules.only_one_wrapping(a_lines, b_lines, layout, char_width)
  }

  a_lines == b_lines
}

// Refilling a refilled mail or a reply with the same settings, and without quoting it again,
// changes nothing.
fn refilling_a_mail_changes_nothing(
  text: Str,
  width: Width,
  justify: Bool,
  as_reply: Bool,
  short_limit: Width,
  endings: Endings,
  char_width: pure fn(Char) -> Width,
) -> Bool {
  claim result

  lines = reflow.refill_mail(text, width, char_width, justify, as_reply, short_limit)
  again = reflow.refill_mail(
    text_of(lines, endings),
    width,
    char_width,
    justify,
    as_reply: false,
    short_limit,
  )
  proof mail_rules.mail_has_the_same_parts(
    lines,
    endings.between(),
    endings.last(),
    text,
    as_reply,
    Style { width, justify, short_limit },
    char_width,
  )
  proof terms.same_codes_same_lines(again, lines)
  again == lines
}

fn Endings.between(self) -> Str {
  if @has_carriage_return { "\r\n" } else { "\n" }
}

fn Endings.last(self) -> Str {
  if @ends_last_line { @between() } else { "" }
}

fn text_of(lines: [Text], endings: Endings) -> Text {
  lines.join(endings.between()) + endings.last()
}

pub data Font { char_width: fn(Char) -> Width }

// A function's claims are only proved for the closures that it's given. A stored function could be
// any, so these calls have the claims above, and those in reflow.stet, proved for every way of
// measuring.
pub fn in_any_font(
  text: Str,
  other_text: Str,
  layout: Layout,
  width: Width,
  justify: Bool,
  as_reply: Bool,
  short_limit: Width,
  endings: Endings,
  font: Font,
  old_font: Font,
) {
  _ = reflow.wrap(text, layout, font.char_width)
  _ = reflow.refill(text, layout, font.char_width)
  _ = reflow.refill_mail(text, width, font.char_width, justify, as_reply, short_limit)
  _ = refilling_changes_nothing(text, layout, endings, font.char_width)
  _ = refilling_is_like_wrapping(
    text, layout, width, justify, endings, old_font.char_width, font.char_width,
  )
  _ = refilling_a_mail_changes_nothing(
    text, width, justify, as_reply, short_limit, endings, font.char_width,
  )
  _ = only_paragraphs_matter(text, other_text, layout, font.char_width)
}
