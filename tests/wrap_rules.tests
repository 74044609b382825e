// Tries the rules of `wrap` and `refill` on generated texts, layouts and fonts. The helpers here
// are slow and plain, and share no code with the package.

import reflow { Layout }
import ./helpers/fonts { Font }
import ./helpers/plain_text { plain_justified, words_of }

// There are few characters, so that words often look like margins.
table Piece  | text: Str {
  letter     | "a"
  word       | "aa "
  wide       | "日"
  quote      | ">"
  dash       | "-"
  glue       | "\u{a0}"
  byte_order | "\u{feff}"
  space      | " "
  tab        | "\t"
  wide_space | "\u{3000}"
  carriage   | "\r"
  line_feed  | "\n"
  blank_line | "\n\n"
}

type LineWidth = Int where 0 <= it <= 24
type MarginPieces = List<Piece> where it.size <= 2

data Settings {
  width: LineWidth,
  prefix: MarginPieces,
  first_indent: MarginPieces,
  hanging_indent: MarginPieces,
  justify: Bool,
  font: Font,
}

fn text_of(pieces: [Piece]) -> Text { pieces.map(piece => piece.text).join("") }

fn margin_of(pieces: [Piece]) -> Text { text_of(pieces).replace("\n", "").replace("\r", "") }

fn Settings.layout(self) -> Layout {
  Layout {
    width: @width,
    prefix: margin_of(@prefix),
    first_indent: margin_of(@first_indent),
    hanging_indent: margin_of(@hanging_indent),
    justify: @justify,
  }
}

fn Settings.wrap(self, text: Str) -> List<Text> {
  reflow.wrap(text, @layout(), c => @font.char_width(c))
}

fn Settings.refill(self, text: Str) -> List<Text> {
  reflow.refill(text, @layout(), c => @font.char_width(c))
}

fn paragraphs_of(text: Str) -> List<List<Text>> {
  lines = text.split('\n').map(line => words_of(line))
  lines
    .split_where(line => line.is_empty())
    .map(paragraph => paragraph.flat_map(line => line))
    .filter(words => not words.is_empty())
}

// Tries each word on the end of the line, and measures the whole line again.
fn plain_wrap(text: Str, layout: Layout, font: Font) -> List<Text> {
  var lines = List<Text>()
  for index, paragraph in paragraphs_of(text) {
    trimmed = layout.prefix.trim_end()
    if index > 0 {
      lines.push(if font.width(trimmed) <= layout.width { trimmed } else { "" })
    }

    var margin = "{layout.prefix}{layout.first_indent}", line = List<Text>()
    for word in paragraph {
      if not line.is_empty() and font.width("{margin}{line.join(" ")} {word}") > layout.width {
        plain = "{margin}{line.join(" ")}"
        lines.push(
          if layout.justify { plain_justified(margin, line, layout.width, font) } else { plain }
        )
        margin = "{layout.prefix}{layout.hanging_indent}"
        line.clear()
      }

      line.push(word)
    }

    lines.push("{margin}{line.join(" ")}")
  }

  lines
}

test "wrapping agrees with a plain version" (pieces: List<Piece>, settings: Settings) {
  text = text_of(pieces)
  expect settings.wrap(text) == plain_wrap(text, settings.layout(), settings.font)
}

test "every word comes out once, in order and in its paragraph" (
  pieces: List<Piece>,
  settings: Settings,
) {
  text = text_of(pieces)
  bare = reflow.strip_margins(settings.wrap(text).join("\n"), settings.layout())
  expect paragraphs_of(bare) == paragraphs_of(text)
}

test "only a lone word makes a line too wide" (pieces: List<Piece>, settings: Settings) {
  lines = settings.wrap(text_of(pieces))
  bare = reflow.strip_margins(lines.join("\n"), settings.layout())
  word_counts = bare.split('\n').map(line => words_of(line).size)
  for index, line in lines {
    expect settings.font.width(line) <= settings.width or word_counts[index] == 1
  }
}

test "refilling the output changes nothing" (pieces: List<Piece>, settings: Settings) {
  text = text_of(pieces)
  for lines in [settings.wrap(text), settings.refill(text)] {
    for end in ["\n", "\r\n"] {
      expect settings.refill(lines.join(end)) == lines
      expect settings.refill(lines.join(end) + end) == lines
    }
  }
}

test "refilling to a new width is like wrapping the original" (
  pieces: List<Piece>,
  settings: Settings,
  width: LineWidth,
) {
  text = text_of(pieces)
  resized = Settings { ..settings, width }
  expect resized.refill(settings.wrap(text).join("\n")) == resized.wrap(text)
}

test "any text and margins refill to themselves" (
  text: Text,
  width: LineWidth,
  margins: [reflow.Margin; 3],
) {
  layout = Layout {
    width,
    prefix: margins[0],
    first_indent: margins[1],
    hanging_indent: margins[2],
    justify: true,
  }

  lines = reflow.wrap(text, layout, c => Int(c) % 3)
  expect reflow.refill(lines.join("\n"), layout, c => Int(c) % 3) == lines
}
