// Tries `strip_margins` and `refill` on generated texts whose margins have been trimmed, changed or
// lost on the way. The plain version here follows NOTES.md, and shares no code with the package.

import reflow { Layout }

// These are also the pieces of the words, so that a word often looks like a margin.
table Sign   | text: Str {
  nothing    | ""
  quote      | ">"
  dash       | "-"
  wide_quote | "＞"
  nested     | "> >"
  inset      | " -"
  glued      | ">\u{a0}"
}

table Gap    | text: Str {
  space      | " "
  nothing    | ""
  two_spaces | "  "
  tab        | "\t"
  wide_space | "\u{3000}"
}

table Ending | text: Str {
  line_feed  | "\n"
  both       | "\r\n"
}

data SentMargin { sign: Sign, gap: Gap }

// What's left of a margin when the text arrives.
type Fate = intact | with_gap(Gap) | lost

fn SentMargin.after(self, fate: Fate) -> Text {
  match fate {
    :intact => "{@sign.text}{@gap.text}"
    :with_gap(gap) => "{@sign.text}{gap.text}"
    :lost => ""
  }
}

type LineWidth = Int where 0 <= it <= 24

data Style { width: LineWidth, prefix: SentMargin, first: SentMargin, hanging: SentMargin }

fn Style.layout(self) -> Layout {
  Layout {
    width: @width,
    prefix: @prefix.after(:intact),
    first_indent: @first.after(:intact),
    hanging_indent: @hanging.after(:intact),
  }
}

type Body = List<(Sign, Gap)> where it.size <= 2

// A line may have the indent that belongs to the other place in a paragraph.
data Line { prefix: Fate, has_first_indent: Bool, indent: Fate, body: Body, ending: Ending }

fn Style.text_of(self, lines: [Line]) -> Text {
  var received = ""
  for line in lines {
    indent = if line.has_first_indent { @first } else { @hanging }
    body = line.body.map(((sign, gap)) => "{sign.text}{gap.text}").join("")
    received.add("{@prefix.after(line.prefix)}{indent.after(line.indent)}{body}{line.ending.text}")
  }

  received
}

fn is_gap(c: Char) -> Bool { c is ' ' | '\t' | '\r' | '\u{3000}' }

fn without_margin(line: [Char], margin: Str) -> List<Char>? {
  var wanted = margin.char_list()
  if line.starts_with(wanted) { return copy line[wanted.size..] }

  while wanted.last() is some(c) and is_gap(c) { _ = wanted.pop() }
  if not line.starts_with(wanted) { return none }
  if line.size > wanted.size and not is_gap(line[wanted.size]) { return none }
  copy line[wanted.size..]
}

fn plain_strip(text: Str, layout: Layout) -> Text {
  var lines = List<List<Char>>()
  for written in text.split('\n') {
    starts_paragraph = lines.is_empty() or lines[lines.size - 1].all(is_gap)
    indent = if starts_paragraph { layout.first_indent } else { layout.hanging_indent }

    var line = written.char_list()
    if without_margin(line, layout.prefix) is some(rest) {
      line = without_margin(rest, indent) else rest
    }

    lines.push(line)
  }

  lines.map(line => line.map(c => "{c}").join("")).join("\n")
}

test "stripping and refilling agree with a plain version" (style: Style, lines: List<Line>) {
  layout = style.layout()
  whole = style.text_of(lines)
  for received in [whole[..], whole.trim_end()] {
    bare = plain_strip(received, layout)
    expect reflow.strip_margins(received, layout) == bare
    expect reflow.refill(received, layout, _ => 1) == reflow.wrap(bare, layout, _ => 1)
  }
}

type WordCount = Int where 0 <= it <= 2

// This needs no plain version, since it knows what the sender wrote. Its words are numbered, so
// none can be taken for a margin.
test "a damaged prefix costs no word or paragraph break, and adds none" (
  prefix: SentMargin,
  width: LineWidth,
  lines: List<(Fate, WordCount, Ending)>,
) {
  var sent = "", received = ""
  for number, (fate, word_count, ending) in lines {
    words = "w{number} ".repeat(word_count)
    sent.add("{words}\n")

    // A sign that has run into the first word is a part of it.
    runs_into_word = fate == :with_gap(:nothing) and word_count > 0
    received.add("{prefix.after(if runs_into_word { :intact } else { fate })}{words}{ending.text}")
  }

  layout = Layout { width, prefix: prefix.after(:intact) }
  expect reflow.refill(received, layout, _ => 1) == reflow.wrap(sent, layout, _ => 1)
}
