// Reads a mail as quoted blocks, and writes each one afresh.

import ./lines { Filler }
import ./margins { without_trailing_gap }
import ./words { Width, Word, cut_run, first_paragraph, is_marker }

// A blank line doesn't end a signature, so one that's inside it has the kind `signature`.
pub type Kind = blank | signature | code | item | prose

// A blank or kept line, or all the lines of an item or a paragraph.
pub data Block {
  depth: Size,
  kind: Kind,
  kept: Str,          // A kept line's text, or the whitespace before an item's marker.
  words: List<Word>,  // Only an item or a paragraph has any. An item's first is its marker.
}

fn Block.is_blank(self) -> Bool { @kept.is_empty() and @words.is_empty() }

pub fn read(text: Str, char_width: pure fn(Char) -> Width) -> List<Block> {
  from text

  var blocks = List<Block>(), rest = text
  while not rest.is_empty() {
    (line, after) = cut_line(rest)
    add_line(edit blocks, line, char_width)
    rest = after
  }

  while blocks.last() is some(last) and last.depth == 0 and last.is_blank() { _ = blocks.pop() }

  blocks
}

// `Str.lines` would drop a byte order mark, which is part of a word here.
fn cut_line(text: Str) -> (Str, Str) {
  (line, after) = text.cut('\n')
  if after is some(rest) { (line.trim_suffix("\r"), rest) } else { (line, "") }
}

fn add_line(edit blocks: List<Block>, line: Str, char_width: pure fn(Char) -> Width) {
  from line

  (depth, text) = cut_marks(line)
  above: Kind = if blocks.last() is some(last) and last.depth == depth { last.kind } else { :blank }
  block = Block.of(depth, text, above, char_width)
  if block.kind is :prose and above is :item | :prose {
    blocks[blocks.size - 1].words.append(block.words)
  } else {
    blocks.push(block)
  }
}

// Reads one line's text. `above` is the kind of the block before it, or `blank` after a change of
// depth.
fn Block.of(depth: Size, text: Str, above: Kind, char_width: pure fn(Char) -> Width) -> Block {
  from text

  if text == "-- " {
    return Block { depth, kind: :signature, kept: text, words: [] }
  }

  kept = without_trailing_gap(text)
  if above is :signature { return Block { depth, kind: :signature, kept, words: [] } }
  if kept.is_empty() { return Block { depth, kind: :blank, kept, words: [] } }

  (indent, _) = cut_run(text, of_gaps: true)
  if not is_shallow(indent) and above is not :item {
    return Block { depth, kind: :code, kept, words: [] }
  }

  (words, _) = first_paragraph(text, char_width)
  if is_marker(words[0].text) {
    Block { depth, kind: :item, kept: indent, words }
  } else {
    Block { depth, kind: :prose, kept: "", words }
  }
}

// Returns a line's depth and its text.
fn cut_marks(line: Str) -> (Size, Str) {
  var depth = 0, text = line
  while after_mark(text) is some(rest) {
    depth += 1
    text = rest
  }

  (depth, text)
}

fn after_mark(text: Str) -> Str? {
  (indent, unindented) = cut_run(text, of_gaps: true)
  if not is_shallow(indent) { return none }
  rest = try unindented.strip_prefix(">")
  rest.trim_prefix(" ")
}

fn is_shallow(indent: Str) -> Bool { indent is "" | " " | "  " | "   " }

pub fn Block.lines(
  self,
  width: Width,
  char_width: pure fn(Char) -> Width,
  justify: Bool,
  as_reply: Bool,
) -> List<Text> {
  marks = "> ".repeat(@depth + Int(as_reply))
  match @kind {
    :blank | :signature | :code => [
      if @kept.is_empty() { marks.trim_suffix(" ") } else { "{marks}{@kept}" },
    ]
    :item => {
      marker = @words[0].text
      if @words.size == 1 { return ["{marks}{@kept}{marker}"] }

      // As part of the margin, the marker can't be left alone on its line or have its gap widened.
      first = "{marks}{@kept}{marker} "
      hanging = "{marks}{@kept}{" ".repeat(marker.size + 1)}"
      Filler.for_mail(first, hanging, width, justify, char_width).fill(@words[1..], char_width)
    }
    :prose => Filler.for_mail(marks, marks, width, justify, char_width).fill(@words, char_width)
  }
}
