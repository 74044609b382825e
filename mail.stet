// Reads a mail as quoted blocks, and writes each one afresh.

import ./fill_rules { Style }
import ./lines { Format }
import ./mail_lines { Body, Passage }
import ./mail_rules {
  Part, after_first_mark, depth_of, has_mark, is_shallow_indent, part_of, quoted_parts, text_of,
  with_line, without_blank_end,
}
import ./rules
import ./terms { codes_by_line, width_of, words_in }
import ./words {
  TextWidth, Width, are_measured, codes_of, cut_run, first_paragraph, is_marker, measure,
  without_trailing_gap,
}

// Each filled line repeats its marks and its item's indent, so a line with more is kept as code.
// Otherwise a small mail could use up memory.
const max_filled_depth = 30
const max_item_indent = 30

// A blank line doesn't end a signature, so one that's inside it has the kind `signature`.
pub type Kind = blank | signature | code | item | prose

// A blank or kept line, or all the lines of an item or a paragraph.
pub data Block {
  depth: Size,  // It counts the mark that a reply adds.
  kind: Kind,
  kept: Str = "",  // A kept line's text, or the whitespace before an item's marker.
  marker: Str = "",
  body: Body = Body.of_line([]),
}

pub spec fn Block.part(self) -> Part {
  marker = if @kind is :item { [utf8_chars(@marker)] } else { List<List<Int>>() }
  Part {
    depth: @depth,
    kind: @kind,
    kept: utf8_chars(@kept),
    words: marker + codes_of(@body.words),
    breaks: @body.breaks,
  }
}

pub spec fn as_parts(blocks: [Block]) -> List<Part> { blocks.map(block => block.part()) }

pub spec fn Block.is_measured(self, char_width: fn(Char) -> Width) -> Bool {
  are_measured(@body.words, char_width) and @marker.size == utf8_chars(@marker).size
}

fn Block.is_blank(self) -> Bool {
  claim result == (@part().kept.size == 0 and @part().words.size == 0)

  @kind is not :item and @kept.is_empty() and @body.words.is_empty()
}

pub fn read(lines: [Text], as_reply: Bool, char_width: pure fn(Char) -> Width) -> List<Block> {
  from lines
  spec parts = quoted_parts(codes_by_line(lines), as_reply)

  // As a `proved require`, this would make each importer prove that its function never panics.
  spec are_lines = every line in lines { not line.has('\n') }
  claim if are_lines { as_parts(result) == without_blank_end(parts, as_reply) }
  claim every block in result { block.is_measured(char_width) }

  var blocks = List<Block>()
  for done, line in lines {
    invariant if are_lines {
      as_parts(blocks) == quoted_parts(codes_by_line(lines[..done]), as_reply)
    }

    add_line(edit blocks, line, as_reply, char_width)
  }

  while blocks.last() is some(last) and last.depth == Int(as_reply) and last.is_blank() {
    invariant if are_lines {
      without_blank_end(as_parts(blocks), as_reply) == without_blank_end(parts, as_reply)
    }

    decreases blocks.size

    _ = blocks.pop()
  }

  blocks
}

fn add_line(
  edit blocks: List<Block>,
  line: Str,
  as_reply: Bool,
  char_width: pure fn(Char) -> Width,
) {
  from line
  claim if not line.has('\n') {
    as_parts(blocks) == with_line(as_parts(old blocks), utf8_chars(line), as_reply)
  }

  claim if every block in old blocks { block.is_measured(char_width) } {
    every block in blocks { block.is_measured(char_width) }
  }

  (sent_depth, text) = cut_marks(line)
  depth = sent_depth + Int(as_reply)
  above: Kind = if blocks.last() is some(last) and last.depth == depth { last.kind } else { :blank }
  block = Block.of(depth, text, above, char_width)
  spec before = as_parts(blocks)
  if block.kind is :prose and above is :item | :prose {
    spec end = before.size - 1
    spec longer = before[end].with_words(block.part().words)
    blocks[blocks.size - 1].body.add_line(block.body.words)
    prove line.has('\n') or blocks[end].part() == longer
  } else {
    blocks.push(block)
  }
}

// Reads one line's text. `above` is the kind of the block before it, or `blank` after a change of
// depth.
fn Block.of(depth: Size, text: Str, above: Kind, char_width: pure fn(Char) -> Width) -> Block {
  from text
  claim if not text.has('\n') { result.part() == part_of(depth, utf8_chars(text), above) }
  claim result.is_measured(char_width) and result.body.breaks.is_empty()
  claim if result.kind is :prose and not text.has('\n') { result.body.words.size > 0 }

  proof terms.ascii_is_its_bytes(text)
  prove (text == "-- ") == mail_rules.is_dashes(utf8_chars(text))
  if text == "-- " { return Block { depth, kind: :signature, kept: text } }
  if above is :signature { return Block.kept_line(depth, :signature, text) }

  (indent, unindented) = cut_run(text, of_gaps: true)
  proof mail_rules.indent_is(utf8_chars(indent), utf8_chars(unindented))
  proof mail_rules.blank_is_trimmed_away(utf8_chars(text))
  if unindented.is_empty() { return Block { depth, kind: :blank } }
  if depth > max_filled_depth or (not is_shallow(indent) and above is not :item) {
    return Block.kept_line(depth, :code, text)
  }

  (first_word, rest) = cut_run(unindented, of_gaps: false)
  proof mail_rules.first_word_is(utf8_chars(indent), utf8_chars(first_word), utf8_chars(rest))
  prove words_in(utf8_chars(text)) == [utf8_chars(first_word)] + words_in(utf8_chars(rest))
  prove text.has('\n') or not rest.has('\n')
  if is_marker(first_word) {
    proof utf8_chars_size(indent)
    if indent.char_count() > max_item_indent { return Block.kept_line(depth, :code, text) }

    proof terms.ascii_is_its_bytes(first_word)
    (words, _) = first_paragraph(rest, char_width)
    prove text.has('\n') or codes_of(words) == words_in(utf8_chars(rest))
    Block { depth, kind: :item, kept: indent, marker: first_word, body: Body.of_line(words) }
  } else {
    (words, _) = first_paragraph(text, char_width)
    prove text.has('\n') or codes_of(words) == words_in(utf8_chars(text))
    Block { depth, kind: :prose, body: Body.of_line(words) }
  }
}

fn Block.kept_line(depth: Size, kind: Kind, text: Str) -> Block {
  Block { depth, kind, kept: without_trailing_gap(text) }
}

// Returns a line's depth and its text.
fn cut_marks(line: Str) -> (Size, Str) {
  claim result.0 == depth_of(utf8_chars(line)) and utf8_chars(result.1) == text_of(utf8_chars(line))
  claim line.has('\n') or not result.1.has('\n')
  claim result.0 <= line.size

  var depth = 0, text = line
  while after_mark(text) is some(rest) {
    invariant depth + depth_of(utf8_chars(text)) == depth_of(utf8_chars(line))
    decreases text.size

    depth += 1
    text = rest
  }

  proof terms.ascii_is_a_character(line, '\n')
  (depth, text)
}

fn after_mark(text: Str) -> Str? {
  claim (result is not none) == has_mark(utf8_chars(text))
  claim if result is some(rest) { rest.size < text.size }
  claim if result is some(rest) { utf8_chars(rest) == after_first_mark(utf8_chars(text)) }

  (indent, unindented) = cut_run(text, of_gaps: true)
  if not is_shallow(indent) { return none }
  rest = try unindented.strip_prefix(">")
  prove utf8_chars(unindented) == [Int('>')] + utf8_chars(rest)
  rest.trim_prefix(" ")
}

fn is_shallow(indent: Str) -> Bool {
  claim result == is_shallow_indent(utf8_chars(indent))

  indent is "" | " " | "  " | "   "
}

pub fn Block.lines(
  self,
  width: Width,
  char_width: pure fn(Char) -> Width,
  justify: Bool,
  short_limit: Width,
) -> List<Text> {
  spec style = Style { width, justify, short_limit }
  claim if @is_measured(char_width) { codes_by_line(result) == @part().lines(style, char_width) }

  prove if @is_measured(char_width) {
    @body.words.map(word => Int(word.width))
      == codes_of(@body.words).map(word => width_of(word, char_width))
  }

  marks = "> ".repeat(@depth)
  proof mail_rules.marks_are_repeated(@depth)
  match @kind {
    :blank | :signature | :code => [
      if @kept.is_empty() { marks.trim_suffix(" ") } else { "{marks}{@kept}" },
    ]
    :item => {
      if @body.words.is_empty() { return ["{marks}{@kept}{@marker}"] }

      // As part of the margin, the marker can't be left alone on its line or have its gap widened.
      first = "{marks}{@kept}{@marker} "
      hanging = "{marks}{@kept}{" ".repeat(@marker.size + 1)}"
      proof mail_rules.spaces_are_repeated(@marker.size + 1)
      spec start = utf8_chars(marks) + utf8_chars(@kept)
      prove utf8_chars(first) == start + utf8_chars(@marker) + [Int(' ')]
      prove utf8_chars(hanging) == start + rules.spaces(@marker.size + 1)
      prove @part().words[1..] == codes_of(@body.words)
      format = Format(first, hanging, width, justify, char_width)
      prove if @is_measured(char_width) {
        @passage(short_limit, char_width).filling(format) == @part().filling(style, char_width)
      }

      @passage(short_limit, char_width).fill(format)
    }
    :prose => {
      format = Format(marks, marks, width, justify, char_width)
      prove if @is_measured(char_width) {
        @passage(short_limit, char_width).filling(format) == @part().filling(style, char_width)
      }

      @passage(short_limit, char_width).fill(format)
    }
  }
}

fn Block.passage(self, short_limit: Width, char_width: pure fn(Char) -> Width) -> Passage {
  marker_width: TextWidth? = if @kind is :item { measure(@marker, char_width) } else { none }
  Passage(@body, marker_width, char_width(' '), short_limit)
}
