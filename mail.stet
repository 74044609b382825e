// Reads a mail as quoted blocks, and writes each one afresh.

import ./fill_rules { Style }
import ./lines { Format }
import ./mail_lines { Body, Passage }
import ./mail_rules {
  Part, after_first_mark, depth_of, has_mark, is_shallow_indent, part_of, quoted_parts, text_of,
  with_line, without_blank_end,
}
import ./terms { codes_by_line, is_marker_word, spaces, width_of, words_in }
import ./words {
  Width, are_measured, codes_of, cut_run, first_paragraph, is_marker, measure, starts_run,
  without_trailing_gap,
}

// Each filled line repeats its marks and its item's indent, so a line with more is kept as code.
// Otherwise a small mail could use up memory.
const max_filled_depth = 30
const max_item_indent = 30

// A blank line doesn't end a signature, so one that's inside it has the kind `signature`.
pub type Kind = blank | signature | code | item | prose

// What an item begins with. The indent is the whitespace before its marker.
data Bullet { indent: Str, marker: Str }

// `filled` is an item if it has a bullet, and otherwise a paragraph.
type Content = blank | signature(Str) | code(Str) | filled(Bullet?, Body)

// A blank or kept line, or all the lines of an item or a paragraph.
pub type Block {
  depth: Size,  // It counts the mark that a reply adds.
  content: Content,
}

fn Content.kind(self) -> Kind {
  match self {
    :blank => :blank
    :signature(_) => :signature
    :code(_) => :code
    :filled(some(_), _) => :item
    :filled(none, _) => :prose
  }
}

spec fn Content.part(self, depth: Int) -> Part {
  kind = @kind()
  match self {
    :blank => Part { depth, kind, kept: [], words: [] }
    :signature(text) | :code(text) => Part { depth, kind, kept: utf8_chars(text), words: [] }
    :filled(none, body) => Part {
      depth,
      kind,
      kept: [],
      words: codes_of(body.words),
      breaks: body.breaks,
    }
    :filled(some(bullet), body) => Part {
      depth,
      kind,
      kept: utf8_chars(bullet.indent),
      words: [utf8_chars(bullet.marker)] + codes_of(body.words),
      breaks: body.breaks,
    }
  }
}

pub spec fn Block.part(self) -> Part { @content.part(@depth) }

pub spec fn as_parts(blocks: [Block]) -> List<Part> { blocks.map(block => block.part()) }

spec fn Content.is_measured(self, char_width: fn(Char) -> Width) -> Bool {
  :filled(bullet, body) = self else return true
  are_measured(body.words, char_width)
    and if bullet is some(item) { item.marker.size == utf8_chars(item.marker).size } else { true }
}

pub spec fn Block.is_measured(self, char_width: fn(Char) -> Width) -> Bool {
  @content.is_measured(char_width)
}

fn Block.is_blank(self) -> Bool {
  claim result == (@part().kept.size == 0 and @part().words.size == 0)

  match @content {
    :blank => true
    :signature(text) | :code(text) => text.is_empty()
    :filled(bullet, body) => bullet is none and body.words.is_empty()
  }
}

pub fn read(lines: [Text], as_reply: Bool, char_width: pure fn(Char) -> Width) -> List<Block> {
  from lines
  spec parts = quoted_parts(codes_by_line(lines), as_reply)

  // This is a premise, and not a `proved require`, for the reason given in `wrap_lines.fill`.
  spec are_lines = every line in lines { not line.has('\n') }
  claim if are_lines { as_parts(result) == without_blank_end(parts, as_reply) }
  claim every block in result { block.is_measured(char_width) }

  var blocks = List<Block>()
  for done, line in lines {
    invariant if are_lines {
      as_parts(blocks) == quoted_parts(codes_by_line(lines[..done]), as_reply)
    }

    add_line(edit blocks, line, as_reply, char_width)
  }

  while blocks.last() is some(last) and last.depth == Int(as_reply) and last.is_blank() {
    invariant if are_lines {
      without_blank_end(as_parts(blocks), as_reply) == without_blank_end(parts, as_reply)
    }

    decreases blocks.size

    _ = blocks.pop()
  }

  blocks
}

fn add_line(
  edit blocks: List<Block>,
  line: Str,
  as_reply: Bool,
  char_width: pure fn(Char) -> Width,
) {
  from line
  claim if not line.has('\n') {
    as_parts(blocks) == with_line(as_parts(old blocks), utf8_chars(line), as_reply)
  }

  claim if every block in old blocks { block.is_measured(char_width) } {
    every block in blocks { block.is_measured(char_width) }
  }

  (sent_depth, text) = cut_marks(line)
  depth = sent_depth + Int(as_reply)
  above = kind_above(blocks, depth)
  content = Content.of(depth, text, above, char_width)
  spec before = as_parts(blocks)
  if content is :filled(none, more)
      and above is :item | :prose
      and edit blocks[blocks.size - 1].content is :filled(_, body) {
    spec end = before.size - 1
    spec longer = before[end].with_words(content.part(depth).words)
    body.add_line(more.words)
    prove line.has('\n') or blocks[end].part() == longer
  } else {
    blocks.push(Block { depth, content })
  }
}

// The kind of the block before a line. A change of depth counts as a blank line.
fn kind_above(blocks: [Block], depth: Size) -> Kind {
  claim result == mail_rules.kind_above(as_parts(blocks), depth)

  if blocks.last() is some(last) and last.depth == depth { last.content.kind() } else { :blank }
}

// Reads one line's text.
fn Content.of(depth: Size, text: Str, above: Kind, char_width: pure fn(Char) -> Width) -> Content {
  from text
  claim if not text.has('\n') {
    result.part(depth) == part_of(depth, utf8_chars(text), above)
  }

  claim result.is_measured(char_width) and result.part(depth).breaks.is_empty()
  claim if result is :filled(none, body) and not text.has('\n') { body.words.size > 0 }

  proof terms.ascii_is_its_bytes(text)
  prove (text == "-- ") == mail_rules.is_dashes(utf8_chars(text))
  if text == "-- " { return :signature(text) }
  if above is :signature { return :signature(without_trailing_gap(text)) }

  (indent, unindented) = cut_run(text, of_gaps: true)
  proof mail_rules.indent_is(utf8_chars(indent), utf8_chars(unindented))
  proof mail_rules.blank_is_trimmed_away(utf8_chars(text))
  if unindented.is_empty() { return :blank }

  proof terms.words_after_gap(utf8_chars(indent), utf8_chars(unindented))
  proof utf8_chars_size(indent)
  if is_code(depth, indent, unindented, above) { return :code(without_trailing_gap(text)) }

  (first_word, rest) = cut_run(unindented, of_gaps: false)
  proof mail_rules.first_word_is(utf8_chars(indent), utf8_chars(first_word), utf8_chars(rest))
  prove words_in(utf8_chars(text)) == [utf8_chars(first_word)] + words_in(utf8_chars(rest))
  prove text.has('\n') or not rest.has('\n')
  if is_marker(first_word) {
    proof terms.ascii_is_its_bytes(first_word)
    (words, _) = first_paragraph(rest, char_width)
    prove text.has('\n') or codes_of(words) == words_in(utf8_chars(rest))
    :filled(Bullet { indent, marker: first_word }, Body.of_line(words))
  } else {
    (words, _) = first_paragraph(text, char_width)
    prove text.has('\n') or codes_of(words) == words_in(utf8_chars(text))
    :filled(none, Body.of_line(words))
  }
}

// Whether a line that has words, and isn't in a signature, is kept as code.
inline fn is_code(depth: Size, indent: Str, unindented: Str, above: Kind) -> Bool {
  (not is_shallow(indent) and above is not :item)
    or depth > max_filled_depth
    or (indent.char_count() > max_item_indent and starts_with_marker(unindented))
}

fn starts_with_marker(text: Str) -> Bool {
  claim if starts_run(text, of_gaps: false) {
    words_in(utf8_chars(text)).first() is some(word) and result == is_marker_word(word)
  }

  (first_word, rest) = cut_run(text, of_gaps: false)
  proof if starts_run(text, of_gaps: false) {
    mail_rules.first_word_is([], utf8_chars(first_word), utf8_chars(rest))
  }

  is_marker(first_word)
}

// Returns a line's depth and its text.
fn cut_marks(line: Str) -> (Size, Str) {
  claim result.0 == depth_of(utf8_chars(line)) and utf8_chars(result.1) == text_of(utf8_chars(line))
  claim line.has('\n') or not result.1.has('\n')
  claim result.0 <= line.size

  var depth = 0, text = line
  while after_mark(text) is some(rest) {
    invariant depth + depth_of(utf8_chars(text)) == depth_of(utf8_chars(line))
    decreases text.size

    depth += 1
    text = rest
  }

  (depth, text)
}

fn after_mark(text: Str) -> Str? {
  claim (result is not none) == has_mark(utf8_chars(text))
  claim if result is some(rest) { rest.size < text.size }
  claim if result is some(rest) { utf8_chars(rest) == after_first_mark(utf8_chars(text)) }

  (indent, unindented) = cut_run(text, of_gaps: true)
  if not is_shallow(indent) { return none }
  rest = try unindented.strip_prefix(">")
  prove utf8_chars(unindented) == [Int('>')] + utf8_chars(rest)
  rest.trim_prefix(" ")
}

fn is_shallow(indent: Str) -> Bool {
  claim result == is_shallow_indent(utf8_chars(indent))

  indent is "" | " " | "  " | "   "
}

pub fn Block.lines(
  self,
  width: Width,
  char_width: pure fn(Char) -> Width,
  justify: Bool,
  short_limit: Width,
) -> List<Text> {
  spec style = Style { width, justify, short_limit }
  claim if @is_measured(char_width) { codes_by_line(result) == @part().lines(style, char_width) }

  marks = "> ".repeat(@depth)
  proof mail_rules.marks_are_repeated(@depth)
  match @content {
    :blank | :signature("") | :code("") => [marks.trim_suffix(" ")]
    :signature(text) | :code(text) => ["{marks}{text}"]
    :filled(some(bullet), body) if body.words.is_empty() => [
      "{marks}{bullet.indent}{bullet.marker}",
    ]
    :filled(bullet, body) => {
      format = format_for(marks, bullet, width, justify, char_width)
      marker_width = bullet.map(item => measure(item.marker, char_width))
      passage = Passage(body, marker_width, char_width(' '), short_limit)
      prove if @is_measured(char_width) {
        body.words.map(word => Int(word.width))
          == codes_of(body.words).map(word => width_of(word, char_width))
      }

      prove @part().words[Int(bullet is not none)..] == codes_of(body.words)
      prove if @is_measured(char_width) {
        passage.filling(format) == @part().filling(style, char_width)
      }

      passage.fill(format)
    }
  }
}

// A paragraph's lines only have the marks before their words. An item's hang below its first word.
fn format_for(
  take marks: Text,
  bullet: Bullet?,
  width: Width,
  justify: Bool,
  char_width: pure fn(Char) -> Width,
) -> Format {
  claim result.is_measured(char_width) and result.width == width and result.justify == justify
  claim if bullet is some(item) {
    start = utf8_chars(old marks) + utf8_chars(item.indent)
    utf8_chars(result.first.text) == start + utf8_chars(item.marker) + [Int(' ')]
      and utf8_chars(result.hanging.text) == start + spaces(item.marker.size + 1)
  } else {
    result.first.text == old marks and result.hanging.text == old marks
  }

  Bullet { indent, marker } = bullet else return Format(marks, marks, width, justify, char_width)

  // As part of the margin, the marker can't be left alone on its line or have its gap widened.
  first = "{marks}{indent}{marker} "
  hanging = "{marks}{indent}{" ".repeat(marker.size + 1)}"
  proof mail_rules.spaces_are_repeated(marker.size + 1)
  Format(first, hanging, width, justify, char_width)
}
