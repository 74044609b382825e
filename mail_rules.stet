// Says how a mail is read and written. It's only for the claims. A line is its code points here.

part proofs/mail_text
part proofs/mail_parts
part proofs/mail_round_trip
part proofs/mail_clean
part proofs/mail_again
part proofs/mail_short_lines
part proofs/mail_size

import ./clean_rules {
  clean_lines_in, has_no_strays, is_clean_line, is_clean_with_content, is_line_break_code,
}
import ./fill_rules { Filling, Flow, MarginAndRoom, Style, are_breaks, is_one_piece, sent_lines }
import ./mail { Kind }
import ./no_limit_rules
import ./terms {
  codes_by_line, is_gap_code, is_marker_word, is_tied_word, size_of, spaces, spread, trimmed,
  unpadded_width, width_of, words_in,
}
import ./words { Width }

// The whitespace before the first word.
pub spec fn indent_of(text: [Int]) -> [Int] {
  text[..text.find_where(code => not is_gap_code(code)) else text.size]
}

pub spec fn is_shallow_indent(indent: [Int]) -> Bool {
  indent.size <= 3 and every code in indent { code == ' ' }
}

pub spec fn has_mark(line: [Int]) -> Bool {
  at = indent_of(line).size
  is_shallow_indent(indent_of(line)) and at < line.size and line[at] == '>'
}

// What follows the first mark, and the space that it takes.
pub spec fn after_first_mark(line: [Int]) -> [Int] {
  claim if has_mark(line) { result.size < line.size }

  if not has_mark(line) { return line }
  rest = line[indent_of(line).size + 1..]
  if rest.size > 0 and rest[0] == ' ' { rest[1..] } else { rest }
}

pub spec fn depth_of(line: [Int]) -> Int {
  decreases line.size
  claim result >= 0

  if has_mark(line) { 1 + depth_of(after_first_mark(line)) } else { 0 }
}

pub spec fn text_of(line: [Int]) -> [Int] {
  decreases line.size
  claim not has_mark(result)

  if has_mark(line) { text_of(after_first_mark(line)) } else { line }
}

// A block as the claims see it. `kept` is what's copied after the marks, which is all of a kept
// line and the indent of an item. An item's first word is its marker. `breaks` says how many words
// came before each of the part's lines but the first, not counting a marker.
pub spec data Part {
  depth: Int,
  kind: Kind,
  kept: List<Int>,
  words: List<List<Int>>,
  breaks: List<Int> = [],
}

pub spec fn Part.word_count(self) -> Int { @words.size - Int(@kind is :item) }

pub spec fn Part.with_words(self, words: [List<Int>]) -> Part {
  Part { ..self, words: @words + words, breaks: @breaks + [@word_count()] }
}

pub spec fn is_dashes(text: [Int]) -> Bool {
  text.size == 3 and text[0] == '-' and text[1] == '-' and text[2] == ' '
}

// What one line is, if it follows a part of the kind `above`.
pub spec fn part_of(depth: Int, text: [Int], above: Kind) -> Part {
  opaque

  claim result.depth == depth

  words = words_in(text)
  if is_dashes(text) {
    Part { depth, kind: :signature, kept: text, words: [] }
  } else if above is :signature {
    Part { depth, kind: :signature, kept: trimmed(text), words: [] }
  } else if words.size == 0 {
    Part { depth, kind: :blank, kept: [], words: [] }
  } else if not is_shallow_indent(indent_of(text)) and above is not :item {
    Part { depth, kind: :code, kept: trimmed(text), words: [] }
  } else if depth > 30 or (is_marker_word(words[0]) and indent_of(text).size > 30) {
    Part { depth, kind: :code, kept: trimmed(text), words: [] }
  } else if is_marker_word(words[0]) {
    Part { depth, kind: :item, kept: indent_of(text), words }
  } else {
    Part { depth, kind: :prose, kept: [], words }
  }
}

// A change of depth is like a blank line, except that it ends a signature too.
pub spec fn kind_above(parts: [Part], depth: Int) -> Kind {
  if parts.size > 0 and parts[parts.size - 1].depth == depth {
    parts[parts.size - 1].kind
  } else {
    :blank
  }
}

pub spec fn with_line(parts: [Part], line: [Int], as_reply: Bool) -> List<Part> {
  opaque

  depth = depth_of(line) + Int(as_reply)
  above = kind_above(parts, depth)
  next = part_of(depth, text_of(line), above)
  if next.kind is :prose and above is :item | :prose {
    last = parts[parts.size - 1]
    parts[..parts.size - 1] + [last.with_words(next.words)]
  } else {
    parts + [next]
  }
}

// The parts of these lines, each at the depth that it will be written at.
pub spec fn quoted_parts(lines: [List<Int>], as_reply: Bool) -> List<Part> {
  if lines.size == 0 { return [] }
  with_line(quoted_parts(lines[..lines.size - 1], as_reply), lines[lines.size - 1], as_reply)
}

pub spec fn parts_of(lines: [List<Int>]) -> List<Part> { quoted_parts(lines, as_reply: false) }

// Whether the last part is a blank line that the sender didn't quote.
pub spec fn has_blank_end(parts: [Part], as_reply: Bool) -> Bool {
  parts.last() is some(last)
    and last.depth == Int(as_reply)
    and last.kept.size == 0
    and last.words.size == 0
}

pub spec fn without_blank_end(parts: [Part], as_reply: Bool) -> [Part] {
  claim not has_blank_end(result, as_reply)
  claim result.size <= parts.size and result == parts[..result.size]

  if has_blank_end(parts, as_reply) {
    without_blank_end(parts[..parts.size - 1], as_reply)
  } else {
    parts
  }
}

pub spec fn marks_for(depth: Int) -> List<Int> {
  claim result.size == 2 * max(depth, 0)

  if depth <= 0 { [] } else { [Int('>'), Int(' ')] + marks_for(depth - 1) }
}

// Whether this is a paragraph, or an item that has more than its marker.
pub spec fn Part.is_filled(self) -> Bool { @kind is :prose or (@kind is :item and @words.size > 1) }

pub spec fn Part.filling(self, style: Style, char_width: fn(Char) -> Width) -> Filling {
  marks = marks_for(@depth)
  has_marker = @kind is :item and @words.size > 0
  words = if has_marker { @words[1..] } else { @words }
  first = if has_marker { marks + @kept + @words[0] + [Int(' ')] } else { marks }
  hanging = if has_marker { marks + @kept + spaces(@words[0].size + 1) } else { marks }
  Filling {
    flow: Flow {
      words,
      widths: words.map(word => width_of(word, char_width)),
      marker_width: if has_marker { width_of(@words[0], char_width) } else { none },
      space_width: char_width(' '),
      short_limit: style.short_limit,
    },
    first: MarginAndRoom { text: first, room: style.width - width_of(first, char_width) },
    hanging: MarginAndRoom { text: hanging, room: style.width - width_of(hanging, char_width) },
    justify: style.justify,
  }
}

pub spec fn Part.lines(self, style: Style, char_width: fn(Char) -> Width) -> List<List<Int>> {
  opaque

  if @is_filled() { return @filling(style, char_width).lines(@breaks, 0) }

  marks = marks_for(@depth)
  if @kind is :item and @words.size == 1 { return [marks + @kept + @words[0]] }
  if @kept.size == 0 and @depth > 0 { [marks[..marks.size - 1]] } else { [marks + @kept] }
}

pub spec fn written(parts: [Part], style: Style, char_width: fn(Char) -> Width) -> List<List<Int>> {
  if parts.size == 0 { return [] }
  last = parts.size - 1
  written(parts[..last], style, char_width) + parts[last].lines(style, char_width)
}

// A part as it reads back once it's written, which only changes where its lines break.
pub spec fn Part.refilled(self, style: Style, char_width: fn(Char) -> Width) -> Part {
  breaks = if @is_filled() { @filling(style, char_width).new_breaks(@breaks) } else { List<Int>() }
  Part { ..self, breaks }
}

// The parts that `refill_mail` writes.
pub spec fn parts_to_write(text: [u8], as_reply: Bool) -> List<Part> {
  without_blank_end(quoted_parts(clean_lines_in(text), as_reply), as_reply)
}

pub spec fn at_depth(depth: Int, words: [List<Int>]) -> List<(Int, List<Int>)> {
  words.map(word => (depth, word))
}

// Every word of these lines in order, each with its depth. It doesn't matter what kind a line is.
pub spec fn words_at_depth(lines: [List<Int>]) -> List<(Int, List<Int>)> {
  lines.flat_map(line => at_depth(depth_of(line), words_in(text_of(line))))
}

pub spec fn quoted_words(words: [(Int, List<Int>)], as_reply: Bool) -> List<(Int, List<Int>)> {
  words.map(each => (each.0 + if as_reply { 1 } else { 0 }, each.1))
}

// Whether the line has at most one unbreakable piece behind its marks, indent and marker.
pub spec fn has_one_piece(line: [Int]) -> Bool {
  words = words_in(text_of(line))
  is_one_piece(if words.size > 0 and is_marker_word(words[0]) { words[1..] } else { words })
}

// Whether each line is within the width, or has one piece, or reads back as blank or kept.
pub spec fn all_fit(lines: [List<Int>], width: Int, char_width: fn(Char) -> Width) -> Bool {
  if lines.size == 0 { return true }
  last = lines.size - 1
  is_kept = parts_of(lines).last() is some(read) and read.kind is :blank | :signature | :code
  all_fit(lines[..last], width, char_width)
    and (width_of(lines[last], char_width) <= width or has_one_piece(lines[last]) or is_kept)
}

// A part's lines, if it's filled with no regard for the sender's.
pub spec fn Part.plain_lines(self, style: Style, char_width: fn(Char) -> Width) -> List<List<Int>> {
  if not @is_filled() { return @lines(style, char_width) }
  filling = @filling(style, char_width)
  (first, hanging) = (filling.first.text, filling.hanging.text)
  no_limit_rules.filled(style, filling.flow.words, first, hanging, char_width)
}

// Whether the part that's read back still has the break after each short line. An item may lose one
// that's next to a tied word or a lone marker.
pub spec fn Part.keeps_short_breaks(
  self,
  read_back: Part,
  style: Style,
  char_width: fn(Char) -> Width,
) -> Bool {
  flow = @filling(style, char_width).flow
  not @is_filled() or every line in 0..@breaks.size {
    if flow.was_short(@breaks, line) and (@kind is :prose or flow.stands_alone(@breaks, line)) {
      read_back.breaks.has(@breaks[line])
    }
  }
}

// Whether this is a paragraph whose lines are all short, and each fits behind its marks.
pub spec fn Part.has_only_short_lines(self, style: Style, char_width: fn(Char) -> Width) -> Bool {
  room = style.width - width_of(marks_for(@depth), char_width)
  @kind is :prose and every words in sent_lines(@words, @breaks, 0) {
    unpadded_width(words, char_width) < style.short_limit
      and unpadded_width(words, char_width) <= room
  }
}

// A paragraph's lines as they were sent, with one space between each two words.
pub spec fn Part.line_for_line(self) -> List<List<Int>> {
  sent_lines(@words, @breaks, 0).map(words => marks_for(@depth) + spread(words, words.size - 1))
}
