// Shows that the parts of any mail could be written one after another, and hold all of its words.

part of mail_rules

// Whether this part could follow one of the kind `above`, without joining it or changing its own.
spec fn Part.can_follow(self, above: Kind) -> Bool {
  opaque

  has_words =
    @words.size > 0 and fill_rules.are_words(@words) and are_breaks(@breaks, @word_count())
  @depth >= 0 and match @kind {
    :blank | :signature | :code => @words.size == 0
      and not has_mark(@kept)
      and (is_dashes(@kept) or trimmed(@kept) == @kept)
      and part_of(@depth, @kept, above) == self
    :item => has_words
      and @depth <= 30
      and @kept.size <= 30
      and is_marker_word(@words[0])
      and @kept.all(is_gap_code)
      and above is not :signature
      and (is_shallow_indent(@kept) or above is :item)
    :prose => has_words
      and @depth <= 30
      and @kept.size == 0
      and not is_tied_word(@words[0])
      and above is :blank | :code
      and every at in @breaks { fill_rules.can_break(@words, at) }
  }
}

pub spec fn are_in_order(parts: [Part]) -> Bool {
  if parts.size == 0 { return true }
  last = parts.size - 1
  are_in_order(parts[..last])
    and parts[last].can_follow(kind_above(parts[..last], parts[last].depth))
}

spec fn are_quoted(parts: [Part], as_reply: Bool) -> Bool {
  every each in parts { each.depth >= Int(as_reply) }
}

// The words of these parts, each with its depth.
spec fn words_of_parts(parts: [Part]) -> List<(Int, List<Int>)> {
  parts.flat_map(each => at_depth(each.depth, each.words + words_in(each.kept)))
}

proof fn words_are_words(text: [Int]) {
  decreases text.size
  claim fill_rules.are_words(words_in(text))

  if text.find_where(is_gap_code) is some(end) { words_are_words(text[end + 1..]) }
}

proof fn first_word_follows_indent(text: [Int]) {
  require words_in(text).size > 0

  spec at = indent_of(text).size
  claim at < text.size and not is_gap_code(text[at]) and indent_of(text).all(is_gap_code)
  claim words_in(text)[0].size > 0 and words_in(text)[0][0] == text[at]

  terms.words_after_gap(text[..at], text[at..])
}

proof fn trimming_keeps_the_rest(text: [Int]) {
  spec kept = trimmed(text)
  claim words_in(kept) == words_in(text) and trimmed(kept) == kept and not is_dashes(kept)
  claim kept.size == 0 or indent_of(kept) == indent_of(text)
  claim has_mark(text) or not has_mark(kept)

  terms.words_around_gap(kept, text[kept.size..], [])
}

proof fn part_can_follow(depth: Int, text: [Int], above: Kind) {
  require depth >= 0, not has_mark(text)

  spec next = part_of(depth, text, above)
  claim next.words + words_in(next.kept) == words_in(text)
  claim if next.kind is :prose and above is :item | :prose {
    next.words.size > 0
      and fill_rules.are_words(next.words)
      and next.kept.size == 0
      and (above is :item or not is_tied_word(next.words[0]))
  } else {
    next.can_follow(above)
  }

  words_are_words(text)
  trimming_keeps_the_rest(text)
  blank_is_trimmed_away(text)
  if words_in(text).size > 0 { first_word_follows_indent(text) }
}

proof fn line_keeps_order(parts: [Part], line: [Int], as_reply: Bool) {
  require are_in_order(parts)

  spec depth = depth_of(line) + Int(as_reply)
  spec more = with_line(parts, line, as_reply)
  claim are_in_order(more)
  claim if are_quoted(parts, as_reply) { are_quoted(more, as_reply) }
  claim words_of_parts(more) == words_of_parts(parts) + at_depth(depth, words_in(text_of(line)))

  above = kind_above(parts, depth)
  next = part_of(depth, text_of(line), above)
  part_can_follow(depth, text_of(line), above)
  if next.kind is :prose and above is :item | :prose {
    front = parts[..parts.size - 1]
    last = parts[parts.size - 1]
    longer = last.with_words(next.words)
    prove last.can_follow(kind_above(front, last.depth))
    prove longer.can_follow(kind_above(front, last.depth))
    prove words_of_parts(front + [longer])
      == words_of_parts(front) + at_depth(last.depth, longer.words)
  }
}

proof fn lines_are_in_order(lines: [List<Int>], as_reply: Bool) {
  decreases lines.size

  spec parts = quoted_parts(lines, as_reply)
  claim are_in_order(parts) and are_quoted(parts, as_reply)
  claim words_of_parts(parts) == quoted_words(words_at_depth(lines), as_reply)

  if lines.size > 0 {
    last = lines.size - 1
    lines_are_in_order(lines[..last], as_reply)
    line_keeps_order(quoted_parts(lines[..last], as_reply), lines[last], as_reply)
  }
}

proof fn blank_end_has_no_words(parts: [Part], as_reply: Bool) {
  require are_in_order(parts), are_quoted(parts, as_reply)
  decreases parts.size

  spec rest = without_blank_end(parts, as_reply)
  claim are_in_order(rest) and not has_blank_end(rest, as_reply: false)
  claim words_of_parts(rest) == words_of_parts(parts)

  if has_blank_end(parts, as_reply) { blank_end_has_no_words(parts[..parts.size - 1], as_reply) }
}

pub proof fn parts_have_the_words(text: [u8], as_reply: Bool) {
  require is_utf8(text)

  spec parts = parts_to_write(text, as_reply)
  claim are_in_order(parts) and not has_blank_end(parts, as_reply: false)
  claim words_of_parts(parts) == quoted_words(words_at_depth(clean_lines_in(text)), as_reply)

  lines_are_in_order(clean_lines_in(text), as_reply)
  blank_end_has_no_words(quoted_parts(clean_lines_in(text), as_reply), as_reply)
}
