// Relates the bytes that the code reads and writes to the code points that the rules are about.

part of mail_rules

pub proof fn indent_is(indent: [Int], rest: [Int]) {
  require every code in indent { is_gap_code(code) }
  require rest.size == 0 or not is_gap_code(rest[0])
  claim indent_of(indent + rest) == indent
}

pub proof fn blank_is_trimmed_away(text: [Int]) {
  claim (trimmed(text).size == 0) == (words_in(text).size == 0)

  if trimmed(text).size == 0 {
    terms.words_after_gap(text, [])
  } else {
    terms.has_a_word(text, trimmed(text).size - 1)
  }
}

pub proof fn first_word_is(indent: [Int], word: [Int], rest: [Int]) {
  require every code in indent { is_gap_code(code) }
  require terms.is_word(word), rest.size == 0 or is_gap_code(rest[0])
  claim words_in(indent + word + rest) == [word] + words_in(rest)

  terms.words_after_gap(indent, word + rest)
  terms.words_of_one(word)
  if rest.size > 0 { terms.words_around_gap(word, rest[..1], rest[1..]) }
}

pub proof fn marks_are_repeated(depth: Int) {
  require depth >= 0
  decreases depth
  claim utf8_chars("> ".repeat(depth)) == marks_for(depth)
  claim if depth > 0 {
    "> ".repeat(depth) == "> ".repeat(depth - 1) + ">" + " "
      and utf8_chars("> ".repeat(depth - 1) + ">") == marks_for(depth)[..2 * depth - 1]
  }

  if depth > 0 {
    marks_are_repeated(depth - 1)
    repeats_join_("> ", 1, depth - 1)
    repeats_join_("> ", depth - 1, 1)
    prove "> ".repeat(1) == "> "
    prove utf8_chars("> ".repeat(depth)) == utf8_chars("> ".repeat(depth - 1) + ">") + [Int(' ')]
  }
}

pub proof fn spaces_are_repeated(count: Int) {
  require count >= 0
  decreases count
  claim utf8_chars(" ".repeat(count)) == spaces(count)

  if count > 0 { spaces_are_repeated(count - 1) }
}
