// Shows what joining two texts does to their words.

part of terms

pub proof fn split_at_separator<T: Exact>(a: [T], separator: T, b: [T], f: fn(T) -> Bool) {
  require f(separator)
  decreases a.size
  claim identical((a + [separator] + b).split_where(f), a.split_where(f) + b.split_where(f))

  whole = a + [separator] + b
  if a.find_where(f) is some(end) {
    find_at(whole, f, end)
    split_at_separator(a[end + 1..], separator, b, f)
  }
}

pub proof fn words_of_one(word: [Int]) {
  require is_word(word)
  claim words_in(word) == [word]
}

proof fn words_around(a: [Int], gap: Int, b: [Int]) {
  require is_gap_code(gap)
  claim words_in(a + [gap] + b) == words_in(a) + words_in(b)

  split_at_separator(a, gap, b, is_gap_code)
}

pub proof fn words_after_gap(gap: [Int], rest: [Int]) {
  require every code in gap { is_gap_code(code) }
  decreases gap.size
  claim words_in(gap + rest) == words_in(rest)

  if gap.size > 0 { words_after_gap(gap[1..], rest) }
}

// A gap keeps the words on each side of it apart. It can only be empty at the end of the text.
pub proof fn words_around_gap(a: [Int], gap: [Int], b: [Int]) {
  require every code in gap { is_gap_code(code) }
  require gap.size > 0 or b.size == 0
  claim words_in(a + gap + b) == words_in(a) + words_in(b)

  if gap.size > 0 {
    words_around(a, gap[0], gap[1..] + b)
    words_after_gap(gap[1..], b)
  }
}

pub proof fn ascii_is_its_bytes(text: [u8]) {
  require is_utf8(text)
  decreases text.size

  spec codes = utf8_chars(text)
  claim if text.all(byte => byte < 128) or codes.all(code => code < 128) {
    codes.size == text.size and every i in 0..text.size { codes[i] == text[i] }
  }

  if text.size > 0 { ascii_is_its_bytes(text[utf8_width(text[0])..]) }
}

pub proof fn same_codes_same_lines(a: [List<u8>], b: [List<u8>]) {
  require every line in a { is_utf8(line) }, every line in b { is_utf8(line) }
  require codes_by_line(a) == codes_by_line(b)
  claim a == b

  prove every at in 0..a.size { a[at] == b[at] } by { utf8_back(a[at], b[at]) }
}
