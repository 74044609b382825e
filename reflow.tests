import unicode

fn columns(text: Str, layout: Layout) -> List<Text> { wrap(text, layout, unicode.char_width) }

// A proportional font, in printer dots.
table dots(c: Char) -> Width {
  'i' or 'l' => 2
  ' '        => 3
  'm' or 'w' => 9
  else       => 5
}

test "a line takes every word that fits, up to its exact width" {
  expect columns("aa bb cc dd", Layout { width: 4 }) == ["aa", "bb", "cc", "dd"]
  expect columns("aa bb cc dd", Layout { width: 5 }) == ["aa bb", "cc dd"]
  expect columns("aa bb cc dd", Layout { width: 10 }) == ["aa bb cc", "dd"]
  expect columns("aa bb cc dd", Layout { width: 11 }) == ["aa bb cc dd"]
}

test "a word that's too wide gets a line to itself" {
  expect columns("a enormous b c", Layout { width: 4 }) == ["a", "enormous", "b c"]
  expect columns("a b", Layout { width: 0 }) == ["a", "b"]
}

test "not even a word with no width joins one that's too wide" {
  lines = wrap("xx a b xx", Layout { width: 1 }, c => if c == 'x' { 1 } else { 0 })
  expect lines == ["xx", "a b", "xx"]
}

test "whitespace becomes one space, but a no-break space holds its words together" {
  expect columns("  a\tb \r\n c  ", Layout { width: 9 }) == ["a b c"]
  expect columns("salt 10\u{a0}g", Layout { width: 7 }) == ["salt", "10\u{a0}g"]
}

test "one blank line comes out between paragraphs" {
  expect columns("\n\na\nb\n\n \n\nc\n\n", Layout { width: 9 }) == ["a b", "", "c"]
  expect columns(each("", " \n\n\t"), Layout { width: 9 }).is_empty()
}

test "the caller's function measures words and spaces" {
  expect columns("日本 語 e\u{301}", Layout { width: 4 }) == ["日本", "語 e\u{301}"]
  expect wrap("ill ill mmm i", Layout { width: 15 }, dots) == ["ill ill", "mmm", "i"]
  expect wrap("ill ill", Layout { width: 14 }, dots) == ["ill", "ill"]
}

test "the largest widths don't overflow" {
  layout = Layout { width: Int.max_value() }
  expect wrap("aaa b c", layout, _ => Int.max_value()) == ["aaa", "b", "c"]
  expect wrap("aaa b c", layout, _ => 1) == ["aaa b c"]
}
