import unicode

fn columns(text: Str, layout: Layout) -> List<Text> { wrap(text, layout, unicode.char_width) }

// A proportional font, in printer dots.
table dots(c: Char) -> Width {
  'i' or 'l' => 2
  ' '        => 3
  'm' or 'w' => 9
  else       => 5
}

test "a line takes every word that fits, up to its exact width" {
  expect columns("aa bb cc dd", Layout { width: 4 }) == ["aa", "bb", "cc", "dd"]
  expect columns("aa bb cc dd", Layout { width: 5 }) == ["aa bb", "cc dd"]
  expect columns("aa bb cc dd", Layout { width: 10 }) == ["aa bb cc", "dd"]
  expect columns("aa bb cc dd", Layout { width: 11 }) == ["aa bb cc dd"]
}

test "a word that's too wide gets a line to itself" {
  expect columns("a enormous b c", Layout { width: 4 }) == ["a", "enormous", "b c"]
  expect columns("a b", Layout { width: 0 }) == ["a", "b"]
}

test "not even a word with no width joins one that's too wide" {
  lines = wrap("xx a b xx", Layout { width: 1 }, c => if c == 'x' { 1 } else { 0 })
  expect lines == ["xx", "a b", "xx"]
}

test "whitespace becomes one space, but a no-break space holds its words together" {
  expect columns("  a\tb \r\n c  ", Layout { width: 9 }) == ["a b c"]
  expect columns("salt 10\u{a0}g", Layout { width: 7 }) == ["salt", "10\u{a0}g"]
}

test "one blank line comes out between paragraphs" {
  expect columns("\n\na\nb\n\n \n\nc\n\n", Layout { width: 9 }) == ["a b", "", "c"]
  expect columns(each("", " \n\n\t"), Layout { width: 9 }).is_empty()
}

test "the caller's function measures words and spaces" {
  expect columns("日本 語 e\u{301}", Layout { width: 4 }) == ["日本", "語 e\u{301}"]
  expect wrap("ill ill mmm i", Layout { width: 15 }, dots) == ["ill ill", "mmm", "i"]
  expect wrap("ill ill", Layout { width: 14 }, dots) == ["ill", "ill"]
}

test "the largest widths don't overflow" {
  layout = Layout { width: Int.max_value() }
  expect wrap("aaa b c", layout, _ => Int.max_value()) == ["aaa", "b", "c"]
  expect wrap("aaa b c", layout, _ => 1) == ["aaa b c"]
}

test "the prefix and the indent count toward the width" {
  layout = Layout { width: 9, prefix: "> ", first_indent: "- ", hanging_indent: "    " }
  expect columns("aa bb cc d e f", layout) == ["> - aa bb", ">     cc", ">     d e", ">     f"]
}

test "each paragraph starts with the first indent" {
  layout = Layout { width: 5, first_indent: "  " }
  expect columns("a b c d e\n\nf g h", layout) == ["  a b", "c d e", "", "  f g", "h"]
}

test "a margin is measured by the caller's function, even a tab" {
  layout = Layout { width: 11, prefix: "\t" }
  expect wrap("a b c", layout, c => if c == '\t' { 8 } else { 1 }) == ["\ta b", "\tc"]
}

test "a margin that leaves no room gets one word on each line" {
  expect columns("a b", Layout { width: 2, prefix: ">>> " }) == [">>> a", ">>> b"]
}

test "a blank line has the prefix only if that fits" {
  expect columns("a\n\nb", Layout { width: 3, prefix: ">>> " }) == [">>> a", ">>>", ">>> b"]
  expect columns("a\n\nb", Layout { width: 2, prefix: ">>> " }) == [">>> a", "", ">>> b"]
}

test "a blank line keeps the prefix's other whitespace" {
  gap = each("\u{b}", "\u{3000}")
  expect columns("a\n\nb", Layout { width: 9, prefix: ">{gap} \t\u{c}" })[1] == ">{gap}"
}

test "a margin can't have a line break" { expect Margin.of(each(">\n", "\r> ")) is none }

test "justifying shares the padding evenly, and the leftmost gaps get what's left over" {
  expect columns("a b c d enormous", Layout { width: 10, justify: true })
    == ["a  b  c  d", "enormous"]
  expect columns("a b c d enormous", Layout { width: 12, justify: true })
    == ["a   b   c  d", "enormous"]
}

test "justifying leaves a lone word and each paragraph's last line alone" {
  layout = Layout { width: 8, prefix: "> ", justify: true }
  expect columns("aaaaa b c dddd e\n\nf g", layout)
    == ["> aaaaa", "> b    c", "> dddd e", ">", "> f g"]
}

test "justifying adds only the whole spaces that fit" {
  expect wrap("i i mm", Layout { width: 15, justify: true }, dots) == ["i   i", "mm"]
  expect wrap("i i mm", Layout { width: 16, justify: true }, dots) == ["i    i", "mm"]
}

test "spaces that have no width aren't added" {
  lines = wrap("a b ccc", Layout { width: 4, justify: true }, c => if c == ' ' { 0 } else { 1 })
  expect lines == ["a b", "ccc"]
}

fn refilled(text: Str, layout: Layout) -> List<Text> { refill(text, layout, unicode.char_width) }

test "refilling strips the prefix and keeps paragraph breaks" {
  end = each("\n", "\r\n")
  blank = each(">", "> ", ">\t", "")
  text = "> aa{end}> bb  cc dd{end}{blank}{end}> ee{end}"
  expect refilled(text, Layout { width: 7, prefix: "> " }) == ["> aa bb", "> cc dd", ">", "> ee"]
}

test "refilling strips the indents too" {
  layout = Layout { width: 9, prefix: "# ", first_indent: "* ", hanging_indent: "| " }
  expect refilled("# * a\n# | b\n#\n# * c", layout) == ["# * a b", "#", "# * c"]
}

test "a word that looks like a margin survives refilling" {
  layout = Layout { width: 5, prefix: "> ", first_indent: "- " }
  lines = columns("- > - >", layout)
  expect lines == ["> - -", "> > -", "> >"]
  expect refilled(lines.join("\n"), layout) == lines
}

test "a line without the prefix keeps all of its words" {
  layout = Layout { width: 30, prefix: "REM " }
  expect refilled("REM a\nREMOVE b\nREM\tc", layout) == ["REM a REMOVE b c"]
}

test "a line without the prefix keeps what only looks like an indent" {
  layout = Layout { width: 30, prefix: "> ", first_indent: "To", hanging_indent: "- " }
  expect strip_margins("Tonight\n- 3 °C", layout) == "Tonight\n- 3 °C"
  expect strip_margins("> a\n-\n> - b", layout) == "a\n-\nb"
}

test "a prefix has to begin its line" {
  layout = Layout { width: 30, prefix: "// " }
  expect refill("  // one two\n  // three", layout, _ => 1) == ["// // one two // three"]
}

test "only a blank line keeps items apart in refilling" {
  layout = Layout { width: 30, first_indent: "- ", hanging_indent: "  " }
  expect refill("- tea\n- milk\n\n- eggs", layout, _ => 1) == ["- tea - milk", "", "- eggs"]
}

test "a margin may have lost trailing whitespace of any kind" {
  gap = each("  ", "\t", "\u{b}", "\u{3000}", "\u{2003} ")
  layout = Layout { width: 9, prefix: "＞{gap}", hanging_indent: "|{gap}" }
  expect strip_margins("＞{gap}a\n＞{gap}| b\n＞\n＞ c", layout) == "a\n b\n\n c"
}

test "an indent that doesn't come straight after the prefix is a word" {
  layout = Layout { width: 30, prefix: "> ", first_indent: "- " }
  expect refilled(each(">\t- a", ">  - a"), layout) == ["> - - a"]
}

test "the second mark of a nested quote is a word" {
  mail = "> > a\n> >\n> > b"
  expect refilled(mail, Layout { width: 30, prefix: "> " }) == ["> > a > > b"]
  expect refilled(mail, Layout { width: 30, prefix: "> > " }) == ["> > a", "> >", "> > b"]
}

test "only a line feed ends a line" {
  gap = each("\r", "\u{c}", "\u{2028}", "\u{2029}")
  expect refilled("> a{gap}{gap}> b", Layout { width: 30, prefix: "> " }) == ["> a > b"]
}

test "a margin's no-break space isn't whitespace that it may lose" {
  expect strip_margins("> a", Layout { width: 9, prefix: ">\u{a0}" }) == "> a"
}

test "stripping the old margins lets a text take new ones" {
  bare = strip_margins("> a\r\n>\n> b c", Layout { width: 72, prefix: "> " })
  expect bare == "a\r\n\nb c"
  expect columns(bare, Layout { width: 5, prefix: ">> " }) == [">> a", ">>", ">> b", ">> c"]
}

test "a last line that's only the prefix is blank" {
  expect refilled("> a\n>", Layout { width: 9, prefix: "> " }) == ["> a"]
}
