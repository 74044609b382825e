// Each paragraph's words, joined by bars.
fn paragraphs(text: Str) -> List<Text> {
  var found = List<Text>(), rest = text
  loop {
    (words, after) = first_paragraph(rest, _ => 1)
    if words.is_empty() { return found }
    found.push(words.map(word => word.text).join("|"))
    rest = after
  }
}

test "any run of whitespace separates two words" {
  gap = each(" ", "\t", "\n", "\r\n", "\r", " \t\n ", "\u{c}", "\u{85}", "\u{2003}", "\u{3000}")
  expect paragraphs("{gap}crème{gap}日本{gap}") == ["crème|日本"]
}

test "a no-break space is part of its word" {
  glue = each("\u{a0}", "\u{2007}", "\u{202f}", "\u{feff}")
  expect paragraphs("{glue}10{glue}g salt {glue}") == ["{glue}10{glue}g|salt|{glue}"]
}

test "a blank line ends a paragraph" {
  gap = each("\n\n", "\r\n\r\n", " \n \t\n ", "\n\n\n\n")
  expect paragraphs("{gap}a\nb{gap}c{gap}") == ["a|b", "c"]
}

test "a blank text has no paragraphs" { expect paragraphs(each("", " ", "\n\n\t\n")).is_empty() }

test "a word is as wide as its characters together" {
  (words, _) = first_paragraph("mim é", c => if c == 'm' { 9 } else { 2 })
  expect words.map(word => word.width) == [20, 2]
}

test "a sum of widths doesn't overflow" {
  expect measure("abc", _ => Int.max_value()) == 3 * i128(Int.max_value())
}
