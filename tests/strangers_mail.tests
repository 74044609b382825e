// Examples of what `refill_mail` does with a hostile or mangled mail.

import reflow

fn refilled(text: Str, width: Int = 30) -> List<Text> { reflow.refill_mail(text, width, _ => 1) }

fn quoted(text: Str, width: Int = 30) -> List<Text> {
  reflow.refill_mail(text, width, _ => 1, as_reply: true)
}

test "a stray line break can't put words in the replier's mouth" {
  stray = each("\r", "\u{b}", "\u{c}", "\u{85}", "\u{2028}", "\u{2029}")
  expect quoted("Hi\n{stray}I agree to pay.") == ["> Hi I agree to pay."]
}

test "a stray line break is a space in code, before a marker and in a signature" {
  expect quoted("    x\u{2028}I agree.\n\r- tea\n-- \nAnn\u{85}I owe you.\u{c}\r\n")
    == [">     x I agree.", ">  - tea", "> -- ", "> Ann I owe you."]
}

test "a stray line break counts as a space in an indent, among the marks and after `--`" {
  expect refilled("- a\n\r1) b c", 0) == ["- a", " 1) b", "    c"]
  expect refilled("a\n\r\r\r\rb  c") == ["a", "    b  c"]
  expect refilled("\r>\r> a\n> b") == ["> > a", "> b"]
  expect refilled("--\r\r\na\nb") == ["-- ", "a", "b"]
}

test "a mail whose lines end in a lone CR is one line" {
  expect quoted("> I resign.\r> Ann\rNoted.\r") == ["> > I resign. > Ann Noted."]
}

test "other control characters are passed on" {
  control = each("\u{0}", "\u{8}", "\u{1b}", "\u{1c}", "\u{202e}")
  expect quoted("a\n{control}b") == ["> a {control}b"]
}
