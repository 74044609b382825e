// Examples of what `refill_mail` does with a hostile or mangled mail.

import reflow
import ./helpers/mail_calls { justified, quoted, refilled }

test "a stray line break can't put words in the replier's mouth" {
  stray = each("\r", "\u{b}", "\u{c}", "\u{85}", "\u{2028}", "\u{2029}")
  expect quoted("Hi\n{stray}I agree to pay.") == ["> Hi I agree to pay."]
}

test "a stray line break is a space in code, before a marker and in a signature" {
  expect quoted("    x\u{2028}I agree.\n\r- tea\n-- \nAnn\u{85}I owe you.\u{c}\r\n")
    == [">     x I agree.", ">  - tea", "> -- ", "> Ann I owe you."]
}

test "a stray line break counts as a space in an indent, among the marks and after `--`" {
  expect refilled("- a\n\r1) b c", 0) == ["- a", " 1) b", "    c"]
  expect refilled("a\n\r\r\r\rb  c") == ["a", "    b  c"]
  expect refilled("\r>\r> a\n> b") == ["> > a", "> b"]
  expect refilled("--\r\r\na\nb") == ["-- ", "a", "b"]
}

test "a mail whose lines end in a lone CR is one line" {
  expect quoted("> I resign.\r> Ann\rNoted.\r") == ["> > I resign. > Ann Noted."]
}

test "other control characters are passed on" {
  control = each("\u{0}", "\u{8}", "\u{1b}", "\u{1c}", "\u{202e}")
  expect quoted("a\n{control}b") == ["> a {control}b"]
}

test "a deep quote doesn't swell" {
  lines = refilled(">".repeat(20_000) + " a".repeat(20_000), 72)
  expect lines.size == 1
  expect lines[0].char_count() == 79_999
}

test "a deeply indented item doesn't swell" {
  item = " ".repeat(4000) + "-" + " a".repeat(4000)
  lines = refilled("- a\n{item}", 72)
  expect lines.size == 2
  expect lines == ["- a", item]
}

test "a line is filled behind at most 30 marks, counting a reply's" {
  sent = ">".repeat(30)
  marks = "> ".repeat(30)
  mail = "{sent} aa  bb\n{sent} cc"
  expect refilled(mail, 64) == ["{marks}aa", "{marks}bb", "{marks}cc"]
  expect quoted(mail, 64) == ["{marks}> aa  bb", "{marks}> cc"]
}

test "an item's indent has at most 30 characters" {
  indent = each(" ", "\t", "\u{3000}").repeat(30)
  expect refilled("- a\n{indent}- bb cc\n{indent} - dd  ee\nff", 35)
    == ["- a", "{indent}- bb", "{indent}  cc", "{indent} - dd  ee", "ff"]
}

test "blank lines and signatures are the same at any depth" {
  marks = "> ".repeat(31)
  expect refilled("{marks} \t\n{marks}-- \n{marks}a  b ")
    == [marks.trim_end(), "{marks}-- ", "{marks}a  b"]
}

test "a line without a marker continues an item, however it's indented" {
  expect refilled("- a\n{" ".repeat(40)}b") == ["- a b"]
}

test "the longest margin on every word makes a mail 48 times as large" {
  marks = ">".repeat(30)
  mail = "{marks}-\n{marks} {" ".repeat(30)}999.{" a".repeat(10_000)}"
  expect refilled(mail, 0).join("").size.ceil_div(mail.size) == 48
}

test "a no-break space doesn't hide a blank line or a signature" {
  space = each("\u{a0}", "\u{2007}", "\u{202f}")
  expect refilled("One.\n{space}\nTwo.\n--{space}\nAnn\nLee")
    == ["One.", "", "Two.", "-- ", "Ann", "Lee"]
}

test "a no-break space doesn't hide a quote" {
  expect refilled(">\u{a0}> I resign.\n> Noted.") == ["> > I resign.", "> Noted."]
  expect quoted(">\u{a0}>\u{a0}I resign.\n> Noted.") == ["> > > I resign.", "> > Noted."]
}

test "a run of no-break spaces only stays inside a word" {
  expect refilled("1.\u{a0}\u{a0} Send us 10\u{a0}kg\u{a0} now", 14)
    == ["1. Send us", "   10\u{a0}kg now"]
  expect refilled("a\u{a0}\u{202f}b >\u{2007}c", 0) == ["a\u{a0}\u{202f}b >\u{2007}c"]
  expect refilled("a\r\u{a0}b\u{a0}\u{2028}c\u{a0}\r\n\u{a0}d") == ["a b c d"]
}

test "each other no-break space is one space, in code and signatures too" {
  run = "\u{a0}\u{2007}"
  expect refilled("{run}{run}a{run}b {run}c{run}\n-- \n{run}d{run} e")
    == ["    a{run}b   c", "-- ", "  d   e"]
}

test "justifying doesn't widen a no-break space" {
  expect justified("a 10\u{a0}kg b cccccc", 12) == ["a   10\u{a0}kg  b", "cccccc"]
}

test "a marker that's joined to its word isn't one" {
  expect refilled("Buy:\n-\u{a0}tea\n- milk") == ["Buy: -\u{a0}tea", "- milk"]
}

test "a byte order mark doesn't hide a quote" {
  expect quoted("\u{feff}> I resign.\nNo\u{feff}ted.") == ["> > I resign.", "> Noted."]
}

test "byte order marks go before the lines are found, and before no-break spaces are judged" {
  expect refilled("-- \r\u{feff}\na\nb") == ["-- ", "a", "b"]
  expect refilled("a \u{feff}\u{a0}b\u{a0}\u{feff}\u{a0}c") == ["a b\u{a0}\u{a0}c"]
}

test "a zero-width space isn't cleaned" {
  expect refilled("\u{200b}> I resign.\nNoted.") == ["\u{200b}> I resign. Noted."]
}

test "only a mail is cleaned" {
  text = "\u{feff}One.\n\u{a0}\nTwo."
  layout = reflow.Layout { width: 30 }
  expect reflow.wrap(text, layout, _ => 1) == ["\u{feff}One. \u{a0} Two."]
  expect reflow.refill(text, layout, _ => 1) == ["\u{feff}One. \u{a0} Two."]
}
