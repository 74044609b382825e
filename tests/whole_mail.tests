// Examples of each rule of `refill_mail`.

import reflow

fn refilled(text: Str, width: Int = 72) -> List<Text> { reflow.refill_mail(text, width, _ => 1) }

fn quoted(text: Str, width: Int = 72) -> List<Text> {
  reflow.refill_mail(text, width, _ => 1, as_reply: true)
}

fn justified(text: Str, width: Int) -> List<Text> {
  reflow.refill_mail(text, width, _ => 1, justify: true)
}

test "each depth is filled by itself" {
  mail = ">> Shall we meet on Thursday\n> > at three?\n>>\n>> Bob\n>Yes, if the room\n> is free.\n"
  expect refilled(mail + "It is.\n", 20) == [
    "> > Shall we meet on",
    "> > Thursday at",
    "> > three?",
    "> >",
    "> > Bob",
    "> Yes, if the room",
    "> is free.",
    "It is.",
  ]
}

test "a reply is one deeper, and keeps every blank line but those at the end" {
  expect quoted("\n> Lunch?\n\n\nYes, at noon in the canteen.\n\n", 16)
    == [">", "> > Lunch?", ">", ">", "> Yes, at noon", "> in the", "> canteen."]
}

test "a mark may have three spaces before it, and takes one after it" {
  expect refilled(each(">>a", "> > a", "   >    > a", ">>    a")) == ["> > a"]
}

test "a blank line keeps its marks, whatever the width" {
  expect refilled("a\n \t\n>>> \u{3000}\nb", 0) == ["a", "", "> > >", "b"]
}

test "only unquoted blank lines are dropped from the end" {
  expect refilled("a\n\n>\n \n\t") == ["a", "", ">"]
  expect quoted("a\n\n>\n \n\t") == ["> a", ">", "> >"]
  expect quoted(each("", "\n", " \r\n\n")).is_empty()
}

test "only a line feed ends a mail's line" {
  gap = each("\r", "\u{c}", "\u{2028}", "\u{2029}")
  expect refilled("> a{gap}{gap}> b\r\n>\r\nc") == ["> a > b", ">", "c"]
}

test "a byte order mark at the start of a mail is part of a word" {
  expect refilled("\u{feff}> a") == ["\u{feff}> a"]
}

test "a change of depth makes a last line, which isn't justified" {
  expect justified("> a b cccc d\ne f", 8) == ["> a    b", "> cccc d", "e f"]
}
