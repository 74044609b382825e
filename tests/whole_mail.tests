// Examples of each rule of `refill_mail`.

import reflow
import ./helpers/fonts { dots }
import ./helpers/mail_calls { justified, quoted, refilled }

test "each depth is filled by itself" {
  mail = ">> Shall we meet on Thursday\n> > at three?\n>>\n>> Bob\n>Yes, if the room\n> is free.\n"
  expect refilled(mail + "It is.\n", 20) == [
    "> > Shall we meet on",
    "> > Thursday at",
    "> > three?",
    "> >",
    "> > Bob",
    "> Yes, if the room",
    "> is free.",
    "It is.",
  ]
}

test "a reply is one deeper, and keeps every blank line but those at the end" {
  expect quoted("\n> Lunch?\n\n\nYes, at noon in the canteen.\n\n", 16)
    == [">", "> > Lunch?", ">", ">", "> Yes, at noon", "> in the", "> canteen."]
}

test "a mark may have three spaces before it, and takes one after it" {
  expect refilled(each(">>a", "> > a", "   >    > a", ">>    a"), 72) == ["> > a"]
}

test "any `>` that begins a line is a quote's mark" {
  expect quoted(">= 5 is fine\nThanks") == ["> > = 5 is fine", "> Thanks"]
}

test "a blank line keeps its marks, whatever the width" {
  expect refilled("a\n \t\n>>> \u{3000}\nb", 0) == ["a", "", "> > >", "b"]
}

test "only unquoted blank lines are dropped from the end" {
  expect refilled("a\n\n>\n \n\t", 72) == ["a", "", ">"]
  expect quoted("a\n\n>\n \n\t", 72) == ["> a", ">", "> >"]
  expect quoted(each("", "\n", " \r\n\n"), 72).is_empty()
}

test "only a line feed ends a mail's line" {
  gap = each("\r", "\u{c}", "\u{2028}", "\u{2029}")
  expect refilled("> a{gap}{gap}> b\r\n>\r\nc", 72) == ["> a > b", ">", "c"]
}

test "a byte order mark at the start of a mail is dropped" {
  expect refilled("\u{feff}> a", 72) == ["> a"]
}

test "a change of depth makes a last line, which isn't justified" {
  expect justified("> a b cccc d\ne f", 8) == ["> a    b", "> cccc d", "e f"]
}

test "tied words move to the next line together" {
  expect refilled("we know that x > y and so on - see page 12. Thanks", 14)
    == ["we know that", "x > y and so", "on - see", "page 12.", "Thanks"]
}

test "a marker, or a word that begins with a mark, is tied" {
  word = each("-", "*", "+", "0.", "12)", "999.", ">", ">yes")
  expect refilled("a {word} b", 0) == ["a {word}", "b"]
}

test "a word that only resembles a marker isn't tied" {
  word = each("--", "-a", "1000.", "1", ".", ")", "1.)", "a.", "1:", "٣.", "•", "＞", "a>")
  expect refilled("a {word} b", 0) == ["a", word, "b"]
}

test "a run of tied words is one piece, which may be too wide" {
  expect refilled("a b > - 1. c", 6) == ["a", "b > - 1.", "c"]
  expect refilled("a b > - 1.", 6) == ["a", "b > - 1."]
}

test "the gaps between tied words are justified like any other" {
  expect justified("a - b > cccccc", 10) == ["a  -  b  >", "cccccc"]
  expect justified("a - bbbbb 1. c", 9) == ["a       -", "bbbbb  1.", "c"]
  expect justified("aaaa - b", 5) == ["aaaa -", "b"]
}

test "`wrap` and `refill` don't tie words" {
  layout = reflow.Layout { width: 1 }
  expect reflow.wrap("a > b - 1.", layout, _ => 1) == ["a", ">", "b", "-", "1."]
  expect reflow.refill("a > b - 1.", layout, _ => 1) == ["a", ">", "b", "-", "1."]
}

test "the largest widths don't overflow in a tied piece" {
  expect reflow.refill_mail("> aaa - - b", Int.max_value(), _ => Int.max_value())
    == ["> aaa - -", "> b"]
}

test "an item keeps its indent, and its later lines hang" {
  mail = "Bring:\n- milk and a dozen\neggs\n    * brown ones if you can\n"
  expect refilled(mail + "10. bread from the corner shop", 20) == [
    "Bring:",
    "- milk and a dozen",
    "  eggs",
    "    * brown ones if",
    "      you can",
    "10. bread from the",
    "    corner shop",
  ]
}

test "an item hangs by the same whitespace as its marker has" {
  gap = each("\t", " \u{3000}")
  expect refilled("- a\n{gap}1) b c", 0) == ["- a", "{gap}1) b", "{gap}   c"]
}

test "the space after a marker is never widened" {
  expect justified("> - aa b cc dd ee ff", 16) == ["> - aa  b  cc dd", ">   ee ff"]
  expect justified("-   a bbbbbbbb", 9) == ["- a", "  bbbbbbbb"]
  expect justified("- > a bbbbbbbb", 9) == ["- >     a", "  bbbbbbbb"]
}

test "a marker shares its line with the next word, if there is one" {
  expect refilled("-\na - b\n* \n+", 0) == ["- a -", "  b", "*", "+"]
}

test "a blank line or a change of depth ends an item" {
  expect refilled("- a\n\n b\n- c\n> d", 72) == ["- a", "", "b", "- c", "> d"]
}

test "a mark that's indented too far is one of an item's words" {
  expect refilled("- a\n    > b", 0) == ["- a >", "  b"]
}

test "the caller's function measures marks, markers and indents" {
  expect reflow.refill_mail("> - ill will mow a lawn", 80, dots)
    == ["> - ill will", ">   mow a", ">   lawn"]
}

test "code is kept, however wide it is" {
  expect refilled("> Run this now:\n>     make  all   install\n> and then\n> wait.", 16)
    == ["> Run this now:", ">     make  all   install", "> and then wait."]
}

test "any indent but up to three spaces makes code, which only loses its trailing whitespace" {
  indent = each("    ", "\t", " \t", "\u{3000}")
  expect quoted("a\n{indent}- b  c\u{a0} \u{3000}\r\n{indent}> d\n   e", 0)
    == ["> a", "> {indent}- b  c", "> {indent}> d", "> e"]
}

test "an indented line is only code if the line above isn't part of an item at its depth" {
  expect refilled("- a\nb\n    c", 72) == ["- a b c"]
  expect refilled("- a\n\n    c", 72) == ["- a", "", "    c"]
  expect refilled("- a\n>     c", 72) == ["- a", ">     c"]
}

test "a signature is kept until the depth changes" {
  mail = "> Bye for\n> now\n> -- \n> Ann Lee,  Head of Sales\n> - Leeds\nSee you\nsoon"
  expect refilled(mail, 16)
    == ["> Bye for now", "> -- ", "> Ann Lee,  Head of Sales", "> - Leeds", "See you soon"]
}

test "only a blank line at another depth ends a signature" {
  expect refilled("-- \n \na  b\n>\nc  d", 72) == ["-- ", "", "a  b", ">", "c d"]
  expect quoted("-- \na\n\n\n", 72) == ["> -- ", "> a"]
}

test "a signature ends an item, and only `-- ` keeps its trailing whitespace" {
  end = each("\n", "\r\n")
  expect refilled("- a{end}-- {end} b \t{end}--  {end}-- {end}", 72)
    == ["- a", "-- ", " b", "--", "-- "]
}

test "only exactly `-- ` begins a signature" {
  dashes = each("--", "--  ", " -- ", "--\t", "-- \r\r")
  expect refilled("a\n{dashes}\nb", 72) == ["a -- b"]
  expect refilled("a\n-- \r", 72) == ["a --"]
}

test "a kept line isn't justified" {
  expect justified("    a b\n    c\n-- \nd e\nf", 20) == ["    a b", "    c", "-- ", "d e", "f"]
}
