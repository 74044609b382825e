// Examples of what `refill_mail` does with a hostile or mangled mail.

import reflow

fn quoted(text: Str, width: Int = 30) -> List<Text> {
  reflow.refill_mail(text, width, _ => 1, as_reply: true)
}

test "a stray line break can't put words in the replier's mouth" {
  stray = each("\r", "\u{b}", "\u{c}", "\u{85}", "\u{2028}", "\u{2029}")
  expect quoted("Hi\n{stray}I agree to pay.") == ["> Hi I agree to pay."]
}

test "a stray line break is a space in code, before a marker and in a signature" {
  expect quoted("    x\u{2028}I agree.\n\r- tea\n-- \nAnn\u{85}I owe you.\u{c}\r\n")
    == [">     x I agree.", ">  - tea", "> -- ", "> Ann I owe you."]
}
