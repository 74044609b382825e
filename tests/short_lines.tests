// Examples of how `refill_mail` keeps short lines apart.

import reflow
import sim
import tasks
import ./helpers/fonts { dots }
import ./helpers/mail_calls { justified, quoted, refilled }

const address = "> Acme Ltd\n> 12 High Street\n> Leeds"

test "an address and a sign-off keep their lines" {
  expect quoted("{address}\n\nBest,\nPriya", 30, 15)
    == ["> > Acme Ltd", "> > 12 High Street", "> > Leeds", ">", "> Best,", "> Priya"]
}

test "no line is short unless there's a limit" {
  expect reflow.refill_mail("{address}\n\nBest,\nPriya", 30, _ => 1, as_reply: true)
    == ["> > Acme Ltd 12 High Street", "> > Leeds", ">", "> Best, Priya"]
  expect reflow.refill_mail("a\nb", 30, _ => 0) == ["a b"]
}

test "a line that's exactly as wide as the limit isn't short" {
  expect refilled(address, 30, 14) == ["> Acme Ltd", "> 12 High Street Leeds"]
}

test "marks, indents and extra spaces don't count" {
  expect refilled("> >   Dear    Ann,\n> > thank you for the\n> > lovely flowers you sent", 24, 10)
    == ["> > Dear Ann,", "> > thank you for the", "> > lovely flowers you", "> > sent"]
}

test "a short line joins the one above it" {
  expect refilled("Please send the parcel on\nto me:\nAnn Lee\nLeeds", 22, 12)
    == ["Please send the parcel", "on to me:", "Ann Lee", "Leeds"]
}

test "a short line may be split to fill the one above" {
  expect refilled("Please send the parcel to:\nAnn Lee\nLeeds", 30, 12)
    == ["Please send the parcel to: Ann", "Lee", "Leeds"]
}

test "an item's marker counts, and its later lines hang" {
  expect refilled("- Ann Lee\nroom 4\n10. Bob Day\nroom 5\n-\ntea", 30, 10)
    == ["- Ann Lee", "  room 4", "10. Bob Day room 5", "- tea"]
  expect refilled("   - Ann Lee\nroom 4", 30, 9) == ["   - Ann Lee room 4"]
}

test "the line before a kept break isn't justified" {
  expect justified("Hi to all\naa b cc dd ee ff gg", 14, 10)
    == ["Hi to all", "aa  b cc dd ee", "ff gg"]
}

test "a reply can be justified and keep short lines apart" {
  (short_limit, second) = each((7, "> >    aa  b  cc"), (8, "> >    aa b cc"))
  mail = "> 1. Ann\n> aa b cc dd ee ff"
  expect reflow.refill_mail(mail, 16, _ => 1, justify: true, as_reply: true, short_limit)
    == ["> > 1. Ann", second, "> >    dd ee ff"]
}

test "the caller's function decides which lines are short" {
  expect reflow.refill_mail("ill will\nmow mow\na lawn", 200, dots, short_limit: 40)
    == ["ill will", "mow mow a lawn"]
}

test "a short line is wrapped if it doesn't fit" {
  expect refilled("aa bb cc\nd\ne", 6, 20) == ["aa bb", "cc", "d", "e"]
}

test "a marker that's alone doesn't count toward the next line" {
  expect refilled("-\ntea cup\na", 7, 8) == ["- tea", "  cup", "  a"]
}

test "a tied word doesn't begin a line, even after a short one" {
  expect refilled("- a\n    > b\nc", 30, 10) == ["- a > b", "  c"]
  expect refilled("10. a\n    > b", 30, 10) == ["10. a > b"]
}

test "a limit doesn't change blank lines, code or signatures" {
  lines: List<Text> = ["a", "", "    b  c", "    d", ">", "-- ", "e  f", "g"]
  expect justified(lines.join("\n"), 2, each(0, 3, 99)) == lines
}

test "the largest widths and limit don't overflow" {
  most = Int.max_value()
  expect reflow.refill_mail("- aa\nb\nc", most, _ => most, short_limit: most)
    == ["- aa", "  b", "  c"]
  expect refilled("- aa\nb\nc", most, most) == ["- aa", "  b", "  c"]
}

test "a negative limit is a caller's mistake, like a negative width" {
  (width, short_limit) = each((-1, 0), (0, -1))
  sim.allow_panics(1)
  expect tasks.isolated(() => refilled("", width, short_limit)) fails tasks.StopReport { .. }
}

// The rest of these show README.md's three exceptions for short lines, which stop a second refill
// from changing the mail.

test "a short line begins a new line, if joining the one above would lose its break" {
  lines: List<Text> = ["Please send it to:", "Ann Lee", "UK"]
  expect refilled(lines.join("\n"), 30, 12) == lines
  expect justified(lines.join("\n"), 30, 12) == lines
}

test "a short line still joins the one above, if the next piece won't fit after it" {
  expect refilled("Please send it to:\nAnn Lee\nLeeds", 30, 12)
    == ["Please send it to: Ann Lee", "Leeds"]
  expect refilled("Please send it to:\nAnn Lee\nUK - EU", 30, 12)
    == ["Please send it to: Ann Lee", "UK - EU"]
}

test "a full line that isn't short is justified, even before a kept break" {
  expect justified("Please send it to:\nAnn Lee\nLeeds", 30, 12)
    == ["Please  send  it  to:  Ann Lee", "Leeds"]
}

test "a line that only wrapping made short isn't justified" {
  expect justified("a b cccccccccccc", 12, 4) == ["a b", "cccccccccccc"]
  expect justified("- a b cccccccccc", 12, 6) == ["- a b", "  cccccccccc"]
  expect justified("- a b cccccccccc", 12, 5) == ["- a        b", "  cccccccccc"]
}

test "a short line loses its break if it has to join a line, and they aren't short together" {
  expect refilled("-\ntea cup\nand a saucer", 30, 8) == ["- tea cup and a saucer"]
  expect refilled("- a tea cup\n    > b\nand a saucer", 30, 8) == ["- a tea cup > b and a saucer"]
  expect refilled("-\ntea cup\nmilk\nsugar", 30, 8) == ["- tea cup", "  milk", "  sugar"]
}
