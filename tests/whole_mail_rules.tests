// Tries the rules of `refill_mail` on generated mails.

import reflow
import ./helpers/mail_generators { DeepMail, Line, Opening, Sent, mail_of, passage_of }
import ./helpers/mail_settings { Settings }
import ./helpers/plain_mail { line_breaks, no_break_spaces, pieces_of, plain_read, plain_refill }
import ./helpers/plain_text { words_of }

test "refilling a mail agrees with a plain version" (
  lines: List<Line>,
  settings: Settings,
  as_reply: Bool,
) {
  whole = mail_of(lines)
  for mail in [whole[..], whole.trim_suffix("\n")] {
    for tried in settings.with_and_without_limit() {
      expect tried.refill(mail, as_reply) == plain_refill(mail, tried, as_reply)
    }
  }
}

fn words_at_depth(mail: Str, deeper: Int) -> List<(Int, Text)> {
  plain_read(mail).flat_map(line => line.words.map(word => (line.depth + deeper, copy word)))
}

test "nobody is given another person's words" (
  lines: List<Line>,
  settings: Settings,
  as_reply: Bool,
) {
  mail = mail_of(lines)
  for tried in settings.with_and_without_limit() {
    expect words_at_depth(tried.refill(mail, as_reply).join("\n"), 0)
      == words_at_depth(mail, Int(as_reply))
  }
}

// What a reader sees of a mail, who can't see a byte order mark or tell two spaces apart.
fn as_seen(mail: Str) -> Text {
  var seen = mail.replace("\u{feff}", "")
  for space in no_break_spaces { seen = seen.replace(space, " ") }
  seen
}

// How many words come before each blank line that has words after it.
fn paragraph_ends(mail: Str) -> List<Int> {
  var ends = List<Int>(), count = 0
  for line in plain_read(mail) {
    if line.role is :blank { ends.push(count) }
    count += line.words.size
  }

  ends.filter(end => end < count)
}

test "a reader sees the same words at the same depths, and the same blank lines" (
  lines: List<Line>,
  settings: Settings,
  as_reply: Bool,
) {
  mail = mail_of(lines)
  sent = as_seen(mail)
  refilled = as_seen(settings.refill(mail, as_reply).join("\n"))
  expect words_at_depth(refilled, 0) == words_at_depth(sent, Int(as_reply))
  expect paragraph_ends(refilled) == paragraph_ends(sent)
}

test "a byte order mark makes no difference, wherever it is" (
  lines: List<Line>,
  places: List<Size>,
  settings: Settings,
  as_reply: Bool,
) {
  mail = mail_of(lines)
  var marked = mail.char_list().map(c => "{c}")
  for place in places { marked.insert(place % (marked.size + 1), "\u{feff}") }
  expect settings.refill(marked.join(""), as_reply) == settings.refill(mail, as_reply)
}

test "no viewer finds a line break inside a line" (
  lines: List<Line>,
  any_text: Text,
  settings: Settings,
  as_reply: Bool,
) {
  for mail in [mail_of(lines), any_text] {
    for line in settings.refill(mail, as_reply) {
      expect not line_breaks.any(line_break => line.contains(line_break))
    }
  }
}

test "only one unbreakable piece makes a mail's line too wide" (
  lines: List<Line>,
  settings: Settings,
  as_reply: Bool,
) {
  for tried in settings.with_and_without_limit() {
    refilled = tried.refill(mail_of(lines), as_reply)
    read = plain_read(refilled.join("\n"))
    for index, line in refilled {
      words = read[index].words[Int(read[index].role is :item)..]
      expect tried.fits(line) or read[index].role is :kept or pieces_of(words).size <= 1
    }
  }
}

test "refilling the result as a mail changes nothing" (
  lines: List<Line>,
  any_text: Text,
  settings: Settings,
  as_reply: Bool,
) {
  for mail in [mail_of(lines), any_text] {
    for tried in settings.with_and_without_limit() {
      refilled = tried.refill(mail, as_reply)
      for end in ["\n", "\r\n"] {
        expect tried.refill(refilled.join(end), as_reply: false) == refilled
        expect tried.refill(refilled.join(end) + end, as_reply: false) == refilled
      }
    }
  }
}

test "an unjustified result is at most 50 times the size of the mail" (
  lines: List<Line>,
  deep: DeepMail,
  settings: Settings,
  as_reply: Bool,
) {
  unjustified = Settings { ..settings, justify: false }
  for mail in deep.texts() + [mail_of(lines)] {
    expect unjustified.refill(mail, as_reply).join("").char_count() <= 50 * mail.char_count()
  }
}

test "deep mails agree with the plain version, keep their words and refill unchanged" (
  deep: DeepMail,
  settings: Settings,
  as_reply: Bool,
) {
  brief = DeepMail { ..deep, word_count: deep.word_count % 8 }  // The plain version is slow.
  for mail in brief.texts() {
    refilled = settings.refill(mail, as_reply)
    expect refilled == plain_refill(mail, settings, as_reply)
    expect words_at_depth(refilled.join("\n"), 0) == words_at_depth(mail, Int(as_reply))
    expect settings.refill(refilled.join("\n"), as_reply: false) == refilled
  }
}

test "short lines agree with the plain version, and keep every word at its depth" (
  opening: Opening,
  sent: Sent,
  settings: Settings,
) {
  mail = passage_of(opening, sent)
  for tried in settings.at_every_limit() {
    refilled = tried.refill(mail, as_reply: false)
    expect refilled == plain_refill(mail, tried, as_reply: false)
    expect words_at_depth(refilled.join("\n"), 0) == words_at_depth(mail, 0)
  }
}

test "an exception for short lines only applies where a second refill would change the answer" (
  opening: Opening,
  sent: Sent,
  settings: Settings,
) {
  mail = passage_of(opening, sent)
  for tried in settings.at_every_limit() {
    refilled = tried.refill(mail, as_reply: false)
    simple = plain_refill(mail, tried, as_reply: false, :no_exceptions)
    simple_again = plain_refill(simple.join("\n"), tried, as_reply: false, :no_exceptions)
    expect tried.refill(refilled.join("\n"), as_reply: false) == refilled
    expect refilled == simple or simple_again != simple
  }
}

test "a paragraph of short lines that fit comes out line for line" (
  sent: Sent,
  settings: Settings,
) {
  lines = sent
    .map(line => words_of(line.map(token => token.text).join(" ")))
    .map(words => (["b"] + words).join(" "))
  widest = lines.map(line => settings.font.width(line)).max() else 0
  reply = reflow.refill_mail(
    lines.join("\n"),
    settings.font.width("> ") + widest + settings.width,
    c => settings.font.char_width(c),
    settings.justify,
    as_reply: true,
    short_limit: widest + 1 + settings.short_limit,
  )
  expect reply == lines.map(line => "> {line}")
}
