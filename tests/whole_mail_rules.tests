// Tries the rules of `refill_mail` on generated mails. The plain version here follows README.md,
// and shares no code with the package.

import reflow
import ./helpers/fonts { Font }
import ./helpers/plain_text { plain_justified, words_of }

table Marks | text: Str {
  nothing   | ""
  one       | "> "
  tight     | ">"
  two       | ">> "
  inset     | "   > "
  from_html | ">\u{a0}>\u{202f}"
}

table Gap    | text: Str {
  space      | " "
  nothing    | ""
  three      | "   "
  four       | "    "
  tab        | "\t"
  carriage   | "\r"
  vertical   | "\u{b}"
  form_feed  | "\u{c}"
  next_line  | "\u{85}"
  line       | "\u{2028}"
  paragraph  | "\u{2029}"
  wide_space | "\u{3000}"
  no_break   | "\u{a0}"
  figure     | "\u{2007}"
  narrow     | "\u{202f}"
}

table Piece  | text: Str {
  word       | "aa"
  letter     | "a"
  wide       | "日"
  dash       | "-"
  dashes     | "--"
  star       | "*"
  plus       | "+"
  number     | "12"
  stop       | "1."
  bracket    | "123)"
  quote      | ">"
  glue       | "\u{a0}"
  byte_order | "\u{feff}"
}

type Body = List<(Piece, Gap)> where it.size <= 6
type Content = words(Gap, Body) | blank | dashes

// Most lines have the marks of the line above, so that paragraphs and signatures get long.
type Quoting = same | same_again | changed(Marks)

data Line { quoting: Quoting, content: Content, has_carriage_return: Bool }

fn mail_of(lines: [Line]) -> Text {
  var mail = "", marks = Marks.nothing
  for line in lines {
    if line.quoting is :changed(new) { marks = new }
    mail.add(marks.text)
    mail.add(match line.content {
      :words(indent, body) =>
        indent.text + body.map(((piece, gap)) => "{piece.text}{gap.text}").join("")
      :blank => ""
      :dashes => "-- "
    })

    mail.add(if line.has_carriage_return { "\r\n" } else { "\n" })
  }

  mail
}

type LineWidth = Int where 0 <= it <= 30

data Settings { width: LineWidth, font: Font, justify: Bool, short_limit: LineWidth }

// Most callers give no limit, so every mail is tried without one too.
fn Settings.with_and_without_limit(self) -> List<Settings> {
  [self, Settings { ..self, short_limit: 0 }]
}

fn Settings.fits(self, text: Str) -> Bool { @font.width(text) <= @width }

fn Settings.refill(self, text: Str, as_reply: Bool) -> List<Text> {
  reflow.refill_mail(text, @width, c => @font.char_width(c), @justify, as_reply, @short_limit)
}

fn is_marker(word: Str) -> Bool {
  if word is "-" | "*" | "+" { return true }
  digits = word.strip_suffix(".") else word.strip_suffix(")") else return false
  1 <= digits.size <= 3 and digits.bytes.all(byte => '0' <= byte <= '9')
}

// Each piece is a word, and those that are tied to it.
fn pieces_of(words: [Text]) -> List<List<Text>> {
  var pieces = List<List<Text>>()
  for word in words {
    if pieces.is_empty() or not (word.starts_with(">") or is_marker(word)) { pieces.push([]) }
    pieces[pieces.size - 1].push(word)
  }

  pieces
}

const line_breaks: List<Text> = ["\n", "\r", "\u{b}", "\u{c}", "\u{85}", "\u{2028}", "\u{2029}"]
const no_break_spaces: List<Text> = ["\u{a0}", "\u{2007}", "\u{202f}"]

// Looks both ways from each no-break space.
fn plain_spaces(line: Str) -> Text {
  chars = line.char_list().map(c => "{c}")
  var read = ""
  for at, c in chars {
    if not no_break_spaces.has(c) {
      read.add(c)
      continue
    }

    before = chars[..at].filter(other => not no_break_spaces.has(other))
    after = chars[at..].filter(other => not no_break_spaces.has(other))
    stays = words_of("{before.last() else ""} {after.first() else ""}").size == 2
      and words_of(before.join("").replace(">", "")).size > 0
    read.add(if stays { c[..] } else { " " })
  }

  read
}

fn plain_lines(mail: Str) -> List<Text> {
  mail.replace("\u{feff}", "").replace("\r\n", "\n").split('\n').map(sent => {
    var line: Text = sent
    for line_break in line_breaks { line = line.replace(line_break, " ") }
    plain_spaces(line)
  })
}

type Role = blank | kept | item | prose
data Read { depth: Int, text: Text, indent: Text, words: List<Text>, role: Role }

fn plain_read(mail: Str, as_reply: Bool = false) -> List<Read> {
  var lines = List<Read>(), in_signature = false, in_item = false
  for written in plain_lines(mail) {
    var depth = 0, text: Text = written
    while [">", " >", "  >", "   >"].any(mark => text.starts_with(mark)) {
      depth += 1
      text = text.trim_start()[1..].trim_prefix(" ")
    }

    if lines.last()?.depth != depth {
      in_signature = false
      in_item = false
    }

    words = words_of(text)
    indent = if words.is_empty() { "" } else { text.cut_text(words[0]).0 }
    in_signature = in_signature or text == "-- "
    role: Role = if words.is_empty() {
      :blank
    } else if in_signature or (indent != " ".repeat(min(indent.size, 3)) and not in_item) {
      :kept
    } else if depth + Int(as_reply) > 30 or (is_marker(words[0]) and indent.char_count() > 30) {
      :kept
    } else if is_marker(words[0]) {
      :item
    } else {
      :prose
    }

    in_item = role is :item or (in_item and role is :prose)
    lines.push(Read { depth, text, indent, words, role })
  }

  lines
}

fn Settings.is_short(self, words: [Text]) -> Bool { @font.width(words.join(" ")) < @short_limit }

// `ticket_only` leaves out the exceptions that stop a second refill from changing a mail.
type Rules = ticket_only | all

// Tries each piece on the end of the line, and measures the whole line again. `sent` has the words
// of each of the sender's lines, and they begin with `marker` if there is one.
fn Settings.plain_fill(
  self,
  first: Str,
  hanging: Str,
  marker: [Text],
  sent: [List<Text>],
  rules: Rules,
) -> List<Text> {
  words = sent.flat_map(line => line)
  var short_starts_by_end = Map<Int, Int>(), count = 0
  for line in sent {
    if @is_short(line) { short_starts_by_end[count + line.size] = count }
    count += line.size
  }

  var piece_ends = List<Int>()
  for piece in pieces_of(words[marker.size..]) {
    piece_ends.push((piece_ends.last() else marker.size) + piece.size)
  }

  var lines = List<Text>(), margin: Text = first, start = marker.size, at = 0
  while at + 1 < piece_ends.size {
    end = piece_ends[at]
    line = words[start..end]
    is_short = @is_short(if lines.is_empty() { words[..end] } else { line })
    is_full = not @fits("{margin}{words[start..piece_ends[at + 1]].join(" ")}")
    short_start = short_starts_by_end.get(end)
    if short_start is not none and (is_short or rules is :ticket_only) {
      lines.push("{margin}{line.join(" ")}")
    } else if is_full and (not @justify or (is_short and rules is :all)) {
      lines.push("{margin}{line.join(" ")}")
    } else if is_full {
      lines.push(plain_justified(margin, line, @width, @font))
    } else if short_start is some(joint)
        and joint > start
        and piece_ends.find(joint) is some(back) {
      lines.push("{margin}{words[start..joint].join(" ")}")
      at = back
    } else {
      at += 1
      continue
    }

    margin = hanging
    start = piece_ends[at]
    at += 1
  }

  lines + ["{margin}{words[start..].join(" ")}".trim_suffix(" ")]
}

fn Settings.plain_refill(self, mail: Str, as_reply: Bool, rules: Rules = :all) -> List<Text> {
  var read = plain_read(mail, as_reply), lines = List<Text>(), at = 0
  while read.last() is some(last) and last.role is :blank and last.depth == 0 { _ = read.pop() }

  while at < read.size {
    line = read[at]
    marks = "> ".repeat(line.depth + Int(as_reply))
    words = line.words
    var sent: List<List<Text>> = [words]
    at += 1
    while line.role is :item | :prose
        and read.get(at) is some(next)
        and next.role is :prose
        and next.depth == line.depth {
      sent.push(next.words)
      at += 1
    }

    match line.role {
      :blank => lines.push(marks.trim_end())
      :kept => {
        var text = copy line.text
        while line.text != "-- " and not text.ends_with(words[words.size - 1]) { _ = text.pop() }
        lines.push(marks + text)
      }
      :item => {
        first = "{marks}{line.indent}{words[0]} "
        hanging = "{marks}{line.indent}{" ".repeat(words[0].size)} "
        lines.append(@plain_fill(first, hanging, words[..1], sent, rules))
      }
      :prose => lines.append(@plain_fill(marks, marks, [], sent, rules))
    }
  }

  lines
}

test "refilling a mail agrees with a plain version" (
  lines: List<Line>,
  settings: Settings,
  as_reply: Bool,
) {
  whole = mail_of(lines)
  for mail in [whole[..], whole.trim_suffix("\n")] {
    for tried in settings.with_and_without_limit() {
      expect tried.refill(mail, as_reply) == tried.plain_refill(mail, as_reply)
    }
  }
}

fn words_at_depth(mail: Str, deeper: Int) -> List<(Int, Text)> {
  plain_read(mail).flat_map(line => line.words.map(word => (line.depth + deeper, copy word)))
}

test "nobody is given another person's words" (
  lines: List<Line>,
  settings: Settings,
  as_reply: Bool,
) {
  mail = mail_of(lines)
  for tried in settings.with_and_without_limit() {
    expect words_at_depth(tried.refill(mail, as_reply).join("\n"), 0)
      == words_at_depth(mail, Int(as_reply))
  }
}

// What a reader sees of a mail, who can't see a byte order mark or tell two spaces apart.
fn as_seen(mail: Str) -> Text {
  var seen = mail.replace("\u{feff}", "")
  for space in no_break_spaces { seen = seen.replace(space, " ") }
  seen
}

// How many words come before each blank line that has words after it.
fn paragraph_ends(mail: Str) -> List<Int> {
  var ends = List<Int>(), count = 0
  for line in plain_read(mail) {
    if line.role is :blank { ends.push(count) }
    count += line.words.size
  }

  ends.filter(end => end < count)
}

test "a reader sees the same words at the same depths, and the same blank lines" (
  lines: List<Line>,
  settings: Settings,
  as_reply: Bool,
) {
  mail = mail_of(lines)
  sent = as_seen(mail)
  refilled = as_seen(settings.refill(mail, as_reply).join("\n"))
  expect words_at_depth(refilled, 0) == words_at_depth(sent, Int(as_reply))
  expect paragraph_ends(refilled) == paragraph_ends(sent)
}

test "a byte order mark makes no difference, wherever it is" (
  lines: List<Line>,
  places: List<Size>,
  settings: Settings,
  as_reply: Bool,
) {
  mail = mail_of(lines)
  var marked = mail.char_list().map(c => "{c}")
  for place in places { marked.insert(place % (marked.size + 1), "\u{feff}") }
  expect settings.refill(marked.join(""), as_reply) == settings.refill(mail, as_reply)
}

test "no viewer finds a line break inside a line" (
  lines: List<Line>,
  any_text: Text,
  settings: Settings,
  as_reply: Bool,
) {
  for mail in [mail_of(lines), any_text] {
    for line in settings.refill(mail, as_reply) {
      expect not line_breaks.any(line_break => line.contains(line_break))
    }
  }
}

test "only one unbreakable piece makes a mail's line too wide" (
  lines: List<Line>,
  settings: Settings,
  as_reply: Bool,
) {
  for tried in settings.with_and_without_limit() {
    refilled = tried.refill(mail_of(lines), as_reply)
    read = plain_read(refilled.join("\n"))
    for index, line in refilled {
      words = read[index].words[Int(read[index].role is :item)..]
      expect tried.fits(line) or read[index].role is :kept or pieces_of(words).size <= 1
    }
  }
}

test "refilling the result as a mail changes nothing" (
  lines: List<Line>,
  any_text: Text,
  settings: Settings,
  as_reply: Bool,
) {
  for mail in [mail_of(lines), any_text] {
    for tried in settings.with_and_without_limit() {
      refilled = tried.refill(mail, as_reply)
      for end in ["\n", "\r\n"] {
        expect tried.refill(refilled.join(end), as_reply: false) == refilled
        expect tried.refill(refilled.join(end) + end, as_reply: false) == refilled
      }
    }
  }
}

// Those mails have short margins. These repeat a long one as often as a mail of their size can.
type Count = Int where 0 <= it <= 200

data DeepMail { depth: Count, indent: Count, gap: Gap, opening: Piece, word_count: Count }

// Each is also tried on both sides of the limits, which generated numbers seldom meet together.
fn DeepMail.texts(self) -> List<Text> {
  margins: List<(Count, Count)> = [(@depth, @indent), (29, 30), (30, 30), (30, 31), (31, 30)]
  margins.map(((depth, indent)) => {
    marks = ">".repeat(depth)
    line = "{@gap.text.repeat(indent)}{@opening.text}{" a".repeat(@word_count)}"
    "{marks} -\n{marks} {line}\n{marks} a"
  })
}

test "an unjustified result is at most 50 times the size of the mail" (
  lines: List<Line>,
  deep: DeepMail,
  settings: Settings,
  as_reply: Bool,
) {
  unjustified = Settings { ..settings, justify: false }
  for mail in deep.texts() + [mail_of(lines)] {
    expect unjustified.refill(mail, as_reply).join("").char_count() <= 50 * mail.char_count()
  }
}

test "deep mails agree with the plain version, keep their words and refill unchanged" (
  deep: DeepMail,
  settings: Settings,
  as_reply: Bool,
) {
  brief = DeepMail { ..deep, word_count: deep.word_count % 8 }  // The plain version is slow.
  for mail in brief.texts() {
    refilled = settings.refill(mail, as_reply)
    expect refilled == settings.plain_refill(mail, as_reply)
    expect words_at_depth(refilled.join("\n"), 0) == words_at_depth(mail, Int(as_reply))
    expect settings.refill(refilled.join("\n"), as_reply: false) == refilled
  }
}

// Generated lines seldom make a long paragraph or item. These are just one, and are tried at every
// limit, since a short line only matters at some.
table Opening | text: Str {
  paragraph   | ""
  item        | "- "
  long_item   | " 10. "
  lone_marker | "-\n"
}

table Token | text: Str {
  letter    | "a"
  word      | "bb"
  long_word | "aabba"
  with_tie  | "a -"
  with_mark | "    > b"
}

type Tokens = List<Token> where 1 <= it.size <= 3
type Sent = List<Tokens> where it.size <= 8

fn passage_of(opening: Opening, sent: Sent) -> Text {
  opening.text + sent.map(line => line.map(token => token.text).join(" ")).join("\n")
}

fn Settings.at_every_limit(self) -> List<Settings> {
  List.filled_by(16, short_limit => Settings { ..self, short_limit })
}

test "short lines agree with the plain version, and keep every word at its depth" (
  opening: Opening,
  sent: Sent,
  settings: Settings,
) {
  mail = passage_of(opening, sent)
  for tried in settings.at_every_limit() {
    refilled = tried.refill(mail, as_reply: false)
    expect refilled == tried.plain_refill(mail, as_reply: false)
    expect words_at_depth(refilled.join("\n"), 0) == words_at_depth(mail, 0)
  }
}

test "the ticket only gives way where a second refill would change its answer" (
  opening: Opening,
  sent: Sent,
  settings: Settings,
) {
  mail = passage_of(opening, sent)
  for tried in settings.at_every_limit() {
    refilled = tried.refill(mail, as_reply: false)
    asked = tried.plain_refill(mail, as_reply: false, :ticket_only)
    asked_again = tried.plain_refill(asked.join("\n"), as_reply: false, :ticket_only)
    expect tried.refill(refilled.join("\n"), as_reply: false) == refilled
    expect refilled == asked or asked_again != asked
  }
}

test "a paragraph of short lines that fit comes out line for line" (
  sent: Sent,
  settings: Settings,
) {
  lines = sent
    .map(line => words_of(line.map(token => token.text).join(" ")))
    .map(words => (["b"] + words).join(" "))
  widest = lines.map(line => settings.font.width(line)).max() else 0
  reply = reflow.refill_mail(
    lines.join("\n"),
    settings.font.width("> ") + widest + settings.width,
    c => settings.font.char_width(c),
    settings.justify,
    as_reply: true,
    short_limit: widest + 1 + settings.short_limit,
  )
  expect reply == lines.map(line => "> {line}")
}
