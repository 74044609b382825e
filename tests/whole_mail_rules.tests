// Tries the rules of `refill_mail` on generated mails. The plain version here follows README.md,
// and shares no code with the package.

import reflow

table Marks | text: Str {
  nothing   | ""
  one       | "> "
  tight     | ">"
  two       | ">> "
  inset     | "   > "
}

table Gap    | text: Str {
  space      | " "
  nothing    | ""
  three      | "   "
  four       | "    "
  tab        | "\t"
  carriage   | "\r"
  wide_space | "\u{3000}"
}

table Piece  | text: Str {
  word       | "aa"
  letter     | "a"
  wide       | "日"
  dash       | "-"
  dashes     | "--"
  star       | "*"
  plus       | "+"
  number     | "12"
  stop       | "1."
  bracket    | "123)"
  quote      | ">"
  glue       | "\u{a0}"
  byte_order | "\u{feff}"
}

type Body = List<(Piece, Gap)> where it.size <= 6
type Content = words(Gap, Body) | blank | dashes

// Most lines have the marks of the line above, so that paragraphs and signatures get long.
type Quoting = same | same_again | changed(Marks)

data Line { quoting: Quoting, content: Content, has_carriage_return: Bool }

fn mail_of(lines: [Line]) -> Text {
  var mail = "", marks = Marks.nothing
  for line in lines {
    if line.quoting is :changed(new) { marks = new }
    mail.add(marks.text)
    mail.add(match line.content {
      :words(indent, body) =>
        indent.text + body.map(((piece, gap)) => "{piece.text}{gap.text}").join("")
      :blank => ""
      :dashes => "-- "
    })

    mail.add(if line.has_carriage_return { "\r\n" } else { "\n" })
  }

  mail
}

type Small = Int where 0 <= it <= 3
type LineWidth = Int where 0 <= it <= 30

data Settings {
  width: LineWidth,
  letter: Small,
  space: Small,
  other: Small,
  justify: Bool,
  short_limit: LineWidth,
}

// Most callers give no limit, so every mail is tried without one too.
fn Settings.with_and_without_limit(self) -> List<Settings> {
  [self, Settings { ..self, short_limit: 0 }]
}

fn Settings.char_width(self, c: Char) -> Int {
  if c == 'a' { @letter } else if c == ' ' { @space } else { @other }
}

fn Settings.measure(self, text: Str) -> Int { text.char_list().sum(c => @char_width(c)) }

fn Settings.fits(self, text: Str) -> Bool { @measure(text) <= @width }

fn Settings.refill(self, text: Str, as_reply: Bool) -> List<Text> {
  reflow.refill_mail(text, @width, c => @char_width(c), @justify, as_reply, @short_limit)
}

fn words_of(text: Str) -> List<Text> { text.replace("\u{3000}", " ").words().map(word => "{word}") }

fn is_marker(word: Str) -> Bool {
  if word is "-" | "*" | "+" { return true }
  digits = word.strip_suffix(".") else word.strip_suffix(")") else return false
  1 <= digits.size <= 3 and digits.bytes.all(byte => '0' <= byte <= '9')
}

// Each piece is a word, and those that are tied to it.
fn pieces_of(words: [Text]) -> List<List<Text>> {
  var pieces = List<List<Text>>()
  for word in words {
    if pieces.is_empty() or not (word.starts_with(">") or is_marker(word)) { pieces.push([]) }
    pieces[pieces.size - 1].push(word)
  }

  pieces
}

type Role = blank | kept | item | prose
data Read { depth: Int, text: Text, indent: Text, words: List<Text>, role: Role }

fn plain_read(mail: Str) -> List<Read> {
  var lines = List<Read>(), in_signature = false, in_item = false
  for written in mail.replace("\r\n", "\n").split('\n') {
    var depth = 0, text: Text = written
    while [">", " >", "  >", "   >"].any(mark => text.starts_with(mark)) {
      depth += 1
      text = text.trim_start()[1..].trim_prefix(" ")
    }

    if lines.last()?.depth != depth {
      in_signature = false
      in_item = false
    }

    words = words_of(text)
    indent = if words.is_empty() { "" } else { text.cut_text(words[0]).0 }
    in_signature = in_signature or text == "-- "
    role: Role = if words.is_empty() {
      :blank
    } else if in_signature or (indent != " ".repeat(min(indent.size, 3)) and not in_item) {
      :kept
    } else if is_marker(words[0]) {
      :item
    } else {
      :prose
    }

    in_item = role is :item or (in_item and role is :prose)
    lines.push(Read { depth, text, indent, words, role })
  }

  lines
}

// Adds one space at a time, going round the gaps from the left, until no more will fit.
fn Settings.plain_justified(self, margin: Str, words: [Text]) -> Text {
  var padded = copy words, gap = 0
  while @justify and words.size > 1 and @space > 0 and @fits("{margin}{padded.join(" ")} ") {
    padded[gap].add(" ")
    gap = (gap + 1) % (words.size - 1)
  }

  "{margin}{padded.join(" ")}"
}

// Tries each piece on the end of the line, and measures the whole line again.
fn Settings.plain_fill(self, first: Str, hanging: Str, words: [Text]) -> List<Text> {
  var lines = List<Text>(), margin: Text = first, line = List<Text>()
  for piece in pieces_of(words) {
    if not line.is_empty() and not @fits("{margin}{(line + piece).join(" ")}") {
      lines.push(@plain_justified(margin, line))
      margin = hanging
      line.clear()
    }

    line.extend(piece)
  }

  lines + ["{margin}{line.join(" ")}".trim_suffix(" ")]
}

fn Settings.plain_refill(self, mail: Str, as_reply: Bool) -> List<Text> {
  var read = plain_read(mail), lines = List<Text>(), at = 0
  while read.last() is some(last) and last.role is :blank and last.depth == 0 { _ = read.pop() }

  while at < read.size {
    line = read[at]
    marks = "> ".repeat(line.depth + Int(as_reply))
    var words = copy line.words
    at += 1
    while line.role is :item | :prose
        and read.get(at) is some(next)
        and next.role is :prose
        and next.depth == line.depth {
      words.extend(next.words)
      at += 1
    }

    match line.role {
      :blank => lines.push(marks.trim_end())
      :kept => {
        var text = copy line.text
        while line.text != "-- " and not text.ends_with(words[words.size - 1]) { _ = text.pop() }
        lines.push(marks + text)
      }
      :item => {
        first = "{marks}{line.indent}{words[0]} "
        hanging = "{marks}{line.indent}{" ".repeat(words[0].size)} "
        lines.append(@plain_fill(first, hanging, words[1..]))
      }
      :prose => lines.append(@plain_fill(marks, marks, words))
    }
  }

  lines
}

test "refilling a mail agrees with a plain version" (
  lines: List<Line>,
  settings: Settings,
  as_reply: Bool,
) {
  whole = mail_of(lines)
  no_limit = Settings { ..settings, short_limit: 0 }
  for mail in [whole[..], whole.trim_suffix("\n")] {
    expect no_limit.refill(mail, as_reply) == no_limit.plain_refill(mail, as_reply)
  }
}

fn words_at_depth(mail: Str, deeper: Int) -> List<(Int, Text)> {
  plain_read(mail).flat_map(line => line.words.map(word => (line.depth + deeper, copy word)))
}

test "nobody is given another person's words" (
  lines: List<Line>,
  settings: Settings,
  as_reply: Bool,
) {
  mail = mail_of(lines)
  for tried in settings.with_and_without_limit() {
    expect words_at_depth(tried.refill(mail, as_reply).join("\n"), 0)
      == words_at_depth(mail, Int(as_reply))
  }
}

test "only one unbreakable piece makes a mail's line too wide" (
  lines: List<Line>,
  settings: Settings,
  as_reply: Bool,
) {
  for tried in settings.with_and_without_limit() {
    refilled = tried.refill(mail_of(lines), as_reply)
    read = plain_read(refilled.join("\n"))
    for index, line in refilled {
      words = read[index].words[Int(read[index].role is :item)..]
      expect tried.fits(line) or read[index].role is :kept or pieces_of(words).size <= 1
    }
  }
}

test "refilling the result as a mail changes nothing" (
  lines: List<Line>,
  any_text: Text,
  settings: Settings,
  as_reply: Bool,
) {
  for mail in [mail_of(lines), any_text] {
    for tried in settings.with_and_without_limit() {
      refilled = tried.refill(mail, as_reply)
      for end in ["\n", "\r\n"] {
        expect tried.refill(refilled.join(end), as_reply: false) == refilled
        expect tried.refill(refilled.join(end) + end, as_reply: false) == refilled
      }
    }
  }
}
