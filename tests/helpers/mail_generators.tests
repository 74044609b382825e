// Three ways to generate a mail: `mail_of` gives every kind of line, `DeepMail` gives long margins,
// and `passage_of` gives one long paragraph or item.

pub table Marks | text: Str {
  nothing       | ""
  one           | "> "
  tight         | ">"
  two           | ">> "
  inset         | "   > "
  from_html     | ">\u{a0}>\u{202f}"
}

pub table Gap | text: Str {
  space       | " "
  nothing     | ""
  three       | "   "
  four        | "    "
  tab         | "\t"
  carriage    | "\r"
  vertical    | "\u{b}"
  form_feed   | "\u{c}"
  next_line   | "\u{85}"
  line        | "\u{2028}"
  paragraph   | "\u{2029}"
  wide_space  | "\u{3000}"
  no_break    | "\u{a0}"
  figure      | "\u{2007}"
  narrow      | "\u{202f}"
}

pub table Piece | text: Str {
  word          | "aa"
  letter        | "a"
  wide          | "日"
  dash          | "-"
  dashes        | "--"
  star          | "*"
  plus          | "+"
  number        | "12"
  stop          | "1."
  bracket       | "123)"
  quote         | ">"
  glue          | "\u{a0}"
  byte_order    | "\u{feff}"
}

pub type Body = List<(Piece, Gap)> where it.size <= 6
pub type Content = words(Gap, Body) | blank | dashes

// Most lines have the marks of the line above, so that paragraphs and signatures get long.
pub type Quoting = same | same_again | changed(Marks)

pub data Line { quoting: Quoting, content: Content, has_carriage_return: Bool }

pub fn mail_of(lines: [Line]) -> Text {
  var mail = "", marks = Marks.nothing
  for line in lines {
    if line.quoting is :changed(new) { marks = new }
    mail.add(marks.text)
    mail.add(match line.content {
      :words(indent, body) =>
        indent.text + body.map(((piece, gap)) => "{piece.text}{gap.text}").join("")
      :blank => ""
      :dashes => "-- "
    })

    mail.add(if line.has_carriage_return { "\r\n" } else { "\n" })
  }

  mail
}

// Those mails have short margins. These repeat a long one as often as a mail of their size can.
pub type Count = Int where 0 <= it <= 200

pub data DeepMail { depth: Count, indent: Count, gap: Gap, opening: Piece, word_count: Count }

// Each is also tried on both sides of the limits, which generated numbers seldom meet together.
pub fn DeepMail.texts(self) -> List<Text> {
  margins: List<(Count, Count)> = [(@depth, @indent), (29, 30), (30, 30), (30, 31), (31, 30)]
  margins.map(((depth, indent)) => {
    marks = ">".repeat(depth)
    line = "{@gap.text.repeat(indent)}{@opening.text}{" a".repeat(@word_count)}"
    "{marks} -\n{marks} {line}\n{marks} a"
  })
}

// Generated lines seldom make a long paragraph or item. These mails are just one.
pub table Opening | text: Str {
  paragraph       | ""
  item            | "- "
  long_item       | " 10. "
  lone_marker     | "-\n"
}

pub table Token | text: Str {
  letter        | "a"
  word          | "bb"
  long_word     | "aabba"
  with_tie      | "a -"
  with_mark     | "    > b"
}

pub type Tokens = List<Token> where 1 <= it.size <= 3
pub type Sent = List<Tokens> where it.size <= 8

pub fn passage_of(opening: Opening, sent: Sent) -> Text {
  opening.text + sent.map(line => line.map(token => token.text).join(" ")).join("\n")
}
