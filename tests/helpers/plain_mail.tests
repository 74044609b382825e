// A slow, plain version of `refill_mail`. It follows README.md, and shares no code with the
// package.

import ./mail_settings { Settings }
import ./plain_text { plain_justified, words_of }

fn is_marker(word: Str) -> Bool {
  if word is "-" | "*" | "+" { return true }
  digits = word.strip_suffix(".") else word.strip_suffix(")") else return false
  1 <= digits.size <= 3 and digits.bytes.all(byte => '0' <= byte <= '9')
}

// Each piece is a word, and those that are tied to it.
pub fn pieces_of(words: [Text]) -> List<List<Text>> {
  var pieces = List<List<Text>>()
  for word in words {
    if pieces.is_empty() or not (word.starts_with(">") or is_marker(word)) { pieces.push([]) }
    pieces[pieces.size - 1].push(word)
  }

  pieces
}

pub const line_breaks: List<Text> = ["\n", "\r", "\u{b}", "\u{c}", "\u{85}", "\u{2028}", "\u{2029}"]
pub const no_break_spaces: List<Text> = ["\u{a0}", "\u{2007}", "\u{202f}"]

// Looks both ways from each no-break space.
fn plain_spaces(line: Str) -> Text {
  chars = line.char_list().map(c => "{c}")
  var read = ""
  for at, c in chars {
    if not no_break_spaces.has(c) {
      read.add(c)
      continue
    }

    before = chars[..at].filter(other => not no_break_spaces.has(other))
    after = chars[at..].filter(other => not no_break_spaces.has(other))
    stays = words_of("{before.last() else ""} {after.first() else ""}").size == 2
      and words_of(before.join("").replace(">", "")).size > 0
    read.add(if stays { c[..] } else { " " })
  }

  read
}

fn plain_lines(mail: Str) -> List<Text> {
  mail.replace("\u{feff}", "").replace("\r\n", "\n").split('\n').map(sent => {
    var line: Text = sent
    for line_break in line_breaks { line = line.replace(line_break, " ") }
    plain_spaces(line)
  })
}

pub type Role = blank | kept | item | prose
pub data Read { depth: Int, text: Text, indent: Text, words: List<Text>, role: Role }

pub fn plain_read(mail: Str, as_reply: Bool = false) -> List<Read> {
  var lines = List<Read>(), in_signature = false, in_item = false
  for written in plain_lines(mail) {
    var depth = 0, text: Text = written
    while [">", " >", "  >", "   >"].any(mark => text.starts_with(mark)) {
      depth += 1
      text = text.trim_start()[1..].trim_prefix(" ")
    }

    if lines.last()?.depth != depth {
      in_signature = false
      in_item = false
    }

    words = words_of(text)
    indent = if words.is_empty() { "" } else { text.cut_text(words[0]).0 }
    in_signature = in_signature or text == "-- "
    role: Role = if words.is_empty() {
      :blank
    } else if in_signature or (indent != " ".repeat(min(indent.size, 3)) and not in_item) {
      :kept
    } else if depth + Int(as_reply) > 30 or (is_marker(words[0]) and indent.char_count() > 30) {
      :kept
    } else if is_marker(words[0]) {
      :item
    } else {
      :prose
    }

    in_item = role is :item or (in_item and role is :prose)
    lines.push(Read { depth, text, indent, words, role })
  }

  lines
}

fn is_short_line(words: [Text], settings: Settings) -> Bool {
  settings.font.width(words.join(" ")) < settings.short_limit
}

// `no_exceptions` always keeps the break after a short line, and leaves out README.md's three
// exceptions, which stop a second refill from changing a mail.
pub type Rules = no_exceptions | all

// Tries each piece on the end of the line, and measures the whole line again. `sent` has the words
// of each of the sender's lines, and they begin with `marker` if there is one.
fn plain_fill(
  first: Str,
  hanging: Str,
  marker: [Text],
  sent: [List<Text>],
  settings: Settings,
  rules: Rules,
) -> List<Text> {
  words = sent.flat_map(line => line)
  var short_starts_by_end = Map<Int, Int>(), count = 0
  for line in sent {
    if is_short_line(line, settings) { short_starts_by_end[count + line.size] = count }
    count += line.size
  }

  var piece_ends = List<Int>()
  for piece in pieces_of(words[marker.size..]) {
    piece_ends.push((piece_ends.last() else marker.size) + piece.size)
  }

  var lines = List<Text>(), margin: Text = first, start = marker.size, at = 0
  while at + 1 < piece_ends.size {
    end = piece_ends[at]
    line = words[start..end]
    is_short = is_short_line(if lines.is_empty() { words[..end] } else { line }, settings)
    is_full = not settings.fits("{margin}{words[start..piece_ends[at + 1]].join(" ")}")
    short_start = short_starts_by_end.get(end)
    if short_start is not none and (is_short or rules is :no_exceptions) {
      lines.push("{margin}{line.join(" ")}")
    } else if is_full and (not settings.justify or (is_short and rules is :all)) {
      lines.push("{margin}{line.join(" ")}")
    } else if is_full {
      lines.push(plain_justified(margin, line, settings.width, settings.font))
    } else if short_start is some(joint)
        and joint > start
        and piece_ends.find(joint) is some(back) {
      lines.push("{margin}{words[start..joint].join(" ")}")
      at = back
    } else {
      at += 1
      continue
    }

    margin = hanging
    start = piece_ends[at]
    at += 1
  }

  lines + ["{margin}{words[start..].join(" ")}".trim_suffix(" ")]
}

pub fn plain_refill(
  mail: Str,
  settings: Settings,
  as_reply: Bool,
  rules: Rules = :all,
) -> List<Text> {
  var read = plain_read(mail, as_reply), lines = List<Text>(), at = 0
  while read.last() is some(last) and last.role is :blank and last.depth == 0 { _ = read.pop() }

  while at < read.size {
    line = read[at]
    marks = "> ".repeat(line.depth + Int(as_reply))
    words = line.words
    var sent: List<List<Text>> = [words]
    at += 1
    while line.role is :item | :prose
        and read.get(at) is some(next)
        and next.role is :prose
        and next.depth == line.depth {
      sent.push(next.words)
      at += 1
    }

    match line.role {
      :blank => lines.push(marks.trim_end())
      :kept => {
        var text = copy line.text
        while line.text != "-- " and not text.ends_with(words[words.size - 1]) { _ = text.pop() }
        lines.push(marks + text)
      }
      :item => {
        first = "{marks}{line.indent}{words[0]} "
        hanging = "{marks}{line.indent}{" ".repeat(words[0].size)} "
        lines.append(plain_fill(first, hanging, words[..1], sent, settings, rules))
      }
      :prose => lines.append(plain_fill(marks, marks, [], sent, settings, rules))
    }
  }

  lines
}
