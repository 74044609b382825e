// Shows that cleaning gives clean lines, and leaves a clean line as it is.

part of clean_rules

proof fn inner_run_is_joined_after(line: [Int], at: Int) {
  require has_no_strays(line), 0 <= at < line.size, not is_gap_code(line[at])
  decreases line.size - at
  claim is_joined_after(line, at)

  if is_no_break_code(line[at]) { inner_run_is_joined_after(line, at + 1) }
}

pub proof fn clean_line_stays(line: [Int]) {
  require is_clean_line(line)
  claim cleaned(line) == line

  prove every at in 0..line.size { read_at(line, at) == line[at] } by {
    if is_no_break_code(line[at]) { inner_run_is_joined_after(line, at) }
  }
}

proof fn cleaned_line_is_clean(line: [Int]) {
  require not line.has(0xfeff)
  claim is_clean_line(cleaned(line))

  unbroken = without_line_breaks(line)
  read = cleaned(line)
  prove read.size == line.size and every at in 0..line.size { read[at] == read_at(unbroken, at) }
}

// If a text has no byte order mark among its bytes, it has none among its characters.
proof fn byte_order_mark_is_found(text: [u8]) {
  require is_utf8(text), every at in 0..text.size { not appears_at(text, "\u{feff}", at) }
  decreases text.size
  claim not utf8_chars(text).has(0xfeff)

  if text.size > 0 { byte_order_mark_is_found(text[utf8_width(text[0])..]) }
}

pub proof fn byte_order_marks_go(mail: [u8]) {
  require is_utf8(mail)
  decreases mail.size

  spec rest = mail.replace("\u{feff}", "")
  claim is_utf8(rest) and not utf8_chars(rest).has(0xfeff)
  claim utf8_chars(rest).size <= utf8_chars(mail).size
  claim utf8_chars(mail).has(0xfeff) or rest == mail

  if mail.find_bytes("\u{feff}") is some(end) {
    utf8_chars_cut(mail, end)
    prove mail[end..] == "\u{feff}".bytes + mail[end + 3..]

    byte_order_mark_is_found(mail[..end])
    byte_order_marks_go(mail[end + 3..])
  }
}

// A text's characters are those of its first line, an ending and the rest.
pub proof fn first_line_is_cut(text: [u8]) {
  spec end = text.find_or_end('\n')

  require is_utf8(text), end < text.size

  spec first = text.line_list()[0]
  spec rest = text[end + 1..]
  claim is_utf8(rest) and text.line_list() == [first] + rest.line_list()
  claim first.size <= end
    and utf8_chars(text)
      == utf8_chars(first) + utf8_chars(text[first.size..end]) + [Int('\n')] + utf8_chars(rest)

  utf8_chars_cut(text, end)
  utf8_chars_cut(text[..end], first.size)
}

proof fn lines_have_the_rest(text: [u8], code: Int) {
  require is_utf8(text), code != '\n', code != '\r'
  decreases text.size
  claim utf8_chars(text).has(code) == codes_by_line(text.line_list()).any(line => line.has(code))

  end = text.find_or_end('\n')
  if end < text.size {
    first_line_is_cut(text)
    lines_have_the_rest(text[end + 1..], code)
    first = text.line_list()[0]
    prove not utf8_chars(text[first.size..end]).has(code)
  }
}

pub proof fn lines_are_clean(mail: [u8]) {
  require is_utf8(mail)
  claim every line in clean_lines_in(mail) { is_clean_line(line) }

  rest = mail.replace("\u{feff}", "")
  lines = codes_by_line(rest.line_list())
  byte_order_marks_go(mail)
  lines_have_the_rest(rest, 0xfeff)
  prove every at in 0..lines.size { is_clean_line(cleaned(lines[at])) } by {
    cleaned_line_is_clean(lines[at])
  }
}

pub proof fn clean_mail_stays(mail: [u8]) {
  spec lines = codes_by_line(mail.line_list())

  require is_utf8(mail), every line in lines { is_clean_line(line) }

  claim clean_lines_in(mail) == lines

  byte_order_marks_go(mail)
  lines_have_the_rest(mail, 0xfeff)
  prove every at in 0..lines.size {
    cleaned(lines[at]) == lines[at] and not lines[at].has(0xfeff)
  } by {
    clean_line_stays(lines[at])
  }
}

// Whether a line is clean so far, and has the content that a no-break space needs before it.
pub spec fn is_clean_with_content(line: [Int]) -> Bool {
  is_clean_line(line) and has_content(line, line.size)
}

pub proof fn plain_is_clean(line: [Int]) {
  require every code in line { ' ' <= code <= '~' }
  claim is_clean_line(line)
}

pub proof fn joined_is_clean(a: [Int], b: [Int]) {
  require is_clean_line(a), has_no_strays(b), is_clean_with_content(a) or is_clean_line(b)
  claim is_clean_line(a + b)
    and is_clean_with_content(a + b) == (is_clean_with_content(a) or is_clean_with_content(b))
}
