// Says how a mail is cleaned before it's read. It's only for the claims. A line is its code points
// here.

part proofs/clean_rules

import ./terms { codes_by_line, is_gap_code }

// LF, vertical tab, form feed, CR, and Unicode's next line, line separator and paragraph separator.
pub spec fn is_line_break_code(code: Int) -> Bool {
  10 <= code <= 13 or code == 0x85 or code == 0x2028 or code == 0x2029
}

pub spec fn is_no_break_code(code: Int) -> Bool { code == 0xa0 or code == 0x2007 or code == 0x202f }

pub spec fn without_line_breaks(line: [Int]) -> List<Int> {
  line.map(code => if is_line_break_code(code) { Int(' ') } else { code })
}

// Whether something other than `>` signs, whitespace and no-break spaces comes before `end`.
pub spec fn has_content(line: [Int], end: Int) -> Bool {
  any at in 0..min(end, line.size) {
    line[at] != '>' and not is_gap_code(line[at]) and not is_no_break_code(line[at])
  }
}

// Whether the no-break spaces that end at `at` follow a character that isn't whitespace.
pub spec fn is_joined_before(line: [Int], at: Int) -> Bool {
  decreases at

  if not (0 < at <= line.size) { return false }
  if is_no_break_code(line[at - 1]) {
    is_joined_before(line, at - 1)
  } else {
    not is_gap_code(line[at - 1])
  }
}

// Whether those that begin at `at` are followed by one.
pub spec fn is_joined_after(line: [Int], at: Int) -> Bool {
  decreases line.size - at

  if not (0 <= at < line.size) { return false }
  if is_no_break_code(line[at]) { is_joined_after(line, at + 1) } else { not is_gap_code(line[at]) }
}

pub spec fn run_stays(line: [Int], at: Int) -> Bool {
  0 <= at < line.size
    and is_joined_before(line, at)
    and is_joined_after(line, at)
    and has_content(line, at)
}

// What the character at `at` reads as.
pub spec fn read_at(line: [Int], at: Int) -> Int {
  code = line.get(at) else Int(' ')
  if is_no_break_code(code) and not run_stays(line, at) { Int(' ') } else { code }
}

pub spec fn without_loose_spaces(line: [Int]) -> List<Int> {
  range_list(0, line.size).map(at => read_at(line, at))
}

pub spec fn cleaned(line: [Int]) -> List<Int> {
  opaque

  claim result.size == line.size

  without_loose_spaces(without_line_breaks(line))
}

pub spec fn clean_lines_in(mail: [u8]) -> List<List<Int>> {
  codes_by_line(mail.replace("\u{feff}", "").line_list()).map(line => cleaned(line))
}

// A stray is a byte order mark, a line break, or a no-break space at an end or by a gap. This can
// be asked of any piece of a line, such as a word.
pub spec fn has_no_strays(codes: [Int]) -> Bool {
  every at in 0..codes.size {
    codes[at] != 0xfeff
      and not is_line_break_code(codes[at])
      and if is_no_break_code(codes[at]) {
        0 < at < codes.size - 1
          and not is_gap_code(codes[at - 1])
          and not is_gap_code(codes[at + 1])
      } else {
        true
      }
  }
}

// Whether a line has no strays, and no no-break space among the `>` signs that it begins with.
pub spec fn is_clean_line(line: [Int]) -> Bool {
  has_no_strays(line)
    and every at in 0..line.size { not is_no_break_code(line[at]) or has_content(line, at) }
}
