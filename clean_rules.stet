// Says how a mail is cleaned before it's read. It's only for the claims. A line is its code points
// here.

import ./terms { codes_by_line }

// LF, vertical tab, form feed, CR, and Unicode's next line, line separator and paragraph separator.
pub spec fn is_line_break_code(code: Int) -> Bool {
  10 <= code <= 13 or code == 0x85 or code == 0x2028 or code == 0x2029
}

pub spec fn cleaned(line: [Int]) -> List<Int> {
  line.map(code => if is_line_break_code(code) { Int(' ') } else { code })
}

pub spec fn clean_lines_in(mail: [u8]) -> List<List<Int>> {
  codes_by_line(mail.line_list()).map(line => cleaned(line))
}
