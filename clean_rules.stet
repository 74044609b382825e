// Says how a mail is cleaned before it's read. It's only for the claims. A line is its code points
// here.

// LF, vertical tab, form feed, CR, and Unicode's next line, line separator and paragraph separator.
pub spec fn is_line_break_code(code: Int) -> Bool {
  10 <= code <= 13 or code == 0x85 or code == 0x2028 or code == 0x2029
}
