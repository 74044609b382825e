// Shows that stripping takes nothing but margins.

part of margin_rules

proof fn margin_taken(line: [u8], margin: [u8], rest: [u8]) {
  require is_utf8(margin), after_margin(line, margin) == rest
  claim rest.size <= line.size and line == line[..line.size - rest.size] + rest
  claim is_utf8(line[..line.size - rest.size])
  claim visible(line[..line.size - rest.size]) == visible(margin)

  size = trimmed_bytes(margin).size
  utf8_chars_cut(margin, size)
  prove visible(margin[size..]) == []
}

proof fn line_loses_only_margins(line: [u8], layout: Layout, starts_paragraph: Bool) {
  spec bare = bare_line(line, layout, starts_paragraph)
  claim lost_only_margins(line, bare, layout)
  claim line.has('\n') or not bare.has('\n')

  indent = if starts_paragraph { layout.first_indent.bytes } else { layout.hanging_indent.bytes }
  if after_margin(line, layout.prefix.bytes) is some(rest) {
    margin_taken(line, layout.prefix.bytes, rest)
    if after_margin(rest, indent) is not none {
      margin_taken(rest, indent, bare)
      lost_prefix = line[..line.size - rest.size]
      lost_indent = rest[..rest.size - bare.size]
      prove line[..line.size - bare.size] == lost_prefix + lost_indent
    }
  }
}

proof fn lines_lose_only_margins(lines: [List<u8>], layout: Layout) {
  require every line in lines { not line.has('\n') }
  decreases lines.size

  spec bare = bare_lines(lines, layout)
  claim every i in 0..lines.size { lost_only_margins(lines[i], bare[i], layout) }
  claim every line in bare { not line.has('\n') }

  if lines.size > 0 {
    last = lines.size - 1
    lines_lose_only_margins(lines[..last], layout)
    line_loses_only_margins(
      lines[last],
      layout,
      is_between_paragraphs(bare_lines(lines[..last], layout)),
    )
  }
}

pub proof fn text_loses_only_margins(text: [u8], layout: Layout) {
  claim lines_lost_only_margins(text, bare_text(text, layout), layout)

  lines_lose_only_margins(text.parts('\n'), layout)
}
