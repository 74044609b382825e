// Shows that each of a mail's paragraphs and items keeps the promises about short lines.

part of mail_rules

proof fn sent_line_is_listed(words: [List<Int>], breaks: [Int], from: Int, line: Int) {
  require are_breaks(breaks, words.size), 0 <= from <= line <= breaks.size
  decreases line - from
  claim sent_lines(words, breaks, from)
    .has(words[fill_rules.start_of(breaks, line)..fill_rules.end_of(breaks, line, words.size)])

  if from < line { sent_line_is_listed(words, breaks, from + 1, line) }
}

proof fn paragraph_is_kept(each: Part, above: Kind, style: Style, char_width: fn(Char) -> Width) {
  require each.can_follow(above), each.has_only_short_lines(style, char_width)
  claim each.lines(style, char_width) == each.line_for_line()

  filling = each.filling(style, char_width)
  prove each.words.size > 0 and are_breaks(each.breaks, each.words.size)
  prove every at in each.breaks { fill_rules.can_break(each.words, at) }
  prove every line in 0..=each.breaks.size { filling.can_keep(each.breaks, line) } by {
    start = fill_rules.start_of(each.breaks, line)
    end = fill_rules.end_of(each.breaks, line, each.words.size)
    sent_line_is_listed(each.words, each.breaks, 0, line)
    fill_rules.width_is_measured(filling, start, end, style.width, char_width)
  }

  fill_rules.lines_are_kept(filling, each.breaks, 0)
}

proof fn part_keeps_promises(each: Part, above: Kind, style: Style, char_width: fn(Char) -> Width) {
  require each.can_follow(above)
  claim style.short_limit != 0
    or each.lines(style, char_width) == each.plain_lines(style, char_width)
  claim each.keeps_short_breaks(each.refilled(style, char_width), style, char_width)
  claim if each.has_only_short_lines(style, char_width) {
    each.lines(style, char_width) == each.line_for_line()
  }

  if each.has_only_short_lines(style, char_width) {
    paragraph_is_kept(each, above, style, char_width)
  }

  if each.is_filled() {
    filling = each.filling(style, char_width)
    flow = filling.flow
    if style.short_limit == 0 {
      no_limit_rules.no_limit_fills_plainly(filling, each.breaks, 0, style, char_width)
    }

    prove every line in 0..each.breaks.size {
      if flow.was_short(each.breaks, line)
          and (each.kind is :prose or flow.stands_alone(each.breaks, line)) {
        filling.new_breaks(each.breaks).has(each.breaks[line])
      }
    } by {
      if flow.was_short(each.breaks, line)
          and (each.kind is :prose or flow.stands_alone(each.breaks, line)) {
        fill_rules.short_break_stays(filling, each.breaks, line, 0)
      }
    }
  }
}

pub proof fn parts_keep_promises(parts: [Part], style: Style, char_width: fn(Char) -> Width) {
  require are_in_order(parts)
  decreases parts.size

  spec lines = written(parts, style, char_width)
  claim style.short_limit != 0
    or lines == parts.flat_map(each => each.plain_lines(style, char_width))
  claim every each in parts {
    each.keeps_short_breaks(each.refilled(style, char_width), style, char_width)
  }

  claim every at in 0..parts.size {
    if parts[at].has_only_short_lines(style, char_width) {
      (written(parts[..at], style, char_width) + parts[at].line_for_line()).is_prefix_of(lines)
    }
  }

  if parts.size > 0 {
    last = parts.size - 1
    parts_keep_promises(parts[..last], style, char_width)
    part_keeps_promises(
      parts[last],
      kind_above(parts[..last], parts[last].depth),
      style,
      char_width,
    )
  }
}
