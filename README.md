# reflow

A Stet package that wraps and refills paragraphs, with prefixes, hanging indents and justification. Each line takes as many words as will fit. You supply the function that gives a character's width, in columns, printer dots or any other whole unit.

Add it to a program with `stet add PATH/TO/THIS/FOLDER local/reflow`, and then:

```stet
import local/reflow { Layout }
import unicode

fn main() {
  item = Layout { width: 24, first_indent: "- ", hanging_indent: "  ", justify: true }
  for line in reflow.wrap("The quick brown fox jumps over the lazy dog, twice.", item, _ => 1) {
    Console.print(line)
  }

  quoted = Layout { width: 20, prefix: "> " }
  mail = "> Shall we\n> meet on Thursday at three?\n>\n> Ann\n"
  Console.print(reflow.refill(mail, quoted, unicode.char_width).join("\n"))
}
```
```text
- The  quick  brown  fox
  jumps  over  the  lazy
  dog, twice.
> Shall we meet on
> Thursday at three?
>
> Ann
```

| Call | What it does |
|-|-|
| `wrap(text, layout, char_width)` | Returns the lines, without line endings. |
| `refill(text, layout, char_width)` | Strips the layout's prefix and indents from the text, and wraps it afresh. |
| `strip_margins(text, layout)` | Only strips them. Wrap its result with another layout to change the prefix. |

A `Layout` has a `width`, and optionally a `prefix` for every line, a `first_indent` that follows it on a paragraph's first line, a `hanging_indent` that follows it on the others, and `justify`. demo/main.stet quotes a mail again, and fits a label in a proportional font.

## How text is treated
- **Words** are separated by any Unicode whitespace, tabs included, and each run of it becomes one space. The no-break spaces U+00A0, U+2007 and U+202F are part of their word. A word is never split, so one that's too wide gets a line to itself.
- **Paragraphs** end at a blank line, and lines end with LF or CR LF. One blank line comes out between paragraphs. It has the prefix without its trailing spaces and tabs, or is empty if even that would be too wide.
- **Prefixes and indents** are written as they are, and measured by your function, even a tab.
- **Justifying** shares whole spaces evenly among a line's gaps, and the leftmost get what's left over. If a space is wider than 1, a line may fall short by less than a space. A line with one word isn't padded.
- **Refilling** takes the prefix and the indent off each line once, so the second `>` of a nested quote is a word. Refill each depth by itself, with its own prefix.
- **A caller's mistakes** panic: a negative width, or a line break in a prefix or an indent. To test outside input first, use `reflow.Width.of` and `reflow.Margin.of`.

## What's proved
These hold for `wrap`, with any text, layout and width function:
- Every word comes out intact, once and in order, behind the right prefix and indent.
- No line is wider than the width, unless it's just a prefix, an indent and one word.
- Where a paragraph goes on to another line, the next word wouldn't have fitted.
- A justified line has no room for another space. Other lines are as wide as their words with single spaces.

`wrap` and `refill` are also proved to end, and not to panic, as long as your function does the same and memory lasts.

## What's only tested
- That paragraph breaks come out where they went in, and which gaps get the padding. Both are compared with a plain version on generated input.
- Stripping margins, and so that refilling keeps every word, and that refilling the output changes nothing.
- That the work is linear. test/large.stet runs awkward inputs of 2 to 10 MB, and each takes a fraction of a second.
