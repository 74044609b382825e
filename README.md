# reflow

A Stet package that wraps and refills paragraphs, with prefixes, hanging indents and justification. Each line takes as many words as will fit. You supply the function that gives a character's width, in columns, printer dots or any other whole unit.

Add it to a program with `stet add PATH/TO/THIS/FOLDER local/reflow`, and then:

```stet
import local/reflow { Layout }
import unicode

fn main() {
  item = Layout { width: 24, first_indent: "- ", hanging_indent: "  ", justify: true }
  for line in reflow.wrap("The quick brown fox jumps over the lazy dog, twice.", item, _ => 1) {
    Console.print(line)
  }

  quoted = Layout { width: 20, prefix: "> " }
  mail = "> Shall we\n> meet on Thursday at three?\n>\n> Ann\n"
  Console.print(reflow.refill(mail, quoted, unicode.char_width).join("\n"))
}
```
```text
- The  quick  brown  fox
  jumps  over  the  lazy
  dog, twice.
> Shall we meet on
> Thursday at three?
>
> Ann
```

| Call | What it does |
|-|-|
| `wrap(text, layout, char_width)` | Returns the lines, without line endings. |
| `refill(text, layout, char_width)` | Strips the layout's prefix and indents from the text, and wraps it afresh. |
| `strip_margins(text, layout)` | Only strips them. Wrap its result with another layout to change the prefix. |

A `Layout` has a `width`, and optionally a `prefix` for every line, a `first_indent` that follows it on a paragraph's first line, a `hanging_indent` that follows it on the others, and `justify`. demo/main.stet quotes a mail again, and fits a label in a proportional font.

## How text is treated
- **Words** are separated by any Unicode whitespace, tabs included, and each run of it becomes one space. The no-break spaces U+00A0, U+2007 and U+202F are part of their word. A word is never split, so one that's too wide gets a line to itself.
- **Paragraphs** end at a blank line, and lines end with LF or CR LF. One blank line comes out between paragraphs. It has the prefix without its trailing spaces, tabs and form feeds, or is empty if even that would be too wide.
- **Prefixes and indents** are written as they are, and measured by your function, even a tab.
- **Justifying** shares whole spaces evenly among a line's gaps, and the leftmost get what's left over. If a space is wider than 1, a line may fall short by less than a space. A line with one word isn't padded.
- **Refilling** takes the prefix and the indent off each line once, so the second `>` of a nested quote is a word. Refill each depth by itself, with its own prefix. An indent that doesn't come straight after the prefix is a word too, as in `>\t- a` with the prefix `"> "`.
- **A caller's mistakes** panic: a negative width, or a line break in a prefix or an indent. To test outside input first, use `reflow.Width.of` and `reflow.Margin.of`.

## What's proved
These hold for `wrap`, with any text, layout and width function:
- Every word comes out intact, once and in order, behind the right prefix and indent.
- Paragraphs break just where the text has a blank line. One blank line comes out between them, as described above, and there are no others.
- No line is wider than the width, unless it's just a prefix, an indent and one word.
- Where a paragraph goes on to another line, the next word wouldn't have fitted.
- After its margin, a line is only words with spaces between them, and no line has a CR or an LF in it.
- A justified line has no room for another space, and its leftmost gaps get what's left over. Other lines have single spaces.
- Those rules allow only one answer, so two texts with the same words in the same paragraphs get the same lines.

These hold for any text, even one that `wrap` didn't write:
- `strip_margins` takes off just what NOTES.md and this page say. It keeps every line, and all that a line can lose, apart from whitespace at its start, is one prefix and one indent.
- `refill` keeps all the rules of `wrap` for the text that's left, so it keeps every word that follows the margins.

These hold if you join the lines with LF or with CR LF, whether or not you end the last one:
- Refilling the output of `wrap` or `refill` with the same settings changes nothing.
- Refilling the output of `wrap` with the same margins, but another width, width function or `justify`, gives the same lines as wrapping the original.

`wrap` and `refill` are also proved to end, and not to panic, as long as your function does the same and memory lasts.

The claims are in reflow.stet and proved.stet. They use the definitions in terms.stet, rules.stet and margin_rules.stet, so they only mean as much as those do. No proof can say whether a sender meant `>` as a prefix or as a word.

## What's only tested
- That the work is linear. test/linear.sh counts the work on eleven awkward kinds of input, and fails if 32 times the input takes over 34 times the work. It does the like for every mix of some shapes of text, long margins, widths and fonts, by the bytes read and written. test/large.stet runs the eleven at 1 to 10 MB, where each takes a fraction of a second.
- That a program can be released without proving anything about its width function. test/importer.sh adds the package to one, and releases it.
- That the definitions say what this page does. The tests compare wrapping and stripping with plain versions, on generated texts and on mails with trimmed, changed or missing margins.

A `Width` and a `Margin` are checked at run time, where the compiler can't prove that yours are valid.
