# reflow

A Stet package that wraps and refills paragraphs, with prefixes, hanging indents and justification, and refills whole mails. Each line takes as many words as will fit. You supply the function that gives a character's width, in columns, printer dots or any other whole unit.

Add it to a program with `stet add PATH/TO/THIS/FOLDER local/reflow`, and then:

```stet
import local/reflow { Layout }
import unicode

fn main() {
  item = Layout { width: 24, first_indent: "- ", hanging_indent: "  ", justify: true }
  for line in reflow.wrap("The quick brown fox jumps over the lazy dog, twice.", item, _ => 1) {
    Console.print(line)
  }

  quoted = Layout { width: 20, prefix: "> " }
  mail = "> Shall we\n> meet on Thursday at three?\n>\n> Ann\n"
  Console.print(reflow.refill(mail, quoted, unicode.char_width).join("\n"))
}
```
```text
- The  quick  brown  fox
  jumps  over  the  lazy
  dog, twice.
> Shall we meet on
> Thursday at three?
>
> Ann
```

| Call | What it does |
|-|-|
| `wrap(text, layout, char_width)` | Returns the lines, without line endings. |
| `refill(text, layout, char_width)` | Strips the layout's prefix and indents from the text, and wraps it afresh. |
| `strip_margins(text, layout)` | Only strips them. Wrap its result with another layout to change the prefix. |
| `refill_mail(text, width, char_width, justify, as_reply, short_limit)` | Refills a whole mail, with its quotes, lists, code and signature, and can quote it for a reply. Unless you pass them, `justify` and `as_reply` are false, and `short_limit` is 0. |

A `Layout` has a `width`, and optionally a `prefix` for every line, a `first_indent` that follows it on a paragraph's first line, a `hanging_indent` that follows it on the others, and `justify`. demo/main.stet refills a quote, replies to a whole mail, keeps an address apart, and fits a label in a proportional font.

## How text is treated
- **Words** are separated by any Unicode whitespace, tabs included, and each run of it becomes one space. The no-break spaces U+00A0, U+2007 and U+202F are part of their word. A word is never split, so one that's too wide gets a line to itself.
- **Paragraphs** end at a blank line, and lines end with LF or CR LF. One blank line comes out between paragraphs. It has the prefix without its trailing spaces, tabs and form feeds, or is empty if even that would be too wide.
- **Prefixes and indents** are written as they are, and measured by your function, even a tab.
- **Justifying** shares whole spaces evenly among a line's gaps, and the leftmost get what's left over. If a space is wider than 1, a line may fall short by less than a space. A line with one word isn't padded.
- **Refilling** takes the prefix and the indent off each line once, so the second `>` of a nested quote is a word. Use `refill_mail` for a text that has several depths. An indent that doesn't come straight after the prefix is a word too, as in `>\t- a` with the prefix `"> "`.
- **A caller's mistakes** panic: a negative width or `short_limit`, a negative answer from your function, or a line break in a prefix or an indent. To test outside input first, use `reflow.Width.of` and `reflow.Margin.of`.

## Mail
This quotes a mail for a reply:

```stet
import local/reflow
import unicode

fn main() {
  mail = """
    >> Shall we meet on Thursday at three?
    > Yes, if the room
    > is free.
    It is. Please bring:
    - the samples from last week's order
    - a laptop, and run
    this first:

        make  all   install
    """
  for line in reflow.refill_mail(mail, 28, unicode.char_width, as_reply: true) {
    Console.print(line)
  }
}
```
```text
> > > Shall we meet on
> > > Thursday at three?
> > Yes, if the room is
> > free.
> It is. Please bring:
> - the samples from last
>   week's order
> - a laptop, and run this
>   first:
>
>     make  all   install
```

Words, line endings, filling and justifying are as above, but a mail is **cleaned** first, in this order:
1. Every byte order mark, U+FEFF, is dropped, wherever it is.
2. The lines are found. They only end at LF or CR LF.
3. Any other CR becomes one plain space, and so does each vertical tab, form feed, U+0085, U+2028 and U+2029.
4. Each no-break space becomes one plain space, unless its run stays. A run of them only stays if, on its line, it has a character that isn't whitespace straight before it and straight after it, and something other than `>` signs, whitespace and no-break spaces comes earlier.

Code and signatures are cleaned too. Every other rule applies to the cleaned mail, including what its words and depths are. Two limits remain: a mail whose lines end in a lone CR is one line, and other control characters, such as an escape or a backspace, are passed on.

A line's **marks** are the `>` signs that it begins with. Each may have up to three spaces before it, and takes one space after it if there is one. Their number is the line's **depth**, and the rest is its text. Every line comes out behind `> ` once for each depth, or once more in a reply. A change of depth ends any paragraph, item or signature, and adds no blank line.

The first of these that fits a line's text decides what it is:
1. **Blank:** it has no words. It comes out as its marks without the last space, whatever the width, but unquoted ones at the mail's end are dropped. It ends a paragraph or an item, but not a signature.
2. **Signature:** it's exactly `-- `, or follows such a line with no change of depth. It's kept.
3. **Code:** it's indented by anything other than zero to three spaces, and the line above isn't part of an item at this depth. Even below an item, a line is also code if it would come out behind more than 30 marks, counting the one that a reply adds, or if its first word is a marker and its indent has more than 30 characters. It's kept.
4. **Item:** its first word is a marker, which is `-`, `*`, `+`, or one to three digits 0-9 and then `.` or `)`. It keeps its indent. The next word shares the marker's line, after one space that's never widened. Later lines hang by the indent, a space for each character of the marker, and one more.
5. **Prose:** anything else. It continues the item or paragraph on the line above, or else begins a paragraph, which has no indent.

A **kept** line is never joined, wrapped or justified, so it may be too wide. It only loses its trailing whitespace, and `-- ` doesn't lose even that.

A word that begins with `>`, or is a marker, is **tied** to the word before it, so that wrapping can't invent a quote or an item. Tied words are one unbreakable piece, and their gaps are justified like any other.

No rule can tell what a sender meant by a line that begins with `12.`, so these rules decide. It's an item, even if it was only the end of a sentence.

### Short lines
Filling runs an address or a sign-off together. To keep its lines apart, pass a `short_limit`, in the same unit as the width:

```stet
mail = "> Acme Ltd\n> 12 High Street\n> Leeds\n\nBest,\nPriya"
lines = reflow.refill_mail(mail, 30, unicode.char_width, as_reply: true, short_limit: 15)
```
```text
> > Acme Ltd
> > 12 High Street
> > Leeds
>
> Best,
> Priya
```

A line of a paragraph or an item is **short** if its words, with one space between each two, are narrower than the limit. Its marks and indent don't count, but an item's marker does. With a limit of 0, no line is short.

The break after a short line stays. The next line's words begin a new line, and hang as usual in an item. The line that ends at the break isn't justified. Otherwise a short line is filled like any other: it may join a line above it that isn't short, and it's wrapped if it doesn't fit. A marker still shares its line with the next word, and a tied word with the one before it.

Refilling the result with the same limit has to change nothing, and a second refill only sees which lines came out short. So there are three exceptions:
- A short line doesn't join the line above if together they wouldn't be short, and the next piece would still fit after them. It begins a new line instead, and the one above isn't justified.
- If it can't begin a new line there, because it follows a lone marker or its first word is tied, it joins and loses its break.
- A line that comes out short is never justified, even if only wrapping made it so. A full line that isn't short is justified even before a kept break.

A limit can only guess at what a sender meant. A long line of an address is still joined to the next, and a line that was only short because a long link came next keeps its break.

## What's proved
These hold for `wrap`, with any text, layout and width function:
- Every word comes out intact, once and in order, behind the right prefix and indent.
- Paragraphs break just where the text has a blank line. One blank line comes out between them, as described above, and there are no others.
- No line is wider than the width, unless it's just a prefix, an indent and one word.
- Where a paragraph goes on to another line, the next word wouldn't have fitted.
- After its margin, a line is only words with spaces between them, and no line has a CR or an LF in it.
- With `justify`, all but a paragraph's last line are padded until no more spaces fit, and the leftmost gaps get what's left over. That takes two words on the line, and a space that has some width. Other lines have single spaces.
- Those rules allow only one answer, so two texts with the same words in the same paragraphs get the same lines.

These hold for any text, even one that `wrap` didn't write:
- `strip_margins` takes off just what NOTES.md and this page say. It keeps every line. A line loses at most one prefix, one indent and some whitespace, all from its start.
- `refill` keeps all the rules of `wrap` for the text that's left, so it keeps every word that follows the margins.

These hold if you join the lines with LF or with CR LF, whether or not you end the last one:
- Refilling the output of `wrap` or `refill` with the same settings changes nothing.
- Refilling the output of `wrap` with the same margins, but another width, width function or `justify`, gives the same lines as wrapping the original.

These hold for `refill_mail`, with any text, width, limit and width function. A mail's words, depths and lines are those that it has once it's cleaned.
- The lines are just those that the rules under Mail give, with those for cleaning, for short lines and their three exceptions.
- With a limit of 0, the sender's breaks within a paragraph or an item make no difference. Each line takes as many pieces as will fit, and all but the last are justified if you ask.
- In a paragraph, the break after a short line always stays. In an item it does too, but may be lost if that line or the next begins with a tied word, or comes straight after a marker that's alone on its line.
- A paragraph that has only short lines, each of which fits behind its marks, comes out line for line, with single spaces. In a reply, the lines have to fit behind the added mark too.
- Nobody is given another person's words, as far as the marks show whose they are. Every word, markers included, comes out intact, once and in order. It has the depth that it had, or exactly one more in a reply.
- No line is wider than the width, unless it's blank or kept, or holds at most one unbreakable piece behind its marks, indent and marker.
- No line holds an LF, a CR, a vertical tab, a form feed, U+0085, U+2028 or U+2029.
- No line holds a byte order mark. A no-break space is only left inside a word, and never with just `>` signs and whitespace before it.
- Unless they're justified, the lines together have at most 50 times as many characters as the mail that you passed.
- Refilling the result as a mail changes nothing, if you use the same width, width function, `justify` and limit, and don't quote it again. You may join the lines with LF or with CR LF, and needn't end the last one.

`wrap`, `refill` and `refill_mail` are also proved to end, and not to panic, as long as your function does the same and never returns a negative width.

The proofs leave out three things:
- **What a sender meant.** Any `>` that these rules read as a mark or a prefix is taken for one, even in `>= 5`. A quote is missed if the line above ends in a lone CR, or if an invisible character that isn't cleaned, such as a zero-width space, comes before its `>`. The control characters that are passed on can also change what a viewer shows. Only `refill_mail` keeps depths apart: `refill` joins an answer to the quote straight above it.
- **How wide a line looks.** Widths are just the sums of what your function returns. `unicode.char_width` gives a tab no width, so a line that's indented by one can look too wide.
- **Running out of memory.** The bound of 50 times counts characters, and each word and line takes some memory besides. Justifying can pad every line to your width. So still limit the size of a stranger's mail.

The claims are in reflow.stet and proved.stet. They use the definitions in terms.stet, rules.stet, margin_rules.stet, clean_rules.stet, fill_rules.stet, short_rules.stet and mail_rules.stet, and it's only tested that those say what this page does.

## What's only tested
- That the work is linear. test/linear.sh counts the work on eleven awkward kinds of input, and fails if 32 times the input takes over 34 times the work. It does the like for every mix of some shapes of text, long margins, widths and fonts, by the bytes read and written. test/large.stet runs the eleven at 1 to 10 MB, where each takes a fraction of a second. test/large_mail.stet has twenty awkward mails, five of them with a limit for short lines, which are counted and run in the same way.
- That a program can be released without proving anything about its width function. slow/importer.sh adds the package to one, and releases it. That takes over a minute, so run it by hand from this folder.
- That the definitions say what this page does. The tests compare wrapping and stripping with plain versions, on generated texts and on mails with trimmed, changed or missing margins. They do the same for `refill_mail`, on generated mails with every kind of line, with and without a limit, and on both sides of 30 marks and an indent of 30.
- That the three exceptions for short lines only change an answer if a second refill would have changed it without them.

A `Width` and a `Margin` are checked at run time, where the compiler can't prove that yours are valid.
