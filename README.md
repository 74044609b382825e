# reflow

This Stet package breaks text into lines of a given width, and puts as many words on each line as will fit. A mail client can use it to quote a reply, and a label printer can use it to fit a list of ingredients. You supply the function that gives a character's width, so the unit can be columns, printer dots or any other whole unit.

## Which call to choose
- Use `wrap(text, layout, char_width)` for plain text.
- Use `refill(text, layout, char_width)` for text that's already wrapped behind a prefix that you know, such as a comment. It strips the prefix and indents, and wraps the text afresh.
- Use `strip_margins(text, layout)` to only strip them. To change a prefix, wrap its result with another layout.
- Use `refill_mail(text, width, char_width)` for a whole mail, with its nested quotes, lists, code and signature.

All but `strip_margins` return a list of lines without line endings.

## Getting started
Add the package to your program with `stet add PATH/TO/THIS/FOLDER local/reflow`. This program wraps a list item, and then quotes a mail for a reply:

```stet
import local/reflow { Layout }
import unicode

fn main() {
  item = Layout { width: 24, first_indent: "- ", hanging_indent: "  ", justify: true }
  text = "The quick brown fox jumps over the lazy dog, twice."
  Console.print(reflow.wrap(text, item, unicode.char_width).join("\n"))

  mail = """
    > Shall we meet on Thursday at three?
    Yes. Please bring:
    - the samples from last week's order

    Best,
    Priya
    """
  reply = reflow.refill_mail(mail, 28, unicode.char_width, as_reply: true, short_limit: 10)
  Console.print(reply.join("\n"))
}
```
```text
- The  quick  brown  fox
  jumps  over  the  lazy
  dog, twice.
> > Shall we meet on
> > Thursday at three?
> Yes. Please bring:
> - the samples from last
>   week's order
>
> Best,
> Priya
```

A `Layout` needs a `width`. It may also have a `prefix` for every line, a `first_indent` that follows the prefix on a paragraph's first line, a `hanging_indent` that follows it on the others, and `justify`.

`refill_mail` has three options, which are off unless you pass them. `justify` pads lines to the width, and `as_reply` quotes every line once more. `short_limit` keeps the break after a line that's narrower than it, so that an address or a sign-off isn't run together.

A negative width or limit, a negative answer from your function, or a line break in a prefix or an indent is a caller's mistake, and panics. To test outside input first, use `reflow.Width.of` and `reflow.Margin.of`. There are more examples in demo/main.stet.

## What's proved
These hold for any text, settings and width function. The exact rules below explain the terms, and a mail's words, depths and lines are those that it has once it's cleaned.
- The lines are just those that the exact rules below give.
- Every word comes out intact, once and in order. `wrap` and `refill` keep it in its paragraph. `refill_mail` keeps it at its depth of quoting, or exactly one deeper in a reply.
- `strip_margins` keeps every line, and takes at most one prefix, one indent and some whitespace from its start. `refill` keeps every word that's left.
- No line is wider than the width, unless it holds at most one unbreakable piece behind its prefix or marks, indent and marker, or is a mail's blank or kept line.
- Refilling a result with the same settings, and without quoting it again, changes nothing. You may join the lines with LF or CR LF, and needn't end the last one.
- Refilling the result of `wrap` with the same margins, but other settings, gives the same lines as wrapping the original.
- No line holds a CR or an LF. A mail's lines hold no other line break or byte order mark either, and only have a no-break space inside a word.
- With a limit of 0, the sender's breaks within a paragraph or an item make no difference. With a limit, a paragraph keeps the break after each short line, and comes out line for line if all of its lines are short and fit.
- Unless they're justified, a mail's lines have at most 50 times as many characters as the mail.
- `wrap`, `refill` and `refill_mail` end and don't panic, as long as your function does the same and you make none of the mistakes above.

The claims are in reflow.stet and proved.stet. They use the definitions in terms.stet and in the files whose names end in `_rules.stet`.

## What's only tested
- Those definitions say what this page does. The tests compare each call with a slow, plain version, on generated texts and mails.
- The exceptions for short lines only change an answer if a second refill would have changed it without them.
- The work is linear in the text read and written. test/linear.sh counts it on awkward inputs, and test/large.stet and test/large_mail.stet time those at several megabytes.
- You can release a program without proving anything about its width function. slow/importer.sh checks this. It can take over a minute, so run it by hand from this folder.

## The exact rules
NOTES.md has a few finer points.

### Any text
- **Words** are separated by any Unicode whitespace, tabs included, and each run of it becomes one space. The no-break spaces U+00A0, U+2007 and U+202F are part of their word. A word is never split, so one that's too wide gets a line to itself.
- **Paragraphs** end at a blank line, and lines end with LF or CR LF. One blank line comes out between paragraphs. It has the prefix without its trailing spaces, tabs and form feeds, or is empty if even that would be too wide.
- **Prefixes and indents** are written as they are, and measured by your function, even a tab.
- **Justifying** shares whole spaces evenly among a line's gaps, and the leftmost get what's left over. If a space is wider than 1, a line may fall short by less than a space. A paragraph's last line and a line with one word aren't padded.
- **Refilling** takes the prefix and the indent off each line once, so the second `>` of a nested quote is a word. An indent that doesn't come straight after the prefix is a word too.

### Mail
Words, filling and justifying are as above, but a mail is **cleaned** first, code and signatures included:
1. Every byte order mark, U+FEFF, is dropped.
2. The lines are found. They only end at LF or CR LF.
3. Any other CR becomes one plain space, and so does each vertical tab, form feed, U+0085, U+2028 and U+2029.
4. Each no-break space becomes one plain space, unless its run stays. A run only stays if, on its line, it has a character that isn't whitespace straight before it and straight after it, and something other than `>` signs, whitespace and no-break spaces comes earlier.

A line's **marks** are the `>` signs that it begins with. Each may have up to three spaces before it, and takes one space after it if there is one. Their number is the line's **depth**, and the rest is its text. Every line comes out behind `> ` once for each depth, or once more in a reply. A change of depth ends any paragraph, item or signature, and adds no blank line.

The first of these that fits a line's text decides what it is:
1. It's **blank** if it has no words. It comes out as its marks without the last space, whatever the width, but unquoted ones at the mail's end are dropped. It ends a paragraph or an item, but not a signature.
2. It's part of a **signature** if it's exactly `-- `, or follows such a line with no change of depth.
3. It's **code** if it's indented by anything other than zero to three spaces, and the line above isn't part of an item at this depth. Even below an item, it's code if it would come out behind more than 30 marks, counting a reply's, or if its first word is a marker and its indent has more than 30 characters.
4. It begins an **item** if its first word is a **marker**, which is `-`, `*`, `+`, or one to three digits 0-9 and then `.` or `)`. It keeps its indent. The next word shares the marker's line, after one space that's never widened. Later lines hang by the indent, a space for each character of the marker, and one more.
5. Anything else is **prose**. It continues the item or paragraph on the line above, or else begins a paragraph, which has no indent.

Code and signatures are **kept**, which means that they're never joined, wrapped or justified. A kept line only loses its trailing whitespace, and `-- ` doesn't lose even that.

A word that begins with `>`, or is a marker, is **tied** to the word before it, so that wrapping can't invent a quote or an item. Tied words are one unbreakable piece, and their gaps are justified like any other.

### Short lines in a mail
A line of a paragraph or an item is **short** if its words, with one space between each two, are narrower than `short_limit`. Its marks and indent don't count, but an item's marker does.

The break after a short line stays, and the line that ends there isn't justified. Otherwise a short line is filled like any other, so it may join a line above it that isn't short, and it's wrapped if it doesn't fit. A marker still shares its line with the next word, and a tied word with the one before it.

A second refill only sees which lines came out short, and mustn't change anything. So there are three exceptions:
- A short line doesn't join the line above if together they wouldn't be short, and the next piece would still fit after them. It begins a new line instead, and the one above isn't justified.
- If it can't begin a new line there, because it follows a lone marker or its first word is tied, it joins and loses its break.
- A line that comes out short is never justified, even if only wrapping made it so. A full line that isn't short is justified even before a kept break.

## Known limits
- **The rules can mistake what a sender meant.** Any `>` that begins a line is a quote, even in `>= 5` or a mailbox's `>From`. A line that begins with `12.` or `* * *` is an item.
- **A quote can be missed.** A mail whose lines end in a lone CR is one line, and a zero-width space before a `>` hides it. Control characters such as an escape are passed on, and can change what a viewer shows.
- **Some lines are run together.** That happens to code straight below an item, patches, tables, fenced code, forwarded headers, underlined titles, lists marked with `•` or `a)`, and a signature that doesn't begin with exactly `-- `.
- **Some lines stay too wide.** Prose that's indented like code isn't wrapped, nor is an unquoted mail below a signature. Text without spaces, such as Japanese, is one word, even if it has zero-width spaces. `unicode.char_width` gives a tab no width.
- **An item ends at a blank line.** Its second paragraph loses its indent, or is code if it hangs by four spaces.
- **A limit for short lines is a guess.** A long line of an address is still joined to the next, and a short one may be split to fill the line above. A kept break may not survive another width. A line that only wrapping made short keeps its break, so a limit near the width makes repeated replies ragged.
- **`refill` knows nothing of mail.** It joins an answer or a deeper quote to the quote above it, and joins list items that have no blank line between them. It misses a prefix that's indented. Like `wrap`, it doesn't count a line with just a no-break space as blank.
- **A large mail takes a lot of memory,** so limit the size of a stranger's. Ten megabytes of blank lines take over a gigabyte, and justifying can pad every line to your width.
