# Notes

## Open questions
- **Should a short line join the line above, even if refilling would then lose its break?** The ticket lets it join, but rule 9 outranks that. At width 30 and limit 12, `Please send it to:\nAnn Lee\nUK` would give `Please send it to: Ann Lee` and `UK`. That first line isn't short, so refilling would join `UK` to it. So here `Ann Lee` begins a new line, which is a second exception to rule 3. The other ways out are to drop its break, which runs the address together, or to give up rule 9 when there's a limit. Rule 9 also overrules the ticket on justifying, and after a lone marker: README.md has the three exceptions, under Short lines.
- **Should the break after a short line stay if the next word is tied?** It doesn't, since tied words are one piece. In `- a\n    > b`, the `>` would hang by two spaces and become a quote, against rule 8. It could stay in an item that hangs by four spaces or more, but ties are the same in every item.

## Rules that must always hold
For `wrap` and `refill`:
1. Every word comes out intact, once and in order.
2. No line is wider than the width, counting its prefix and indent, unless it holds a single word that can't fit beside them.
3. A line takes as many words as will fit before the next begins.
4. Justifying only widens the gaps between words, and leaves a paragraph's last line alone.
5. Paragraphs are never joined or split.
6. Refilling the output with the same settings changes nothing.
7. The work is linear in the text read and written.

For `refill_mail`, rules 4 and 7 hold too. So does rule 3, with tied words as one piece, except where a line ends early to keep a short line's break. So do these:

8. Nobody is given another person's words. Read back as a mail, every word of the result, markers included, is intact, there once, in order, and at the depth it had, or exactly one deeper in a reply.
9. Refilling the result as a mail, with the same width, width function, justifying and limit for short lines, and without quoting it again, changes nothing.
10. No line is too wide unless it's blank, or holds one unbreakable piece behind its marks, indent and marker. A kept line is one piece.
11. With a limit of 0, no line is short, so every answer is as it was before there was a limit.
12. A paragraph that has only short lines, each of which fits the width, comes out line for line.
13. No line holds an LF, a CR, a vertical tab, a form feed, U+0085, U+2028 or U+2029.
14. Unless they're justified, the lines together have at most 50 times as many characters as the mail, whatever the width, width function and limit.

## Other rules
For every call:
- If a space has no width, justifying adds none.

For `wrap` and `refill`:
- A lone CR, a form feed and Unicode's line and paragraph separators are whitespace like any other, and don't end a line or a paragraph. A byte order mark is an ordinary character.
- A run of blank lines becomes one, and those before the first paragraph and after the last are dropped.
- In refilling, a line that lacks the prefix keeps all of its words, even one that looks like an indent. They come out behind the prefix like the rest, so an answer that's typed straight below a quote becomes part of it.
- Refilling accepts a prefix or an indent that has lost its trailing whitespace, of any kind that separates words, but not as the start of a longer word. With the prefix `"> "`, the lines `>` and `>\tyes` lose their `>`, and `>yes` keeps it.
- Refilling only strips the first indent from a paragraph's first line, and the hanging indent from the others. So list items need a blank line between them to stay apart.

For `refill_mail`:
- The CR of a CR LF isn't part of a line's text, so `-- ` begins a signature before either ending.
- A line that holds only tied words is justified like any other, unless it's already too wide.
- The space after an item's marker is never widened, even if the next word is tied to the marker.
- The space after a marker counts toward whether its line is short. A marker that's alone on its line doesn't count toward the next line.
