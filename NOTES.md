# Notes

## Open questions
None.

## Rules that must always hold
For `wrap` and `refill`:
1. Every word comes out intact, once and in order.
2. No line is wider than the width, counting its prefix and indent, unless it holds a single word that can't fit beside them.
3. A line takes as many words as will fit before the next begins.
4. Justifying only widens the gaps between words, and leaves a paragraph's last line alone.
5. Paragraphs are never joined or split.
6. Refilling the output with the same settings changes nothing.
7. The work is linear in the text read and written.

For `refill_mail`, rules 4 and 7 hold too. So does rule 3, with tied words as one piece, except where a line ends early to keep a short line's break. So do these, where a mail's words and depths are those that it has once it's cleaned, as README.md says:

8. Nobody is given another person's words. Read back as a mail, every word of the result, markers included, is intact, there once, in order, and at the depth it had, or exactly one deeper in a reply.
9. Refilling the result as a mail, with the same width, width function, justifying and limit for short lines, and without quoting it again, changes nothing.
10. No line is too wide unless it's blank, or holds one unbreakable piece behind its marks, indent and marker. A kept line is one piece.
11. With a limit of 0, no line is short, so the sender's breaks within a paragraph or an item make no difference.
12. A paragraph that has only short lines, each of which fits the width, comes out line for line.
13. No line holds an LF, a CR, a vertical tab, a form feed, U+0085, U+2028 or U+2029.
14. Unless they're justified, the lines together have at most 50 times as many characters as the mail, whatever the width, width function and limit.

## Other rules
For every call:
- If a space has no width, justifying adds none.

For `wrap` and `refill`:
- A lone CR, a form feed and Unicode's line and paragraph separators are whitespace like any other, and don't end a line or a paragraph. A byte order mark is an ordinary character.
- A run of blank lines becomes one, and those before the first paragraph and after the last are dropped.
- In refilling, a line that lacks the prefix keeps all of its words, even one that looks like an indent. They come out behind the prefix like the rest, so an answer that's typed straight below a quote becomes part of it.
- Refilling accepts a prefix or an indent that has lost its trailing whitespace, of any kind that separates words, but not as the start of a longer word. With the prefix `"> "`, the lines `>` and `>\tyes` lose their `>`, and `>yes` keeps it.
- Refilling only strips the first indent from a paragraph's first line, and the hanging indent from the others. So list items need a blank line between them to stay apart.

For `refill_mail`:
- The CR of a CR LF isn't part of a line's text, so `-- ` begins a signature before either ending.
- A line that's code because of its marker's indent ends the item above it, like any other code.
- A line that holds only tied words is justified like any other, unless it's already too wide.
- The space after an item's marker is never widened, even if the next word is tied to the marker.
- No short line's break is kept before a tied word, in any item, however far it hangs.
- The space after a marker counts toward whether its line is short. A marker that's alone on its line doesn't count toward the next line.
