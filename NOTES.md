# Notes

## Rules that must always hold
For every call that fills lines. A mail's words and depths are those that it has once it's cleaned, as README.md says.
1. Every word comes out intact, once and in order. In a mail that includes markers, and nobody is given another person's words: read back, each has the depth that it had, or exactly one more in a reply.
2. No line is wider than the width, counting all that comes before its words, unless it holds a single unbreakable piece that can't fit. A mail's blank and kept lines may be too wide as well.
3. A line takes as many unbreakable pieces as will fit before the next begins, except where a mail's line ends early to keep a short line's break.
4. Justifying only widens the gaps between words, and leaves a paragraph's last line alone.
5. Refilling the output with the same settings, and without quoting a mail again, changes nothing.
6. The work is linear in the text read and written.
7. An importer needn't prove anything about its width function.

For `wrap` and `refill`:

8. Paragraphs are never joined or split.

For `refill_mail`:

9. With a limit of 0, no line is short, so the sender's breaks within a paragraph or an item make no difference.
10. A paragraph that has only short lines, each of which fits the width, comes out line for line.
11. No line holds an LF, a CR, a vertical tab, a form feed, U+0085, U+2028 or U+2029.
12. Unless they're justified, the lines together have at most 50 times as many characters as the mail, whatever the width, width function and limit.

## Other rules
- If a space has no width, justifying adds none.
- The CR of a CR LF isn't part of a mail line's text, so `-- ` begins a signature before either ending.
- A line that's code because of its marker's indent ends the item above it.
- The space after a marker counts toward whether its line is short. A marker that's alone on its line doesn't count toward the next line.

For `wrap` and `refill`:
- A lone CR, a form feed and Unicode's line and paragraph separators only separate words, and a byte order mark is an ordinary character.
- Blank lines before the first paragraph and after the last are dropped.
- In refilling, a line that lacks the prefix keeps all of its words, even one that looks like an indent.
- Refilling accepts a prefix or an indent that has lost its trailing whitespace, of any kind that separates words, but not as the start of a longer word. With the prefix `"> "`, the lines `>` and `>\tyes` lose their `>`, and `>yes` keeps it.
- Refilling only strips the first indent from a paragraph's first line, and the hanging indent from the others.
