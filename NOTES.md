# Notes

## Open questions
- **Should a run of blank lines survive as it is?** SPEC.md only asks to keep paragraph breaks. Each run becomes one blank line, and those before the first paragraph and after the last are dropped. That way, refilling gives the same lines whether or not the caller ended the last one with a line feed.
- **What should refilling do with a line that lacks the prefix?** It keeps all of the line's words, even one that looks like an indent, and doesn't fail. So they come out behind the prefix like the rest, and a reply that's typed straight below a quote becomes part of it. It could be passed through unquoted instead, or refused.
- **Should refilling find an indent behind whitespace that has changed?** It only looks straight after the prefix, or after what's left of it. With the prefix `"> "` and the first indent `"- "`, the line `>\t- a` refills to `> - - a`. Skipping the whitespace would mend that, but would drop a real word that only looks like an indent, so the word is kept.
- **Should refilling know about nested quotes?** It takes one prefix off, so with `"> "` the lines `> > a`, `> >` and `> > b` become `> > a > > b`, and the inner paragraph break is lost. It could refill each depth by itself, which the caller has to do today.
- **Should a lone CR end a line, and U+2029 a paragraph?** Neither does, so a text that uses them comes out as one paragraph, and refilling keeps the prefix after a lone CR as a word.

## Rules that must always hold
1. Every word comes out intact, once and in order.
2. No line is wider than the width, counting its prefix and indent, unless it holds a single word that can't fit beside them.
3. A line takes as many words as will fit before the next begins.
4. Justifying only widens the gaps between words, and leaves a paragraph's last line alone.
5. Paragraphs are never joined or split.
6. Refilling the output with the same settings changes nothing.
7. The work is linear in the text read and written.

## Other rules
- Refilling accepts a prefix or an indent that has lost its trailing whitespace, of any kind that separates words, but not as the start of a longer word. With the prefix `"> "`, the lines `>` and `>\tyes` lose their `>`, and `>yes` keeps it.
- Refilling only strips the first indent from a paragraph's first line, and the hanging indent from the others. So list items need a blank line between them to stay apart.
- A lone CR, a form feed and Unicode's line and paragraph separators are whitespace like any other, and don't end a paragraph. A byte order mark is an ordinary character.
- If a space has no width, justifying adds none.
