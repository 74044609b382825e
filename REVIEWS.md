# Reviews

## 2027-01-06, after short lines were added
**No bug was found.**

### What was tried
All of it went through a separate program that imports the package.
- README.md's three examples print what it shows.
- 300,000 generated calls of `wrap`, `refill`, `strip_margins` and `refill_mail` agreed with a model in Python. They mixed quotes, items, ties, signatures, odd whitespace, limits, and fonts with characters of no width. Refilling each wrapped result changed nothing.
- About 50 cases by hand: text that looks like a quote or an item, a mail inside a mail, empty text, a width of 0, and the largest widths. Each of a caller's mistakes panics.
- 432 mixes of a mail's shape, width, limit and font, at about 0.25 and 2 MB. The slowest took 0.3 s, which was about nine times its time at an eighth of the size.

### For the owner to decide
Each of these follows README.md or NOTES.md, but could hurt a user. Characters are measured by `unicode.char_width`, and `\n` separates the lines of an answer too.

1. **Words can still seem to be someone else's.**
   - `refill` with the prefix `"> "` turns `> a\nmy answer` into `> a my answer`, and `> a\n>> b\n> c` into `> a >> b c`. `refill_mail` is the call for such text.
   - In a mail, a byte order mark hides the first line's quote. The reply to `\u{feff}> I resign.\n> Ann` has `I resign.` at the sender's depth, and `Ann` one deeper. `io.read_text` keeps that mark, so a saved mail can have it. A no-break space between two marks hides the second in the same way.
   - A mail whose lines end in a lone CR is one line. The reply to `> I resign.\r> Ann\rNoted.\r` is `> > I resign. > Ann Noted.`
   - Any `>` that begins a line is a quote. So `>= 5 is fine` becomes `> = 5 is fine`, and a mailbox's escaped `>From here on` becomes a quoted line.
2. **A small hostile mail can use up memory.** The marks are repeated on every line, and depth has no limit. At width 72, 20,000 `>` and then 20,000 times ` a` is 60 KB. It gave 800 MB of lines, and took 1.5 GB. Twice the mail gives four times the lines' size. That's still linear in what's written, but a mail client takes its input from strangers. Blank lines are costly too: 10 MB of them took 1.2 GB.
3. **Short lines depart from the ticket in three ways,** to keep a second refill from changing anything. NOTES.md already asks about this. At width 30:
   - With limit 12 and justifying, `Please send it to:\nAnn Lee\nLeeds` begins `Please  send  it  to:  Ann Lee`. The ticket says that the line before a kept break isn't justified.
   - With limit 8, `-\ntea cup\nand a saucer` gives `- tea cup and a saucer`. The ticket says that the break after a short line stays. It's also lost next to a tied word, as in `- a\n    > b` with limit 10.
   - With limit 12, `Please send it to:\nAnn Lee\nUK` stays as three lines, though the ticket would join the first two.
4. **Some text whose lines matter is run together,** unless a limit keeps it apart.
   - Code straight below an item: `- run:\n    make  all\n    make install` gives `- run: make all make install`.
   - A patch, a table, fenced code, a forwarded mail's headers, and lists marked with `•` or `a)`.
   - A signature whose `-- ` has lost its space: the reply to `Thanks\n--\nAnn Lee` begins `> Thanks -- Ann Lee`.
5. **Some lines are left too wide.**
   - An unquoted earlier mail below a signature counts as part of it, so it's never wrapped.
   - `unicode.char_width`, which README.md's examples use, gives a tab no width. So at width 12, an item that's indented by a tab gets the line `\t- b c d e f`, which a terminal shows in 19 columns.
