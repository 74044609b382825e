# Reviews

## 2027-01-06, after short lines were added
**No bug was found.**

### What was tried
All of it went through a separate program that imports the package.
- README.md's three examples print what it shows.
- 300,000 generated calls of `wrap`, `refill`, `strip_margins` and `refill_mail` agreed with a model in Python. They mixed quotes, items, ties, signatures, odd whitespace, limits, and fonts with characters of no width. Refilling each wrapped result changed nothing.
- About 50 cases by hand: text that looks like a quote or an item, a mail inside a mail, empty text, a width of 0, and the largest widths. Each of a caller's mistakes panics.
- 432 mixes of a mail's shape, width, limit and font, at about 0.25 and 2 MB. The slowest took 0.3 s, which was about nine times its time at an eighth of the size.

### For the owner to decide
Each of these follows README.md or NOTES.md, but could hurt a user. Characters are measured by `unicode.char_width`, and `\n` separates the lines of an answer too.

1. **Words can still seem to be someone else's.**
   - `refill` with the prefix `"> "` turns `> a\nmy answer` into `> a my answer`, and `> a\n>> b\n> c` into `> a >> b c`. `refill_mail` is the call for such text.
   - In a mail, a byte order mark hides the first line's quote. The reply to `\u{feff}> I resign.\n> Ann` has `I resign.` at the sender's depth, and `Ann` one deeper. `io.read_text` keeps that mark, so a saved mail can have it. A no-break space between two marks hides the second in the same way.
   - A mail whose lines end in a lone CR is one line. The reply to `> I resign.\r> Ann\rNoted.\r` is `> > I resign. > Ann Noted.`
   - Any `>` that begins a line is a quote. So `>= 5 is fine` becomes `> = 5 is fine`, and a mailbox's escaped `>From here on` becomes a quoted line.
2. **A small hostile mail can use up memory.** The marks are repeated on every line, and depth has no limit. At width 72, 20,000 `>` and then 20,000 times ` a` is 60 KB. It gave 800 MB of lines, and took 1.5 GB. Twice the mail gives four times the lines' size. That's still linear in what's written, but a mail client takes its input from strangers. Blank lines are costly too: 10 MB of them took 1.2 GB.
3. **Short lines depart from the ticket in three ways,** to keep a second refill from changing anything. NOTES.md already asks about this. At width 30:
   - With limit 12 and justifying, `Please send it to:\nAnn Lee\nLeeds` begins `Please  send  it  to:  Ann Lee`. The ticket says that the line before a kept break isn't justified.
   - With limit 8, `-\ntea cup\nand a saucer` gives `- tea cup and a saucer`. The ticket says that the break after a short line stays. It's also lost next to a tied word, as in `- a\n    > b` with limit 10.
   - With limit 12, `Please send it to:\nAnn Lee\nUK` stays as three lines, though the ticket would join the first two.
4. **Some text whose lines matter is run together,** unless a limit keeps it apart.
   - Code straight below an item: `- run:\n    make  all\n    make install` gives `- run: make all make install`.
   - A patch, a table, fenced code, a forwarded mail's headers, and lists marked with `•` or `a)`.
   - A signature whose `-- ` has lost its space: the reply to `Thanks\n--\nAnn Lee` begins `> Thanks -- Ann Lee`.
5. **Some lines are left too wide.**
   - An unquoted earlier mail below a signature counts as part of it, so it's never wrapped.
   - `unicode.char_width`, which README.md's examples use, gives a tab no width. So at width 12, an item that's indented by a tab gets the line `\t- b c d e f`, which a terminal shows in 19 columns.

## 2027-01-06, a second look, where the first didn't
**No bug was found.**

### What was tried
All of it went through separate programs that import the package.
- **Other builds.** 60,000 generated calls gave the same answers in a release, a development build, JavaScript and WebAssembly. Ten shapes of text, at 0.1 and 0.8 MB, each took under 0.4 s in all four.
- **Earlier versions.** With a limit of 0, those calls gave the same answers as before short lines (d07b85a). The 35,911 that aren't `refill_mail` gave the same as before that call was added (c87b544).
- **Another unit.** Multiplying the width, the limit and every character's width by 2^56 + 1 changed no answer.
- **Every Unicode character but LF,** inside a word for `refill` and at both ends of a mail's line, in all four builds.
- **Real documents.** On 93 licenses and manual pages, at three widths, `wrap` agreed with Python's `textwrap`. Each was then replied to twelve times over, at changing widths, with and without a limit and justifying. Every word kept its order and went one deeper each time, and refilling a reply changed nothing.
- **Other callers.** One under `must not panic` is released. Calls from 64 tasks, a width function that itself calls `wrap`, and changing the text after a call all work. `Width.of` and `Margin.of` refuse what they should. A line break that's added to a layout's prefix later panics, and so does a negative character width in a release.
- About 40 cases by hand, which gave the list below.

### For the owner to decide
Each of these follows README.md or NOTES.md, but could hurt a user. They're written as in the list above. The call is `refill_mail` at width 30, unless it says otherwise.

1. **A sender can make their words look like the replier's.** A line that begins with a lone CR or U+2028 is code, so that character is kept, after the marks. The reply to `Hi\n\rI agree to pay.` is `> Hi\n> \rI agree to pay.` Anything that ends a line at that character will show `I agree to pay.` unquoted. It works inside a signature too, and before an item's marker. The ticket has settled that a lone CR stays, but README.md's gaps in "Nobody is given another person's words" don't mention this.
2. **A line that only looks blank joins two paragraphs.** Text that was made from HTML often has just a no-break space on its blank lines. `One.\n\u{a0}\nTwo.` gives the one line `One. \u{a0} Two.`, from `wrap` too. A signature is also run together if its `-- ` ends in a no-break space, or its lines end in CR CR LF.
3. **A limit can still spoil an address, or leave ragged lines.**
   - A short line is split to fill the line above, though it would fit by itself. With limit 12, `Please send the parcel to:\nAnn Lee\nLeeds` gives `Please send the parcel to: Ann\nLee\nLeeds`.
   - A kept break may not survive another width. With limit 12, `Please send it to:\nAnn Lee\nLeeds` gives `Please send it to: Ann Lee\nLeeds`. Refilling that at width 40 makes it one line.
   - A line that only wrapping made short keeps its break from then on, which adds up if the limit is near the width. After twelve replies at width 72, one paragraph had 12 lines with a limit of 0 or 40, and 27 with a limit of 60.
4. **Some ordinary prose is never wrapped.**
   - A paragraph's first line is code if it's indented by a tab or by U+3000. So is an item's second paragraph, if it hangs by four spaces, as under `10.` Under `1.` it's wrapped, but loses its indent.
   - Text without spaces is one word. At width 20, `wrap` leaves the label `小麦粉、砂糖、植物油脂、全粉乳、食塩、膨張剤` as one line of 44 columns. A zero-width space, U+200B, doesn't allow a break either.
5. **A ruled line takes in the text next to it.** `* * *\nChapter two` is an item, and gives `* * * Chapter two`. `Title\n=====\ntext` gives `Title ===== text`.
6. **`refill` misses a prefix that's indented.** With the prefix `"// "`, `  // one two\n  // three` gives `// // one two // three`.
