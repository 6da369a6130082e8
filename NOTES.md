# Notes

## Open questions about the spec
None.

## Rules that must always hold
1. Every word of my mail survives, whole and in its original order. That includes a bar that's a word
   by the rule below.
2. Words move to another speaker only if the first of them wouldn't have fit on the line above, at
   the estimated width.
3. A short answer that's set off by blank lines stays mine.
4. Rewrapping never hands a word to another speaker.
5. Lists, pasted code and signatures are verbatim: they keep their own line breaks.
6. A printed line, read back as mail, has the speaker, the words and the indentation that it was
   printed for.
7. The report says `moved` of exactly the lines whose words change speaker in the mail that the same
   options print, and gives their true depths.
8. A kept line stays with its speaker. A joined line gets the speaker of the line above, or
   nothing is printed.
9. The same lines move with `--tight` as without it.

They all hold whatever lines I name, and with `--tight`.

## Other rules
README.md explains the words that are used here.

### Reading
- **Encodings.** Only what comes before the first LF can get a mail refused. A UTF-16 byte-order mark
  or a NUL there means UTF-16, and a word after a CR means lone CRs. A later CR counts as a space.
- **Line endings.** Every line ends as the input's first line does, with LF or CR LF.
- **Unusual spaces.** In UTF-8, no-break and other unusual spaces before a line's first word or after
  its last become plain spaces of the same width. Zero-width ones there are dropped, as a byte-order
  mark is. A line that isn't UTF-8 keeps such bytes, and is then verbatim. A patch's context line keeps
  them too, unless it has nothing else. A no-break space also counts as a space after `>From`, and
  between a remark's first three words.
- **Initials,** as in `JD> text`, are words and not quote marks.
- **Bars.** A bar can be a mark only before a space, `>` or the end of the line. It's then one unless:
  - it's in a table row or a tree of files. Any line with another `|` counts as one of those, unless it
    begins with the marks of the latest line of words that was quoted with a bar. Then a row has to end
    with `|`;
  - or it's new to the mail, and the line above it in its paragraph doesn't end with `.`, `?`, `!` or
    `:`. Only the last character counts, so `."` isn't such an end. The line's wording is then judged
    from its next word on, unless it has another `|`. The bar is a sign of code or a list only if
    another of the speaker's lines straight below begins with it too. If the line stays, it's verbatim;
  - or it's new, is below a line that ends with `.`, `?` or `!`, and would open a deeper level than any
    line above it in its paragraph.

  A bar is new until an earlier line has had that character as a mark, even a blank line.
- **`>From`** and a space, at the very start of a line, is the writer's own word, and its line is
  verbatim. It's a quote only if another line of its paragraph is quoted in some other way.
- **Fences.** A comment in a quoted fence begins at a shallower line that's blank or follows a blank
  one. The fence goes on below its comments if its speaker's next fence line could close it, and has
  no words of theirs straight below. Otherwise it ends at the first. A fence line is one that could
  open a fence or close this one. In looking for it, and at the line below it, all that could be a mark
  counts as one, and deeper marks count as the speaker's words. Comments aren't fenced, but may have
  their own fences.
- **Patches.** A patch runs from a `diff -` or `@@ -` line until its speaker begins a paragraph, or
  comes back after others' lines, with a line that doesn't begin with a space, a tab, `+`, `-` or `@`.
  It's verbatim, and no line below its first is a stray. A line is context, and has no more marks, if it
  begins with a space, not counting the one after its marks. A fence line ends a patch, and so does a
  deeper line straight below its first, though the lines that would have followed stay verbatim.

### Mending
- **The estimated width** leaves out lines of one word. If several mail programs broke the same line,
  the latest break is undone first. An earlier one is then measured against the line as it stood before
  the later one, with a width of its own.
- **Damage.** It takes two signs to show that a paragraph is damaged. One is enough if the line above,
  with the next word on it, would be wider than 60 columns.
- **Answers.** A movable line stays if it reads as an answer: a new sentence after a finished one, an
  interruption, a question that begins with a capital, or an English stock reply such as "yes" or
  "thanks". Any other line that begins with a capital moves only if other lines show the damage, the
  quote's sentence carries on below it, everything is in capitals, or it's a day or a month after a
  word like "on".
- **Sentences' ends.** A smiley ends a sentence if it's a word of its own: `:` or `;`, perhaps `-`, and
  one of `()DPp/`. So does a last word with an emoji in U+2600 to U+27BF or U+1F300 to U+1FAFF. `⭐`,
  `:'(` and `today:)` don't. A web link may, so a line below one moves only if other lines show the
  damage, or the quote's sentence carries on below it.
- **A note that the quote was cut** moves only if I join it. That's a line such as `[snip]` or `...`,
  or several words in square brackets.
- **A line that looks verbatim** is no sign of damage. It's movable only if the quote carries on in
  lower case straight below it, and is taken for a stray only if other lines show the damage. A line
  of symbols alone, such as `...` or `[...]`, counts as code. Under quoted code, a lone line of code can
  be a stray like any other.
- **Hard breaks.** A line is never movable if it's `--`, even in the middle of a quote's sentence. Nor
  is one that begins with three backticks or tildes, even behind a bar or where that opens no fence.
  Such a line is verbatim, and gets no strays back.
- **Overflow** is returned up to the first line that ends a sentence.
- **A remark** on a patch is no sign of damage. If a stray of the patch has taken one, that stray
  doesn't return. Letters of any script count in its words, with their accents, as does `’`.

### Verbatim lines
A verbatim line that gets its strays back may then be wider than the width.
- **Lists.** A list is verbatim to the end of its paragraph, or until the speaker changes. An item has:
  - a common marker such as `-`, `1.` or `a)`, before a space. `o` and bare numbers aren't markers;
  - or another symbol, or numbering such as `1.2` or `II.`, if two of a speaker's lines begin in that
    style with nobody else's line between;
  - or one of three more styles, before a space and a word, if two of a speaker's lines anywhere in the
    paragraph begin with it. The first is a letter and then digits, and the second a letter or digits,
    both in any script and followed by `.` or `)`. The third is a circled number. A byte that isn't
    UTF-8 counts as a letter.
- **Signatures.** A sign-off such as "Regards" or "cheers," lasts as a list does, and a `--` signature
  until the speaker changes. Lines of up to 50 columns that end a paragraph, below a finished sentence,
  count as a signature too, unless they read as one more sentence.
- **Code.** Any line that's indented by two spaces or a tab is code. So are lines with no full stop, if
  most of them begin with the same word as another. In telling code from prose, a word that ends in
  `.*` or `/...` ends no sentence, even inside quotation marks or brackets. But short lines that end
  `*paint it green.*` are prose.

### Rewrapping
- It leaves a break that the author seems to have meant, such as after a greeting or a short sentence.
  It puts one space between words and none before the first, and never splits one.
- A word that would read as a quote mark, a list marker or a fence, or that begins with a no-break
  space, stays on the line of the word before it, even past the width. A line whose quote marks alone
  fill the width isn't wrapped.
- With `--tight`, a paragraph whose quoted lines would all be `>From` lines is wrapped with room for
  the space, and at most its first quoted line has it.

### Naming lines
- If `--keep` or `--join` is given twice, its lines add up.
- A number in LINES is plain digits, as many as I like, and may have zeros in front. A sign or a
  space is malformed. What follows the mail's last LF is a line unless it's empty.
