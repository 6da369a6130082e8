# Notes

## Open questions about the spec
None.

## Rules that must always hold
1. Every word of my mail survives, whole and in its original order. That includes a `|` or a `:`
   that's a word by the rule below.
2. Words move to another speaker only if the first of them wouldn't have fit on the line above, at
   the estimated width.
3. A short answer that's set off by blank lines stays mine.
4. Rewrapping never hands a word to another speaker.
5. Lists, pasted code and signatures keep their own line breaks.
6. A printed line, read back as mail, has the speaker, the words and the indentation that it was
   printed for.
7. The report says `moved` of exactly the lines whose words change speaker in the mail that the same
   options print, and gives their true depths.
8. A kept line keeps its speaker. A joined line gets the speaker of the line above, or nothing is
   printed.
9. The same lines move with `--tight` as without it.

They all hold whatever lines I name, and with `--tight`.

## Other rules
- The rules below that go by a line's wording, or by signs of damage, are guesses, which `--keep` and
  `--join` overrule. Those that spare a list, code, a signature, a patch or a comment on one aren't.
- A line is never movable if it begins with three backticks or tildes, even behind a bar or where that
  opens no fence, or if it's `--`, even in the middle of a quote's sentence.
- A line of symbols alone, such as `...` or `[...]`, is movable only where a line of code would be.
- If `--keep` or `--join` is given twice, its lines add up.
- Naming a line neither adds nor removes a sign of damage at its depth, and changes no speaker in
  another paragraph. Deeper lines are judged on the lines as they then stand.
- A number in LINES is plain digits, as many as I like, and may have zeros in front. A sign or a
  space is malformed. What follows the mail's last LF is a line unless it's empty.
- If several mail programs broke the same line, the latest break is undone first. An earlier one is
  then measured against the line as it stood before the later one, with a width of its own.
- Initials, as in `JD> text`, are words and not a quoting prefix.
- A no-break space counts as a space, also after `>From` and between a comment's first three words.
- A paragraph's estimated width is that of its widest deeper line, leaving out lines of one word.
  Nothing is mended below 30 columns.
- It takes two signs that a sentence runs on to show that a paragraph is damaged. One is enough if the
  line above, with the next word on it, would be wider than 60 columns.
- A line that wouldn't have fit still stays if it reads as an answer: a new sentence after a finished
  one, an interruption, a question that begins with a capital, or an English stock reply such as
  "yes" or "thanks".
- A smiley ends a sentence if it's a word of its own: `:` or `;`, perhaps `-`, and one of `()DPp/`. So
  does a last word with an emoji in U+2600 to U+27BF or U+1F300 to U+1FAFF. `⭐`, `:'(` and `today:)`
  don't. A web link may, so a line below one moves only if other lines show the damage, or the
  quote's sentence carries on below it.
- A note that the quote was cut moves only if I join it. That's a line such as `[snip]` or `...`, or
  several words in square brackets.
- A line that begins with a capital moves only if other lines show the damage, the quote's sentence
  carries on below it, everything is in capitals, or it's a day or a month after a word like "on".
- A line that looks like a list, code or a signature is no sign of damage. It's taken for a stray
  only if other lines show the damage, and the quote carries on in lower case straight below it.
  Under quoted code, a lone line of code can be a stray like any other. A fenced line never is.
- Overflow that takes several lines is returned up to the first line that ends a sentence.
- Rewrapping keeps a break that the author seems to have meant, such as after a greeting or a short
  sentence. It leaves one space between words, and never splits one.
- A word that would read as a quote mark, a list marker or a fence, or that begins with a no-break
  space, stays on the line of the word before it, even past the width. A line whose quote marks alone
  fill the width isn't wrapped.
- `--tight` drops only the space that follows the marks. A line keeps it if its own text begins with a
  space, or if this program's reader would give it to another speaker without it. Prose that's
  rewrapped begins with no space.
- With `--tight`, a paragraph whose quoted lines would all be `>From` lines is wrapped with room for
  the space, and at most its first quoted line keeps it.
- A common marker such as `-`, `1.` or `a)`, before a space, makes a list item. Another symbol, or
  numbering such as `1.2` or `II.`, does if two of a speaker's lines begin with it, with nobody else's
  line between. A list with no markers, or with `o` or bare numbers, is rewrapped unless its lines are
  short.
- Each of three more styles, before a space and a word, makes list items if two of a speaker's lines
  anywhere in the paragraph begin with it. The first is a letter and then digits, and the second a
  letter or digits, both in any script and followed by `.` or `)`. The third is a circled number. A
  byte that isn't UTF-8 counts as a letter.
- A list, or a sign-off such as "Regards" or "cheers,", keeps its breaks to the end of its
  paragraph. A `--` signature keeps them until the speaker changes. Kept lines still get their
  strays back, and may then be wider than the width.
- Lines of up to 50 columns that end a paragraph, below a finished sentence, count as a signature,
  unless they read as one more sentence.
- A patch keeps its breaks from its `diff` or `@@` line until its speaker goes back to prose, even if
  others' comments or patches cut into it. Below that first line, none of its lines is ever a stray.
  A fence ends it, and so does a deeper line straight below its first.
- A comment that may not join a patch is no sign of damage. If it has been taken by a stray of the
  patch, that stray doesn't return. Letters of any script count, with their accents, as does `’`.
  It takes three plain words to make a comment, so a line of one or two is judged as any stray is.
- A comment in a quoted fence is a shallower line that's blank or follows a blank one. The fence goes
  on below its comments if its speaker's next fence line could close it, and has no words of theirs
  straight below. Otherwise it ends at the first. Comments aren't fenced, but may have their own fences.
- A fence line is one that could open a fence or close this one. In looking for it, and at the line
  below it, all that could be a quote mark counts as one, and deeper marks count as the speaker's words.
- An unquoted fence that isn't closed, even a `~~~` under a heading, lasts to the end of the mail, and
  nothing below it is mended.
- A line that begins with three backticks or tildes is never rewrapped, and gets no strays back.
- Any line that's indented by two spaces or a tab counts as code. So do lines with no full stop, if
  most of them begin with the same word as another.
- In telling code from prose, a word that ends in `.*` or `/...` ends no sentence, even inside
  quotation marks or brackets. For all else it does. So short lines that end `*paint it green.*` are
  still joined, though short commands that end `rm build.*` aren't.
- `|` and `:` are quote marks only before a space, `>` or the end of the line, and not in a table
  row or a tree of files. Any line with another `|` in it counts as one of those, unless it begins
  with the marks of the latest line of words that was quoted with a bar. Then a row has to end with
  `|`.
- A `|` or a `:` that the mail hasn't quoted with is a word if the line above it in its paragraph
  doesn't end with `.`, `?`, `!` or `:`. Only the last character counts, so `."` isn't such an end.
  The line's wording is then judged from its next word on, unless it has another `|`. The bar is a
  sign of code or a list only if another of the speaker's lines straight below begins with it too.
- The mail has quoted with a `|` or a `:` once an earlier line has had it as a mark, even a blank
  line. A mark further left on the same line doesn't count.
- In UTF-8, no-break and other unusual spaces before a line's first word or after its last become
  plain spaces of the same width, so a line of them is blank. Zero-width ones there are dropped, as
  a byte-order mark is. A line that isn't UTF-8 keeps such bytes, and is then never rewrapped. A
  patch's context line keeps them too, unless it has nothing else.
- Every line ends as the input's first line does, with LF or CR LF.
