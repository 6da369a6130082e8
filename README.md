# mendquotes

After a few replies, an email's quoted lines grow too long, and mail programs break them. The words
that were broken off lose their quote marks, so they seem to be somebody else's. mendquotes gives
those words back to whoever wrote them, writes all quote marks as `>`, `>>` and so on, and rewraps
the prose. Lists, pasted code and signatures keep their own line breaks.

## Running it
Run `stet build` in this folder, which writes the program to tmp/main. You can copy that to a folder
on your PATH as `mendquotes`. Give it a mail, and it prints the mail repaired:

```
$ tmp/main --width 60 <<'END'
> > The committee met on Tuesday and agreed that the new bridge
should
> be
> > painted green, although several members would have preferred
> something
> > darker.
>
| Does that suit you?

Yes.
END
>> The committee met on Tuesday and agreed that the new
>> bridge should be painted green, although several members
>> would have preferred something darker.
>
> Does that suit you?

Yes.
```

These are all of its options:

    mendquotes [--width N] [--tight] [--report] [--keep LINES] [--join LINES] [FILE]

It reads standard input if there's no FILE, and rewraps to 72 columns unless you give a width. Give
it plain text, already decoded from quoted-printable or base64. It exits with 1 if it can't read the
mail, and with 2 for a wrong option.

## How it works, and the words used here
A line's *depth* is the number of quote marks in front of it, and each depth is one *speaker*. Your
own lines have depth 0. A mark is a `>`, or sometimes a *bar*, which is a `|` or a `:`. A
*paragraph* ends at a line that's blank or has only marks.

A *stray* is a line that a mail program broke off the line above, and left at too shallow a depth, as
`should` is in the example. A stray that fills its own line may have more below it, which is its
*overflow*. *Mending* joins strays back on. The hard part is to tell a stray from an *answer*, which
somebody really wrote below the quote.

For each paragraph, mendquotes takes the widest deeper line as its *estimated width*, the width at
which the damage happened. A line can be a stray only if its first word wouldn't have fit on the line
above at that width. It then looks for *signs of damage*: the quote's sentence runs into such a line,
or runs out of it into the quote below. Without them, it moves only lines that you name.

A *verbatim* line keeps its own line breaks and spacing, though it still gets its strays back. Lists,
code, headers and signatures are verbatim, and so are these two:
- A *fence* is code between two lines of three backticks or tildes.
- A *patch* is the output of `diff`. Its unchanged lines, which begin with a space, are its *context*.

A *comment* is whatever a later speaker puts into the middle of a quoted fence or patch. A *remark*
is a line whose first three words have only letters and apostrophes, such as `this needs a lock`. A
remark never joins a line of a patch.

## Seeing and overruling its guesses
`--report` prints a row for each line that could have moved, in place of the mail. `--keep` leaves
lines with their speaker, and `--join` joins each to the line above it. A line that one of them names
is a *kept* line or a *joined* line.

```
$ cat > tmp/mail <<'END'
> When the figures have been checked, please send the full report on to
Margaret.

> The build fails on the older machines whenever the cache directory is
works for me
END
$ tmp/main --report tmp/mail
line 2: left at 0, width 71: Margaret.
line 5: moved from 0 to 1, width 71: works for me
$ tmp/main --join 2 --keep 5 tmp/mail
> When the figures have been checked, please send the full report on to
> Margaret.

> The build fails on the older machines whenever the cache directory is
works for me
```

Lines are the input's, counted from 1 with the blank ones. LINES is numbers and ranges, such as
`2,7-9`. A row gives the line's depth as it was read, the depth where its words end up if it moved,
and the width that was estimated for it. With `--keep` or `--join`, the report shows their effect.

Only a *movable* line has a row, or can be joined. A line is movable if all of these are true when
its depth is mended:
- The line above it in its paragraph is deeper, or has just joined a deeper one, and doesn't begin
  with a fence's backticks or tildes.
- The estimated width is at least 30, and its first word wouldn't have fit on that line.
- It isn't spared as a list, code, a signature, a header, a patch or a remark on a patch.

Overflow follows a joined line as it would any stray, and stays with a kept one. A kept line still
gets its own strays back. Keeping a line that wouldn't have moved does nothing. Naming a line neither
adds nor removes a sign of damage at its depth, and changes no speaker in another paragraph.

If a named line is past the end, or a joined line isn't movable, the program prints no mail and no
rows, names the lowest such line, and exits with 1. A line that's in both options is a wrong option.

## Tight quote marks
`--tight` leaves out the space between a line's marks and its text, and rewrapping uses that column.
It changes no guess, and no row of a report.

```
$ tmp/main --tight --width 24 <<'END'
> > Is it green?
>
> The bridge is green now and the river is low.
END
>>Is it green?
>
>The bridge is green now
>and the river is low.
```

A line still has its space if this program would misread it otherwise:
- One whose own text begins with a space does, as indented code and a patch's context do. Such a line
  is a column further out than the lines around it.
- `> From Monday on.` does if nothing else shows its paragraph to be a quote, since a mailbox file
  writes `>From` for the writer's own word.

Other mail programs may still misread tight code, since a fenced `> >>> a` becomes `>>>> a`.

## Limits
mendquotes has to guess, and it gives no warning when it guesses wrong. NOTES.md has the exact rules
behind these limits.

### Answers that are taken for strays
An answer that's straight below a full line, with no blank line between, can be joined to the quote,
even in mail that nothing broke. `--keep` puts that right. It can happen in these cases:
- That line stops in mid-sentence, and the answer is in lower case, is just a day or a month, or is
  in capitals as the quote is. A line of a signature or of code can look unfinished too, and so can
  one that ends with a less common smiley. A script that has no capitals counts as lower case.
- The answer has no full stop, and the quote carries on below it in lower case.
- The answer is a link, and that line ends with a colon.
- The answer is one line of code, below a line of code.
- The answer is below a line of a patch and isn't a remark, as `needs locking` and `hmm, a lock` aren't.
- The answer is a note such as `[trimmed]`, which the program doesn't know as it does `[snip]`.
- Other lines of the same paragraph are damaged, and the answer isn't plainly a new sentence.

### Strays that are missed
- A line that could just as well be an answer is left where it is, and needs `--join`.
- Two strays such as `1999. It` and `2019. We` pass for a list. They need `--join`, which works if
  the quote carries on below each in lower case.
- Overflow stops at an abbreviation such as `Mr.`, as it would at the end of a sentence.
- A real stray of a patch stays where it is if it reads as a remark.

### Lists, code and signatures
- Prose whose line begins with `- ` passes for a list, so the rest of its paragraph isn't rewrapped.
- A list with no markers, a signature with no `--` and rows of numbers are run together if their
  lines are long. So is the rest of a quoted signature, below a stray that was missed.
- Unindented code or a log can be rewrapped if it has a sentence in it, even inside a string, and so
  can a long command of plain words. A fence protects them.
- The first space after the marks is never indentation. So code that another program quoted with a
  bare `>` loses one space. If that leaves less than two, and it has no fence, it can be rewrapped or
  taken for a stray.

### Quote marks
- Unfenced text that begins with `>` is read as a quote, and the report has no row for that. It
  happens to `>= 5`, to a `>>>` prompt, to R's `>` even after two spaces, and to a merge conflict's
  `>>>>>>>` line, which can then take the code below it for a stray.
- A `>` after a tab isn't a mark.
- Your own `| A -> 1` or `: > file` becomes a quote wherever a bar is a mark, as it is at the start of
  a paragraph. A stray loses its bar in the same way, below a line such as `> find .` or in mail that
  quotes with that bar.
- A mail's first quote in bars is left as text if it's straight below an unfinished line or a
  shallower one, unless that ends with a colon. Below a full line, it can be taken for a stray.
- A mail's first `|`-quoted line is text if it has another `|`, as `| Try ls | wc` has. Further down,
  such a line can lose a level of quoting, if the last line that was quoted with bars had other marks.
- A quote whose lines all begin with `>From` is left as text, since a mailbox file writes that for the
  word `From`. An answer that begins `>From` goes to the speaker of a quote that it touches.
- Rewrapping can start an unquoted line with `From `, which a mailbox file takes for a new mail.

### Fences
- An unquoted fence that's never closed stops all mending below it. A `~~~` under a heading opens one,
  and so do a Python traceback's `~~~^^` and three backticks in a patch's context.
- Your own fence is missed if your answer touches a quote that was cut inside its fence. A blank line
  above your answer prevents that.
- Quoted code below a comment isn't protected if its closing line was trimmed, or has prose or a
  deeper quote straight below it. A line of your own that begins with a bar counts as a quote there.
- If a quoted fence was trimmed, and its speaker's next one opens with a bare fence line above a blank
  line, all that they say between the two is taken for code, and the code below it for prose.

### Patches
- A patch isn't protected if it was quoted with a bare `>`, or without its `@@` line.
- A quoted patch that resumes with `\ No newline at end of file` ends there, as it does at a paragraph
  of `> [...]`. Its later lines can be rewrapped, and a `>` in their context becomes a mark.
- An indented quote such as ` > Why?` is left as text until the patch above it has ended.
- A patch to a CR LF file loses its CRs in mail whose lines end with LF.
- No-break spaces become plain at the end of a `+` or `-` line, and at both ends of a line that begins
  with one.

### Encodings and scripts
- Mail in an old encoding is mended poorly, so convert it to UTF-8 first. Russian in KOI8-R or
  Windows-1251 may not be mended at all, Latin-1 misses a stray that begins with an accent, and in
  Windows-1252 a line of one no-break space isn't blank.
- Joining Chinese lines puts a space where the break was, even inside a word.
- Mail in UTF-16, or with lone CRs for line endings, is refused, and nothing is printed. Only the first
  line is looked at, so UTF-16 with no byte-order mark gets through if that line is empty or Chinese.
- If mending or rewrapping brings a lone CR or a NUL up onto the first line, a second run refuses the
  output.

### Memory
Mail is held in memory from a quoted fence to its speaker's next fence line, or to the end if there's
none. With `--report`, `--keep` or `--join`, the output is held until the mail ends.

## What's proved
Stet's prover has checked these rules for every possible mail, and `stet prove` checks them again.
They hold with any options, unless they say otherwise. They start from each line as it was read: its
speaker, its indentation, and whether it's a list item, code, a signature, part of a patch or a
remark. Reading those rightly is only tested, and Limits says where it goes wrong.

- **Every word survives, whole and in order.** Reading a line removes only the `>`, `|`, `:` and
  spaces that begin it, and may make unusual spaces plain. Printing it adds only marks and a space.
  A word that's mistaken for a mark isn't safe: `>= 5` becomes `> = 5`.
- **Words change speaker only by joining the line above, and only if the first of them wouldn't have
  fit on it** at the estimated width. That width is at least 30 columns, and at least that of every
  deeper line of several words. Each depth is mended at most once, shallowest first, on the lines as
  they then stand. Rewrapping changes no word's speaker.
- **In a paragraph with one speaker,** such as an answer set off by blank lines, no word changes
  speaker.
- **Lists, code and signatures are verbatim,** if one line is enough to recognize them.
  - A fenced or indented line never changes speaker, and nor does one that carries on a patch.
  - A list item, a header, a sign-off such as `Regards,`, or the first line of a signature or a patch
    changes speaker only if a deeper line carries on below it in lower case, perhaps after a bar. So
    does any other line of code, which can also move if the line above looks like code.
  - Such a line may get its own strays back. If it stays, and is still recognized with them, it
    isn't rewrapped.
  - Nor is the rest of a list, headers, a sign-off, a signature or a patch, until the speaker changes
    or the paragraph ends.
- **A remark never joins a line of a patch,** even by way of other strays.
- **A kept line stays with its speaker.**
- **A joined line moves, or the run fails.** That's checked on every run. It's proved that the check
  passes only if each such line has a row in the report that says it moved.
- **The report's depths are true.** Each line whose words change speaker gets a row, with the line as
  it was read and the depth at which its words come out. That's proved of each paragraph's rows as
  they're made. Gathering and printing them is only tested.
- **Without `--tight`, a printed line has the same speaker and words if this program reads it again.**
  That's proved of one line at a time. It assumes that the lines above were read as they were meant,
  so that a fence or a patch, say, is found where it was before, and that the line isn't inside a
  shallower speaker's fence.
- **Printing a line tight drops at most the one space after its marks,** and nothing from a blank or
  an unquoted line, or from one whose text begins with a space. Before the space is dropped, the line
  is checked to read back with the same speaker. If it does, it's proved to have the same words and
  indentation.

No proof says that any stray is returned, or any space dropped. A program that did neither would obey
all of these rules.

## What's only tested
`stet test --scripts` tries the rest on handwritten and generated mail.

- Tests check that strays are returned, and that answers which wouldn't have fit are left alone, in
  mail with and without damage.
- The proofs take the code's word for how columns are counted, which characters are quote marks, and
  what counts as a fence, a list item, a header, a sign-off, a line of code or lower case. They do the
  same for when a bar or a `>From` is a word, which lines belong to a patch, and what reads as a remark.
- Tests check that a line of no-break spaces is blank, and that a patch's context comes out byte for
  byte.
- Tests check whether a fence goes on below a comment, and that the quote then comes out as it would
  without the comment.
- Whatever takes several lines to recognize is only tested. That covers some lists, such as one that's
  numbered `Q1.` or `①`, some code and signatures, a signature or a patch that goes on past a blank
  line or a comment, and deliberate breaks in prose.
- Tests check that a whole output reads back as it was meant, with its line endings. That takes a
  second run to find each fence, patch, `>From` paragraph and bar of the writer's own where the first
  did, which isn't proved.
- Tests check that rewrapped lines fit the width, and that tight ones use the column that's saved.
- Tests check that a whole tight output reads back with the same speakers, words and indentation, and
  that no other space stays unless that needs it. They also check that `--tight` moves the same lines
  and changes no row.
- Reading LINES and matching it to the right lines are only tested, as are a row's width and wording,
  and which line a failure names. Tests check that just the movable lines have rows and can be joined.
- Tests check that naming a line changes no sign of damage and no speaker in another paragraph, and
  that a failure prints nothing.
- Tests check that UTF-16 and lone CRs are refused, and that nothing else is.
- Tests check that the command repairs every input line and prints all of the result, and that it
  doesn't crash.

## Finding your way in the code
src/filter.stet takes each line through these steps, and each file begins by saying what it's for.

| Step | Start at | It calls on |
|-|-|-|
| Read each line's speaker and text | reading, parsing | quotes, spacing, closings, mailbox, fences, bars, patches |
| Return a paragraph's strays | mending, judging | clues, rulings, joining |
| Mark the verbatim lines | verbatim | lists, code, patches |
| Rewrap the rest | wrapping | joining |

src/main.stet then prints the lines, by way of quotes, tightening or report. Only proofs use moves,
rereading, speakers, splitting and tracing.
