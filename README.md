# mendquotes

Repairs email replies whose quoted lines were broken by successive mail programs. A paragraph at a
time, it estimates the width at which the damage happened, returns stray words to their speaker,
writes every quoting prefix as `>`, `>>` and so on, and rewraps the prose. Lists, pasted code and
signatures keep their own line breaks.

Build it with `stet build`, which writes tmp/main. Install that as `mendquotes`.

    mendquotes [--width N] [--tight] [--report] [--keep LINES] [--join LINES] [FILE]

It reads standard input if there's no FILE, and rewraps to 72 columns unless you give a width. Give
it plain text, already decoded from quoted-printable or base64. It exits with 1 if it can't read the
mail, and with 2 for a wrong option.

```
$ mendquotes --width 60 <<'END'
> > The committee met on Tuesday and agreed that the new bridge
should
> be
> > painted green, although several members would have preferred
> something
> > darker.
>
| Does that suit you?

Yes.
END
>> The committee met on Tuesday and agreed that the new
>> bridge should be painted green, although several members
>> would have preferred something darker.
>
> Does that suit you?

Yes.
```

## Tight quote marks
`--tight` leaves out the space between a line's marks and its text, and rewrapping uses that column.
It changes no guess, and no row of a report.

```
$ mendquotes --tight --width 24 <<'END'
> > Is it green?
>
> The bridge is green now and the river is low.
END
>>Is it green?
>
>The bridge is green now
>and the river is low.
```

A line keeps its space if it would be misread without it:
- One whose own text begins with a space does, as indented code and a patch's context do. The first
  space after the marks is never read as indentation, so this is what lets the output be read again.
  Such a line is a column further out than the lines around it.
- `> From Monday on.` does if nothing else shows its paragraph to be a quote, since a mailbox's
  `>From` is the writer's own word.

## Seeing and overruling its guesses
`--report` prints a row for each movable line, in place of the mail. `--keep` leaves lines with their
speaker, and `--join` joins each to the line above it.

```
$ cat mail
> When the figures have been checked, please send the full report on to
Margaret.

> The build fails on the older machines whenever the cache directory is
works for me
$ mendquotes --report mail
line 2: left at 0, width 71: Margaret.
line 5: moved from 0 to 1, width 71: works for me
$ mendquotes --join 2 --keep 5 mail
> When the figures have been checked, please send the full report on to
> Margaret.

> The build fails on the older machines whenever the cache directory is
works for me
```

Lines are the input's, counted from 1 with the blank ones. LINES is numbers and ranges, such as
`2,7-9`. A row gives the line's depth as it was read, the depth where its words end up if it moved,
and the width that was estimated at its turn. With `--keep` or `--join`, the report shows their effect.

A line is *movable* if, when its depth is mended:
- the line above it in its paragraph is deeper, or has just joined a deeper one, and doesn't begin
  with a fence's backticks or tildes;
- the estimated width is at least 30, and its first word wouldn't have fit on that line;
- and it isn't spared as a list, code, a signature, a header, a patch or a comment on a patch.

Overflow follows a joined line as it would any stray, and stays with a kept one. A kept line still
gets its own strays back. Keeping a line that wouldn't have moved does nothing.

If a named line is past the end, or a joined line isn't movable, it prints no mail and no rows, names
the lowest such line, and exits with 1. So when lines are named, the output is held in memory until
the mail ends, as a report always is. A line that's in both options is a wrong option.

## Limits
A line that could just as well be an answer is left where it is, so a stray is sometimes missed. An
answer that's straight below a full line, with no blank line between, can still be taken for a stray:
- if that line stops in mid-sentence, and the answer is in lower case, is just a day or a month, or
  is in capitals as the quote is. A line of a signature or of code can look unfinished too, and a
  script that has no capitals counts as lower case;
- if the answer has no full stop, and the quote carries on below it in lower case;
- if it's a link, and that line ends with a colon;
- if it's one line of code, below a line of code;
- if other lines of the same paragraph are damaged, and it isn't plainly a new sentence.

Unfenced text that begins with `>`, such as a `>>>` prompt, is read as a quote. Pasted code or a log
can be rewrapped if it's unindented and has a sentence in it. A fence protects both.

A quoted fence goes on below your comments if its speaker's next fence line could close it, and has no
words of theirs straight below. Otherwise the quote is taken to have been trimmed, and the fence ends
at the first comment that's set off by a blank line. So:
- code below a comment isn't protected if its closing line was trimmed, or has prose or a deeper quote
  straight below it. A line of your own that begins with `|` or `:` counts as a quote there;
- if a fence was trimmed, and its speaker's next one opens with a bare fence line above a blank line,
  all that they say between the two is taken for code, and the code below it for prose.

That takes looking ahead, so mail is held in memory from a quoted fence to its speaker's next fence
line, or to the end if there's none.

The first space after the marks is never indentation, even in tight quotes. So code that another
program quoted with a bare `>` loses one space of its indentation. If that leaves less than two, and
it has no fence, it can be rewrapped or taken for a stray.

A `|` or `:` that begins a line is a word if the line above it in its paragraph doesn't end with `.`,
`?`, `!` or `:`. So the stray `| sort -u` can return like any other, and a line that stays keeps its
breaks. Below `.`, `?` or `!`, it's a word only if it would open a deeper level than any line above it
in its paragraph. It's always a mark on a paragraph's first line, below a line that ends with a colon,
and once the mail has quoted with that character. So:
- a stray still loses its bar below a line such as `> find .`, or in mail that quotes with that bar;
- your own `| A -> 1` becomes a quote wherever a bar is a mark;
- a mail's first quote in bars is left as text if it's straight below an unfinished line or a
  shallower one, unless that ends with a colon. Below a full line, it can be taken for a stray.

`>From` and a space, at the very start of a line, is the writer's own word, as a mailbox file escapes
it. Its line is printed as it is. It's a quote only if another line of its paragraph is quoted in
some other way, and a line of bare marks ends a paragraph as any blank line does. So a real quote
that has only such lines is left as text, and an answer that begins `>From` goes to the speaker of a
quote that it touches.

A patch runs from a `diff -` or `@@ -` line until its speaker begins a paragraph, or comes back after
a comment, with a line that no patch could have. In it, a line that begins with a space is kept as it
is. In a quoted patch, that's a space after the marks and the one space that follows them. So:
- a patch that was quoted with a bare `>`, or without its `@@` line, isn't protected;
- an indented quote such as ` > Why?` is left as text until the patch has ended;
- three backticks or tildes in a patch's context still open a fence;
- no-break spaces still become plain at the end of a `+` or `-` line, and at both ends of a line that
  begins with one.

A line whose first three words have only letters and apostrophes never joins a line of a patch. A
shorter comment such as `needs locking`, or one such as `hmm, a lock`, can still be taken. And a real
stray of three plain words, from a patch to prose, is left where it is.

Mail in UTF-16, or with lone CRs for line endings, is refused, and nothing is printed. Only what comes
before the first LF is looked at: a UTF-16 byte-order mark or a NUL byte there means UTF-16, and a
word after a CR means lone CRs. So UTF-16 with no mark gets through if its first line has no NUL, as
an empty or a Chinese one may not. A CR further down counts as a space. If mending or rewrapping
brings such a CR, or a NUL, up onto the first line, a second run refuses the output.

NOTES.md has the finer rules.

## What's proved
These rules start from each line as it was read: its speaker, its indentation, and whether it's a
list item, code, a signature, part of a patch or a comment on one. Reading those rightly is only
tested, and Limits says where it goes wrong. The rules hold with any options, unless they say otherwise.

- **Every word survives, whole and in order.** Reading a line removes only the `>`, `|`, `:` and
  spaces that begin it, and may make unusual spaces plain. Printing it adds only marks and a space.
  A word that's mistaken for a mark isn't safe: `>= 5` becomes `> = 5`.
- **Words change speaker only by joining the line above, and only if the first of them wouldn't have
  fit on it** at the estimated width. That width is at least 30 columns, and at least that of every
  deeper line of several words. Each depth is mended at most once, shallowest first, on the lines as
  they then stand. Rewrapping changes no word's speaker.
- **In a paragraph with one speaker,** such as an answer set off by blank lines, no word changes
  speaker.
- **Lists, code and signatures keep their breaks,** if one line is enough to recognize them.
  - A fenced or indented line never changes speaker, and nor does one that carries on a patch.
  - A list item, a header, a sign-off, or the first line of a signature or a patch changes speaker
    only if a deeper line carries on below it in lower case, perhaps after a `|` or a `:`. So does
    any other line of code, which can also move if the line above looks like code.
  - Such a line may get its own strays back. If it stays, and is still recognized with them, it
    isn't rewrapped.
  - Nor is the rest of a list, headers, a sign-off, a signature or a patch, until the speaker changes
    or the paragraph ends.
- **A comment on a patch never joins a line of the patch,** even by way of other strays.
- **A line named by `--keep` keeps its speaker.**
- **A line named by `--join` moves, or the run fails.** That's checked on every run. It's proved that
  the check passes only if each such line has a row in the report that says it moved.
- **The report's depths are true.** Each line whose words change speaker gets a row, with the line as
  it was read and the depth at which its words come out. That's proved of each paragraph's rows as
  they're made. Gathering and printing them is only tested.
- **Without `--tight`, a printed line has the same speaker and words if this program reads it again.**
  That's proved of one line at a time. It assumes that the lines above were read as they were meant,
  so that a fence or a patch, say, is found where it was before, and that the line isn't inside a
  shallower speaker's fence.
- **Printing a line tight drops at most the one space after its marks,** and nothing from a blank or
  an unquoted line, or from one whose text begins with a space. Before the space is dropped, the line
  is checked to read back with the same speaker. If it does, it's proved to have the same words and
  indentation.

No proof says that any stray is returned, or any space dropped: a filter that did neither would keep
all of these rules.

## What's only tested
- That strays are returned, and that answers which wouldn't have fit are left alone. Generated mail
  tries both, with and without damage.
- How columns are counted, which characters are quote marks, and what counts as a fence, a list item,
  a header, a sign-off, a line of code or lower case. The proofs take the code's word for those.
- That a line of no-break spaces is blank.
- When a `|`, a `:` or a `>From` is a word, which lines belong to a patch, that its context comes out
  byte for byte, and what reads as a comment. The proofs take the code's word for those too.
- Whether a fence goes on below a comment, and that the quote then comes out as it would without it.
- That UTF-16 and lone CRs are refused, and nothing else is.
- Recognizing a list, code or a signature from several lines together, as a list that's numbered
  `Q1.` or `①` is, a signature or a patch that goes on past a blank line or a comment, and deliberate
  breaks in prose.
- That a whole output reads back as it was meant, with its line endings. This is the part that isn't
  proved above: that a second reader finds each fence, patch, `>From` paragraph and bar of the
  writer's own where the first did. Generated mail tries all of them.
- That rewrapped lines fit the width, and that tight ones use the column that's saved.
- That a whole tight output reads back with the same speakers, words and indentation, that other
  spaces are kept only where it otherwise wouldn't, and that `--tight` moves the same lines and
  changes no row.
- Reading LINES, and matching it to the right lines. That every movable line has a row and can be
  joined, and that no other line has a row. A row's width and wording, and which line a failure names.
- That naming a line changes no sign of damage, and no speaker in another paragraph. That a failure
  prints nothing.
- That the command passes every input line to the filter and prints all that it returns, and that
  nothing panics.
