# mendquotes

Repairs email replies whose quoted lines were broken by successive mail programs. A paragraph at a
time, it estimates the width at which the damage happened, returns stray words to their speaker,
writes every quoting prefix as `>`, `>>` and so on, and rewraps the prose. Lists, pasted code and
signatures keep their own line breaks.

Build it with `stet build`, which writes tmp/main. Install that as `mendquotes`.

    mendquotes [--width N] [FILE]

It reads standard input if there's no FILE, and rewraps to 72 columns unless you give a width. Give
it plain text, already decoded from quoted-printable or base64. It exits with 1 if it can't read the
mail, and with 2 for a wrong option.

```
$ mendquotes --width 60 <<'END'
> > The committee met on Tuesday and agreed that the new bridge
should
> be
> > painted green, although several members would have preferred
> something
> > darker.
>
| Does that suit you?

Yes.
END
>> The committee met on Tuesday and agreed that the new
>> bridge should be painted green, although several members
>> would have preferred something darker.
>
> Does that suit you?

Yes.
```

## Limits
A line that could just as well be an answer is left where it is, so a stray is sometimes missed. An
answer that's straight below a full line, with no blank line between, can still be taken for a stray:
- if that line stops in mid-sentence, and the answer is in lower case, is just a day or a month, or
  is in capitals as the quote is. A line of a signature or of code can look unfinished too, and a
  script that has no capitals counts as lower case;
- if the answer has no full stop, and the quote carries on below it in lower case;
- if it's a link, and that line ends with a colon;
- if it's one line of code, below a line of code;
- if other lines of the same paragraph are damaged, and it isn't plainly a new sentence.

Unfenced text that begins with `>`, such as a `>>>` prompt, is read as a quote. Pasted code or a log
can be rewrapped if it's unindented and has a sentence in it. A fence protects both.

A `|` or `:` that would open a deeper level than any line above it in its paragraph is text, and its
line keeps its breaks. It's still a mark on a paragraph's first line, below a line that ends with a
colon, or once the mail has quoted with that character. So your own `| A -> 1` becomes a quote in
those places, and below a quote in the same paragraph. And if a mail's first quote in bars comes
straight below an ordinary line, it's left as text.

`>From` and a space, at the very start of a line, is the writer's own word, as a mailbox file escapes
it. Its line is printed as it is. It's a quote only if another line of its paragraph is quoted in
some other way, and a line of bare marks ends a paragraph as any blank line does. So a real quote
that has only such lines is left as text, and an answer that begins `>From` goes to the speaker of a
quote that it touches.

A patch runs from a `diff -` or `@@ -` line until its speaker begins a paragraph, or comes back after
a comment, with a line that no patch could have. In it, a line that begins with a space is kept as it
is. In a quoted patch, that's a space after the marks and the one space that follows them. So:
- a patch that was quoted with a bare `>`, or without its `@@` line, isn't protected;
- an indented quote such as ` > Why?` is left as text until the patch has ended;
- three backticks or tildes in a patch's context still open a fence;
- no-break spaces still become plain at the end of a `+` or `-` line, and at both ends of a line that
  begins with one.

A line whose first three words have only letters and apostrophes never joins a line of a patch. A
shorter comment such as `needs locking`, or one such as `hmm, a lock`, can still be taken. And a real
stray of three plain words, from a patch to prose, is left where it is.

Mail in UTF-16, or with lone CRs for line endings, is refused, and nothing is printed. Only what comes
before the first LF is looked at: a UTF-16 byte-order mark or a NUL byte there means UTF-16, and a
word after a CR means lone CRs. So UTF-16 with no mark gets through if its first line has no NUL, as
an empty or a Chinese one may not. A CR further down counts as a space. If mending or rewrapping
brings such a CR, or a NUL, up onto the first line, a second run refuses the output.

NOTES.md has the finer rules.

## What's proved
The first four hold for whole paragraphs, from the input lines that the filter is given to the lines
that it returns for printing.
- **Every word survives, whole and in order.** Parsing a line removes only leading quote marks and
  spaces, and may make unusual spaces plain. Writing it adds only marks and a space.
- **Words change speaker only by joining the line above, and only if the first of them wouldn't have
  fit on it** at the estimated width. That width is at least 30 columns, and at least that of every
  deeper line of several words. Each depth is mended at most once, shallowest first, and is measured
  on the lines as the shallower ones left them. Rewrapping changes no word's speaker.
- **In a paragraph with one speaker,** such as an answer set off by blank lines, no word changes
  speaker.
- **Lists, code and signatures keep their breaks,** if they're recognized from a single line.
  - Mending never takes a fenced or indented line, or one that carries on a patch. It takes a list
    item, a header, a sign-off or the start of a signature or a patch only if a deeper line carries
    on below it in lower case. The same goes for a line of code, unless the line above looks like
    code too.
  - A line that was read as a comment never joins a line of a patch, even by way of other strays.
  - Such lines come out just as mending left them, with any strays that they got back. So do the
    lines after an unfenced list item, header, sign-off or start of a signature or a patch, until
    the speaker changes or the paragraph ends.
- **Each line that's printed reads back with the same speaker and the same words,** by the reader
  that the command uses, with its step for spaces and its memory of bars. No printed line has a mark
  hidden behind a no-break space, and reading one back gives the reader no bars to remember. That's
  proved of one line at a time, without its line ending, for a reader that isn't inside a shallower
  speaker's fence. A line whose own text begins with a mark, such as fenced code, a patch's context,
  `| A -> 1` or `>From`, is covered only if the lines around it have told the reader so.

No proof says that any stray is returned: a filter that mended nothing would keep all of these rules.

## What's only tested
- That strays are returned, and that answers which wouldn't have fit are left alone. Generated mail
  tries both, with and without damage.
- How columns are counted, which characters are quote marks, and what counts as a fence, a list item,
  a header, a sign-off, a line of code or lower case. The proofs take the code's word for those.
- That a line of no-break spaces is blank.
- When a `|`, a `:` or a `>From` is the writer's own, which lines belong to a patch, that its context
  comes out byte for byte, and what reads as a comment. The proofs take the code's word for those too.
- That UTF-16 and lone CRs are refused, and nothing else is.
- Recognizing a list, code or a signature from several lines together, a signature or a patch that
  goes on past a blank line or a comment, and deliberate breaks in prose.
- That a whole output reads back as it was meant, with its line endings. This is the part that isn't
  proved above: that a second reader finds each fence, patch, `>From` paragraph and bar of the
  writer's own where the first did. Generated mail tries all of them.
- That rewrapped lines fit the width.
- That the command passes every input line to the filter and prints all that it returns, and that
  nothing panics.
