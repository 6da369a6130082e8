# mendquotes

Repairs email replies whose quoted lines were broken by successive mail programs. A paragraph at a
time, it estimates the width at which the damage happened, returns stray words to their speaker,
writes every quoting prefix as `>`, `>>` and so on, and rewraps the prose. Lists, pasted code and
signatures keep their own line breaks.

Build it with `stet build`, which writes tmp/main. Install that as `mendquotes`.

    mendquotes [--width N] [FILE]

It reads standard input if there's no FILE, and rewraps to 72 columns unless you give a width. Give
it plain text, already decoded from quoted-printable or base64. It exits with 1 if it can't read the
mail, and with 2 for a wrong option.

```
$ mendquotes --width 60 <<'END'
> > The committee met on Tuesday and agreed that the new bridge
should
> be
> > painted green, although several members would have preferred
> something
> > darker.
>
| Does that suit you?

Yes.
END
>> The committee met on Tuesday and agreed that the new
>> bridge should be painted green, although several members
>> would have preferred something darker.
>
> Does that suit you?

Yes.
```

A line that could just as well be an answer is left where it is, so a stray is sometimes missed. An
answer in lower case, straight below a full line that stops in mid-sentence, can be taken for a
stray. NOTES.md has the finer rules.

## What's proved
- Mending and rewrapping keep every word, whole and in order. Parsing a line removes only leading
  quote marks and spaces, and writing it adds only those.
- Each round of mending changes a line's speaker only if its first word wouldn't have fit on the
  line above at the estimated width. That width is at least that of every deeper line of several
  words.
- In a paragraph with one speaker, such as an answer set off by blank lines, no word changes speaker.
- Rewrapping changes no word's speaker, and leaves the lines that are marked as kept just as they are.

## What's only tested
- Which of the lines that wouldn't have fit are strays, and how columns are counted.
- Which characters are quote marks, and recognizing lists, code, signatures and deliberate breaks.
- That rewrapped lines fit the width, and that none begins with a word that looks like a quote mark.
- Reading, printing and the code that connects them to the proved parts, and that nothing panics.
