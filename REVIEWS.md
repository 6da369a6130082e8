# Reviews

## 2027-01-07, at 182bc5f
I read all the code, and ran the built program on:
- about 100 handwritten mails, with code, patches, lists, signatures, other scripts and encodings,
  and text that looks like quote marks. I fed some of the output back in;
- 8,000 random mails. None lost a word or failed. `--tight` changed no row and no speaker, CR LF gave
  the same lines as LF, and `--keep` or `--join` overruled every row that was reported;
- 117 paragraphs of real prose, broken by one to three replies. 97% to 99% of the strays came back;
- mail of up to 6 MB in eight awkward shapes, none of which took a second;
- bad options, a folder, a missing file, a full disk, and output appended to the input.

### Bugs, worst first
**1. Indented code in a tight quote is lost as code: it's run together, loses its indentation, and can
change speaker.** The program's own `--tight` output is such mail, as is mail from the lists that the
option is for. Nothing warns of it.

a. Run this through `mendquotes --tight | mendquotes --tight`:

    > > The committee met on Tuesday and agreed that the new bridge should be
    > > painted green, and to build it they want us to run the usual command
    >   make bridge

The last line should stay `>  make bridge`, as the first run prints it. SPEC.md has pasted code keep
its breaks, and README.md says that an indented line is never taken. The second run prints
`>>make bridge`, which is the other speaker's. Without `--tight`, two runs leave it alone.

b. Run this once, with `--tight`:

    >>The log says:
    >>
    >>  Could not open the configuration file for reading at startup.
    >>  Falling back to the defaults that were compiled into the program.

It should come out unchanged, since NOTES.md says that any line indented by two spaces is code. The
last two lines come out as:

    >>Could not open the configuration file for reading at startup. Falling
    >>back to the defaults that were compiled into the program.

c. A fence doesn't protect the indentation. Run this through `--tight` three times:

    > ```
    > server:
    >   port: 80
    > ```

The third line should stay `>  port: 80`, since NOTES.md says that `--tight` drops none of a line's
own indentation. It becomes `> port: 80` and then `>port: 80`, which is different YAML. In the same
way, a patch's context line `>  - apples` is `>- apples` after two runs, which is a removal. README.md
admits that gap for patches alone.

The ticket for `--tight` says that mail is read as before, so the owner may have to allow a change.

**2. A quoted patch is rewrapped if it resumes with `\ No newline at end of file`.** With no options:

    > @@ -1 +1 @@
    > -The bridge is red.

    Why change it?

    > \ No newline at end of file
    > +The committee met on Tuesday and agreed that the new bridge should be green.

It should come out unchanged, as it does without the `\` line. README.md says that a patch ends only
at "a line that no patch could have", and `diff` writes this one. The last line is broken in two, with
`> green.` on a line of its own. Below such a line, the context line `>  > so` becomes `>> so`, which
is another speaker's.

### For the owner to decide
README.md or NOTES.md allows each of these. I saw each one, and it could hurt a user.
1. **My own text becomes a quote, and `--report` has no row for it.** A line that begins `>= 5`
   becomes `> = 5`. An R session indented by two spaces, `  > plot(y)`, becomes `> plot(y)`. After a
   blank line, a signature's `| Ann Lee` becomes `> Ann Lee`, and the shell's `: > file` becomes
   `>> file`.
2. **An answer that touches a quote is taken, even in narrow mail that nothing broke.** These four
   lines come out as one speaker's sentence: `> can you send me the report by friday`, `sure thing`,
   `> and also the slides for the meeting`, `will send`.
3. **Unindented code is rewrapped if a string in it has a sentence.** Below `#!/bin/sh`, the lines
   `echo "The backup has finished. Please check the log before you go home today"` and `exit 0` end
   as `today" exit 0`. Python and C break inside their strings too. A command of plain words, such
   as a long `sudo apt install`, is split even with no sentence.
4. **Lists with no markers, and signatures with no `--`, are run together if their lines are long.**
   So is the rest of a quoted `--` signature, below a stray that was missed.
5. **A paragraph of `> [...]` ends a quoted patch,** so its later long lines are rewrapped.
6. **An unquoted fence that's never closed stops all mending below it,** with no warning. A `~~~`
   under a heading opens one too.
7. **With `--tight`, fenced `> >>> a` becomes `>>>> a`,** which other mail programs will show as
   four levels deep. And a line that keeps its space is a column out from the code around it.
8. **Joining Chinese lines puts a space inside a word,** as in `喜 欢`, where the break was.
9. **UTF-16 with no byte-order mark, and an empty first line, isn't refused.** It exits with 0.
