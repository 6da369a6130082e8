# Reviews
Each review describes the code at its commit. Bug 1 of the first has since been fixed for the
program's own output, and so have bugs 1, 2, 3 and 6 of the second. README.md gives their limits.

## 2027-01-07, at 182bc5f
I read all the code, and ran the built program on:
- about 100 handwritten mails, with code, patches, lists, signatures, other scripts and encodings,
  and text that looks like quote marks. I fed some of the output back in;
- 8,000 random mails. None lost a word or failed. `--tight` changed no row and no speaker, CR LF gave
  the same lines as LF, and `--keep` or `--join` overruled every row that was reported;
- 117 paragraphs of real prose, broken by one to three replies. 97% to 99% of the strays came back;
- mail of up to 6 MB in eight awkward shapes, none of which took a second;
- bad options, a folder, a missing file, a full disk, and output appended to the input.

### Bugs, worst first
**1. Indented code in a tight quote is lost as code: it's run together, loses its indentation, and can
change speaker.** The program's own `--tight` output is such mail, as is mail from the lists that the
option is for. Nothing warns of it.

a. Run this through `mendquotes --tight | mendquotes --tight`:

    > > The committee met on Tuesday and agreed that the new bridge should be
    > > painted green, and to build it they want us to run the usual command
    >   make bridge

The last line should stay `>  make bridge`, as the first run prints it. SPEC.md has pasted code keep
its breaks, and README.md says that an indented line is never taken. The second run prints
`>>make bridge`, which is the other speaker's. Without `--tight`, two runs leave it alone.

b. Run this once, with `--tight`:

    >>The log says:
    >>
    >>  Could not open the configuration file for reading at startup.
    >>  Falling back to the defaults that were compiled into the program.

It should come out unchanged, since NOTES.md says that any line indented by two spaces is code. The
last two lines come out as:

    >>Could not open the configuration file for reading at startup. Falling
    >>back to the defaults that were compiled into the program.

c. A fence doesn't protect the indentation. Run this through `--tight` three times:

    > ```
    > server:
    >   port: 80
    > ```

The third line should stay `>  port: 80`, since NOTES.md says that `--tight` drops none of a line's
own indentation. It becomes `> port: 80` and then `>port: 80`, which is different YAML. In the same
way, a patch's context line `>  - apples` is `>- apples` after two runs, which is a removal. README.md
admits that gap for patches alone.

The ticket for `--tight` says that mail is read as before, so the owner may have to allow a change.

**2. A quoted patch is rewrapped if it resumes with `\ No newline at end of file`.** With no options:

    > @@ -1 +1 @@
    > -The bridge is red.

    Why change it?

    > \ No newline at end of file
    > +The committee met on Tuesday and agreed that the new bridge should be green.

It should come out unchanged, as it does without the `\` line. README.md says that a patch ends only
at "a line that no patch could have", and `diff` writes this one. The last line is broken in two, with
`> green.` on a line of its own. Below such a line, the context line `>  > so` becomes `>> so`, which
is another speaker's.

### For the owner to decide
README.md or NOTES.md allows each of these. I saw each one, and it could hurt a user.
1. **My own text becomes a quote, and `--report` has no row for it.** A line that begins `>= 5`
   becomes `> = 5`. An R session indented by two spaces, `  > plot(y)`, becomes `> plot(y)`. After a
   blank line, a signature's `| Ann Lee` becomes `> Ann Lee`, and the shell's `: > file` becomes
   `>> file`.
2. **An answer that touches a quote is taken, even in narrow mail that nothing broke.** These four
   lines come out as one speaker's sentence: `> can you send me the report by friday`, `sure thing`,
   `> and also the slides for the meeting`, `will send`.
3. **Unindented code is rewrapped if a string in it has a sentence.** Below `#!/bin/sh`, the lines
   `echo "The backup has finished. Please check the log before you go home today"` and `exit 0` end
   as `today" exit 0`. Python and C break inside their strings too. A command of plain words, such
   as a long `sudo apt install`, is split even with no sentence.
4. **Lists with no markers, and signatures with no `--`, are run together if their lines are long.**
   So is the rest of a quoted `--` signature, below a stray that was missed.
5. **A paragraph of `> [...]` ends a quoted patch,** so its later long lines are rewrapped.
6. **An unquoted fence that's never closed stops all mending below it,** with no warning. A `~~~`
   under a heading opens one too.
7. **With `--tight`, fenced `> >>> a` becomes `>>>> a`,** which other mail programs will show as
   four levels deep. And a line that keeps its space is a column out from the code around it.
8. **Joining Chinese lines puts a space inside a word,** as in `喜 欢`, where the break was.
9. **UTF-16 with no byte-order mark, and an empty first line, isn't refused.** It exits with 0.

## 2027-01-07, at 131eb0b
A second look at the same code, where the review above didn't go. I read it all but the proofs'
helpers, and ran the built program on:
- about 50 handwritten mails: strays that look like marks, comments inside fences, shell and SQL,
  lists in other alphabets, old encodings, and the gaps that weren't listed above;
- 600 pieces of real Python, each fenced and as a patch, up to three quotes deep. Whole fences came
  out unchanged, as did patches, with or without a comment in them. A comment inside a fence changed 7
  (bug 2), and breaking the quoted patches at 72 columns lost a word in one (bug 1);
- links, pipes, odd file names, a file cut in mid-character, and six more shapes of 2 to 4 MB. None
  failed or took a second.

### Bugs, worst first
None of these needs an option, and each exits with 0 and no warning.

**1. A stray that begins with `|` or `:` loses that word.**

    > grep -h "connection refused" /var/log/app/server.log /var/log/app/db.log
    | sort -u

The `|` should survive, and end up on the line above. SPEC.md says that every word survives, and this
is the very damage that the program is for. The second line comes out as `> sort -u`, so the pipe is
gone. It has no row in `--report`, `--keep 2` changes nothing, and `--join 2` is refused. A fence
doesn't help, and nor does a patch, whose stray `| O_EXCL);` becomes `> O_EXCL);`. French, which puts a
space before a colon, loses the colon. This comes out as `neuf vert, bleu et gris.`:

    > Le comité s'est réuni mardi et a retenu trois couleurs pour le pont neuf
    : vert,
    > bleu et gris.

One such stray, even a table row's last `|`, also turns my own `| A -> 1` into a quote further down
the mail. README.md admits that my own `|` becomes a quote below one, but not that a quote's words are
lost.

**2. A comment inside a quoted fence turns the fence inside out.**

    > ```
    > #!/bin/sh

    Why not bash?

    > echo "The backup has finished. Please check the log before you go home"
    > exit 0
    > ```
    >
    > > The committee met on Tuesday and agreed that the new bridge should
    > be
    > > painted green.

The code should keep its lines and the last paragraph should be mended, as both are without the
comment. README.md says that a fence protects code, and NOTES.md ends one early only if it "isn't
closed". The code ends as `> home" exit 0`, and a `> >>> a` there would become `>>>> a`. The last
paragraph is left as it was, with its `> >` and its stray, and `--join 11` is refused.

**3. Commands and SQL with no sentence in them are run together, if a word ends in `.*` or `...`.**

    rm -rf /var/backups/nightly/production/databases/old
    cp /var/lib/app/data.* /var/backups/nightly/

It should come out unchanged, as it does with `data.db`. README.md allows rewrapping only of code that
"has a sentence in it". Quoted or not, it comes out as this, so whoever pastes it never runs the `cp`:

    rm -rf /var/backups/nightly/production/databases/old cp
    /var/lib/app/data.* /var/backups/nightly/

`go test ./internal/...` is joined to the command above it too. And here the `WHERE` ends up inside the
comment, though with `o.id` for `o.*` nothing changes:

    SELECT o.* FROM orders o -- only those that are still open
    WHERE o.closed_at IS NULL AND o.total > 100
    ORDER BY o.created_at;

**4. My own fence protects nothing, if my answer touches a quote that I cut inside its fence.**

    > ```
    > make bridge
    Try this instead:
    ```
    >>> paint(bridge)
    ```

It should come out unchanged, as it does with a blank line above `Try`. My fenced line comes out as
`> >> paint(bridge)`, which is the other speaker's. Long lines in my fence can be rewrapped too.

**5. An answer is taken on one sign, at a width that needs two.**

    > I could not get the build to pass on the older machines
    works for me

It should stay mine. NOTES.md says that at an estimated width of 60 or less "it takes two signs that a
sentence runs on", and no quote carries on below it. It's joined to the quote, and the report says
`moved from 0 to 1, width 57`. A link below `> Where are the minutes? Send a link:` moves at width 37.

**6. Lists that are numbered `Q1.`, or in another alphabet, are run together.**

    Q1. Should the new bridge be painted green before the spring?
    Q2. Who is going to pay for the paint?

It should come out unchanged. NOTES.md says that "any other symbol or numbering" makes a list if two
lines have it. The first line ends as `spring? Q2. Who is`. The same goes for `а)` `б)`, the usual
Russian style, and for `α)` `β)`, `①` `②` and `١.` `٢.`.

**7. Some emoji and smileys don't end a sentence, so the answer below is taken.**

    > I finally got the build to pass on all of the older machines today ⭐
    works for me

It should stay mine, as it does below 🎉, since NOTES.md says that "a smiley or an emoji ends a
sentence". It comes out as `> works for me`. So it does below `:'(` and `today:)`.

### For the owner to decide
README.md or NOTES.md allows each of these, or says nothing. I saw each one, and the numbers go on from
the list above.

10. **A patch to a CR LF file loses its CRs in mail that has LF,** so it no longer matches that file.
11. **A quoted hunk that I've trimmed of its `@@` line isn't protected.** Its long `+` line is wrapped
    and joined to the context below, and the context line `>  > so it was` becomes `>> so it was`.
12. **My answer is added to the end of quoted code.** `needs locking` joins a patch's `+` line, and my
    corrected `rsync` command joins the quoted one, as more of its arguments.
13. **Indented output can open a fence, which stops all mending below it.** A Python traceback does,
    with the `~~~^^` under `run()`. So do three backticks in my own patch's context.
14. **Nothing was mended in Russian mail in KOI8-R or Windows-1251,** though the same mail was in
    UTF-8. Latin-1 misses a stray that begins with an accent, such as `été.` And in Windows-1252, a line
    of one no-break space isn't blank, so the paragraphs around it are run together.
15. **Overflow stops at an abbreviation.** Below a stray that ends in `Mr.`, the rest of the quote's
    sentence stays as my words. And my `[trimmed]` is taken into the quote, unlike `[snip]`.
16. **Rows of numbers with single spaces are run together,** if they're over 50 columns or so.
17. **A merge conflict's long `>>>>>>> a1b2c3d (…)` line takes the code below it,** as
    `>>>>>>> return x`.
18. **Rewrapping can start an unquoted line with `From `,** which a mailbox file takes for a new mail.
