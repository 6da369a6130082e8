#!/bin/sh
# Runs megabytes of mail through the built program, in shapes that would show quadratic work.
set -e

line='The committee met on Tuesday and agreed that the new bridge should'

# Mends the file, and checks that its words survive and that every line fits and has these marks.
check() {
  "$PROGRAM" "$1" > output
  tr -s '> \n' '\n' < "$1" > words_before
  tr -s '> \n' '\n' < output > words_after
  cmp words_before words_after
  awk -v marks="$2" 'NF && (length > 72 || $1 != marks) { print; exit 1 }' output
}

awk -v line="$line" 'BEGIN { while (n++ < 50000) print "> > " line "\n> be green.\n" }' > paragraphs
check paragraphs '>>'

awk -v line="$line" 'BEGIN { while (n++ < 50000) print "> > " line "\nbe" }' > one_paragraph
check one_paragraph '>>'

awk -v line="$line" 'BEGIN { printf ">"; while (n++ < 50000) printf " %s", line; print "" }' > one_line
check one_line '>'

fold -s -w 76 one_line > one_broken_line
check one_broken_line '>'

# Each reply is a list straight below a full line, so mending has to look at it and leave it alone.
awk -v line="$line" 'BEGIN { while (n++ < 50000) print "> " line "\na) the kitchen\nb) the hall" }' > lists
"$PROGRAM" lists > output
cmp lists output

# Each `>From` is held back until the last line shows that the paragraph is a quote.
awk -v line="$line" 'BEGIN { while (n++ < 50000) print ">From " line "."; print "> be" }' > mailbox
check mailbox '>'

# Each of a patch's long lines has a remark below it, and then a quote in its context.
awk -v line="$line" 'BEGIN {
  print "> @@ -1 +1 @@"
  while (n++ < 50000) print "> +" line "\nthis needs a lock\n>  > so it was"
}' > patch
"$PROGRAM" patch > output
cmp patch output

# Each fence has a comment in it. The first, deeper one is never closed, so the whole mail is held.
awk -v line="$line" 'BEGIN {
  print ">> ```\n"
  while (n++ < 50000) print "> ```\n\nWhy?\n\n> >>> " line "\n> ```\n"
}' > fences
"$PROGRAM" fences > output
cmp fences output

# Each item is straight below a full line, and only the others show that it's one.
awk -v line="$line" 'BEGIN { while (n++ < 50000) print "> " line "\nq" n ". the kitchen" }' > numbered
"$PROGRAM" numbered > output
cmp numbered output

awk -v line="$line" 'BEGIN { while (n++ < 50000) print "> " line " be\n: vert." }' > colons
check colons '>'

# Every other stray is named by itself, up to the size that one argument can have.
named=$(awk 'BEGIN { for (n = 2; n < 60000; n += 4) printf "%d,", n; print 2 }')
"$PROGRAM" --report --keep "$named" one_paragraph > output
test "$(grep -c ': left at 0, width 70: be$' output)" = 15000
test "$(grep -c ': moved from 0 to 2, width 70: be$' output)" = 35000

"$PROGRAM" one_broken_line > expected
"$PROGRAM" --join "2-$(grep -c '' one_broken_line)" one_broken_line > output
cmp expected output

# Nothing is printed, though only the last line fails.
code=0
"$PROGRAM" --join 2,150000 paragraphs > output 2> errors || code=$?
test "$code" = 1
test ! -s output
grep -q "line 150000 can't be joined" errors

# Tight mail has lost one space on each line, except in a patch's context.
for mail in lists mailbox; do
  "$PROGRAM" --width 9999999 "$mail" | sed 's/^> />/' > expected
  "$PROGRAM" --width 9999999 --tight "$mail" > output
  cmp expected output
done

sed 's/^> \([@+]\)/>\1/' patch > expected
"$PROGRAM" --tight patch > output
cmp expected output
