#!/bin/sh
# Tries the built program, $PROGRAM, on real files and pipes. It runs in an empty folder.
set -e

# Latin-1 isn't valid UTF-8, and has to come through as it is.
printf '> > caf\351\n' > mail
printf '>> caf\351\n' > expected
"$PROGRAM" mail > actual
cmp expected actual
cat mail | "$PROGRAM" > actual
cmp expected actual

code=0
"$PROGRAM" missing 2> errors || code=$?
test "$code" = 1
grep -q 'no such file or folder' errors
