#!/bin/sh
# Runs the built program, $PROGRAM, in an empty folder.
set -e

printf '# Rain\nThe rain falls on the just.\n' > texts
"$PROGRAM" texts > out
grep -q 'The rain falls on the just.' out
