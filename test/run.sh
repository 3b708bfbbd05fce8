#!/bin/sh
# Tries the built program, $PROGRAM, on real files. It runs in an empty folder.
set -eu

printf 'segment,from,to,width_mm,steps\nab,A,B,900,0\nbc,B,C,1200,0\nac,A,C,2000,1\n' > segments.csv
"$PROGRAM" build segments.csv --out index > /dev/null
test "$("$PROGRAM" width index A C)" = '900 mm, limited by ab'

code=0
"$PROGRAM" width missing A C 2> err || code=$?
test "$code" = 2
grep -q 'no such file or folder' err

# A pipe can't be read in pieces, so it's read whole.
mkfifo pipe
cat segments.csv > pipe &
"$PROGRAM" build pipe --out piped > /dev/null
cmp index piped
cat index > pipe &
test "$("$PROGRAM" width pipe A C)" = '900 mm, limited by ab'
