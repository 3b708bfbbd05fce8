#!/bin/sh
# Tries the built program, $PROGRAM, on real files. It runs in an empty folder.
set -eu

printf 'segment,from,to,width_mm,steps\nab,A,B,900,0\nbc,B,C,1200,0\nac,A,C,2000,1\n' > segments.csv
"$PROGRAM" build segments.csv --out index > /dev/null
test "$("$PROGRAM" width index A C)" = '900 mm, limited by ab'

code=0
"$PROGRAM" width missing A C 2> err || code=$?
test "$code" = 2
grep -q 'no such file or folder' err

# A pipe can't be read in pieces, so it's read whole.
mkfifo pipe
cat segments.csv > pipe &
"$PROGRAM" build pipe --out piped > /dev/null
cmp index piped
cat index > pipe &
test "$("$PROGRAM" width pipe A C)" = '900 mm, limited by ab'

# A large index that changes is read again, but a pipe can be read only once. The writer's `>` waits
# for the program to open the pipe, so the index changes in the middle of the run.
{ echo segment,from,to,width_mm,steps; seq 50000 | sed 's/.*/s&,A,c&,900,0/'; } > large.csv
"$PROGRAM" build large.csv --out large > /dev/null
test "$(wc -c < large)" -gt 262144
printf 'place,corner\nHall,A\n' > places.csv

{ touch -t 200101010000 large; printf 'block,corner,place\n1,c7,Hall\n'; } > pipe &
timeout 20 "$PROGRAM" cut-off large places.csv pipe --chair 915 > report
grep -qx '1,c7,Hall,width,900,s7' report

{ touch -t 200201010000 large; cat places.csv; } > pipe &
timeout 20 "$PROGRAM" places large pipe c7 > report
grep -qx 'Hall,A,width,900,s7' report

# An index that's sent to standard output has nothing else mixed into it.
for out in /dev/stdout /dev/fd/1; do
  "$PROGRAM" build segments.csv --out "$out" | cmp index -
  "$PROGRAM" build segments.csv --out "$out" > redirected
  cmp index redirected
done

# What's already in standard output's file is kept, and a device takes the index.
{ echo first; "$PROGRAM" build segments.csv --out /dev/stdout; } > redirected
{ echo first; cat index; } | cmp redirected -
"$PROGRAM" build segments.csv --out /dev/null > /dev/null

# A file that isn't an index is kept, by whatever name --out reaches it, even if it's also where
# standard output goes.
cp places.csv mine
ln mine hard-link
ln -s mine link
ln -s link link-to-link
for out in mine hard-link link link-to-link /dev/fd/3; do
  code=0
  "$PROGRAM" build segments.csv --out "$out" >> mine 3>> mine 2> err || code=$?
  test "$code" = 1
  grep -q "$out" err
  cmp places.csv "$out" 3< mine
done

# A link to an index, to an empty file or to nothing is followed.
: > empty
for target in large empty new; do
  ln -sf "$target" link
  "$PROGRAM" build segments.csv --out link > /dev/null
  test -L link
  cmp index "$target"
done
