#!/bin/sh
# A fit whose summary can't be written has saved its segment, so it still has to warn about it.
set -ex
printf 'time,x,y,z\n2027-03-01,0,0,0\n2027-03-09,8,0,0\n' > sparse.csv
code=0
"$PROGRAM" fit sparse.csv --object sail --center earth --tolerance 0.001 --into a \
  > /dev/full 2> errors || code=$?
test "$code" = 2
"$PROGRAM" position a sail earth 2027-03-05
grep 'standard output: the disk is full' errors
grep 'warning: .* may be off by about 8 km' errors
