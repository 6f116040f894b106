#!/bin/sh
# A range of 2,000,000 rows is printed whole, and hasn't drifted by its end.
set -ex
printf 'time,x,y,z\n2027-03-01,1,2,3\n2027-03-09,1,2,3\n' > still.csv
"$PROGRAM" fit still.csv --object sail --center earth --tolerance 0.001 --into a
for command in position state; do
  "$PROGRAM" $command a sail earth --from 2027-03-01 --to 2027-03-03T07:33:19.85Z --step 0.1 > rows
  test "$(wc -l < rows)" -eq 2000001
  test "$(tail -n 2 rows | cut -d , -f 1-4)" = '2027-03-03T07:33:19.8Z,1,2,3
2027-03-03T07:33:19.85Z,1,2,3'
done
