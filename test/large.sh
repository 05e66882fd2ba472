#!/bin/sh
# Joins two million positions, half of them under a million assignments that nest inside each other.
set -eu

awk 'function stamp(n) { return sprintf("2027-01-01T00:00:00.%09dZ", n) }
BEGIN {
  count = 1000000
  print "collar,start,expiry,paddock" > "a.csv"
  print "collar,time,latitude,longitude" > "p.csv"
  for (i = 0; i < count; i++) print "A," stamp(i) "," stamp(2 * count - i) ",P" i > "a.csv"

  # Each position comes just as one more assignment has lapsed.
  for (i = 0; i < count; i++) print "A," stamp(count + i) ",0,0" > "p.csv"
  for (i = 0; i < count; i++) print "B," stamp(i) ",0,0" > "p.csv"
}'

# A bad line stops the first run while nearly all of them are held, so the second has to restore them.
sed '200000s/,0,0$/,south,0/' p.csv > bad.csv
code=0
"$PROGRAM" join --positions bad.csv --assignments a.csv --job job 2> err || code=$?
test "$code" = 1
"$PROGRAM" status --job job | grep -qx 'unfinished: 100000 joined, 100000 assigned, 0 unassigned'

"$PROGRAM" join --positions p.csv --assignments a.csv --job job > summary
echo 'finished: 2000000 joined, 1000000 assigned, 1000000 unassigned' | cmp - summary
awk -F, '$1 == "A" && $6 != "P" (1000001 - NR) { print "wrong paddock: " $0; exit 1 }' job/matches.csv
rm -r job p.csv a.csv bad.csv
