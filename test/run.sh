#!/bin/sh
# Runs the built program, $PROGRAM, on real files. It starts in an empty folder.
set -eu

printf '%s\n' collar,time,latitude,longitude C1,2027-01-02T00:00:00Z,-43.5,172.6 > p.csv
printf '%s\n' collar,start,expiry,paddock C1,2027-01-01T00:00:00Z,2027-02-01T00:00:00Z,North > a.csv
cat > expected <<END
collar,time,latitude,longitude,status,paddock,start,expiry
C1,2027-01-02T00:00:00Z,-43.5,172.6,assigned,North,2027-01-01T00:00:00Z,2027-02-01T00:00:00Z
END

# The computer's own zone makes no difference, with or without --zone.
export TZ=America/Denver
"$PROGRAM" join --positions p.csv --assignments a.csv --job job
cmp expected job/matches.csv
"$PROGRAM" status --job job | grep -qx 'finished: 1 joined, 1 assigned, 0 unassigned'

"$PROGRAM" join --positions p.csv --assignments a.csv --job local --zone Pacific/Auckland
sed 's/T00:00:00Z/T13:00:00+13:00/g' expected | cmp - local/matches.csv

# A pipe couldn't be read again after a crash, so it's refused at once.
mkfifo pipe
code=0
"$PROGRAM" join --positions pipe --assignments a.csv --job piped 2> err || code=$?
test "$code" = 2
grep -q '^collars: pipe: ' err
