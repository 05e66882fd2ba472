#!/bin/sh
# Runs the built program, $PROGRAM, on real files. It starts in an empty folder.
set -eu

printf '%s\n' collar,time,latitude,longitude C1,2027-01-02T00:00:00Z,-43.5,172.6 > p.csv
printf '%s\n' collar,start,expiry,paddock C1,2027-01-01T00:00:00Z,2027-02-01T00:00:00Z,North > a.csv
cat > expected <<END
collar,time,latitude,longitude,status,paddock,start,expiry
C1,2027-01-02T00:00:00Z,-43.5,172.6,assigned,North,2027-01-01T00:00:00Z,2027-02-01T00:00:00Z
END

"$PROGRAM" join --positions p.csv --assignments a.csv --job job
cmp expected job/matches.csv
