#!/bin/sh
# Tries the limits in package.stet, which only the built program enforces.
set -eu

fails_with_2() {
  code=0
  "$PROGRAM" "$@" 2> err || code=$?
  test "$code" = 2
}

mkdir farm stick
printf '%s\n' collar,time,latitude,longitude C1,2027-01-02T00:00:00Z,-43.5,172.6 > stick/p.csv
echo collar,start,expiry,paddock > stick/a.csv
cp stick/p.csv expected
cd farm
ln -s ../stick usb

# OUT may be in any folder, and an input may be reached by a link that leaves it.
for out in here.csv ../above.csv usb/linked.csv "$PWD/whole.csv"; do
  "$PROGRAM" prepare positions --into "$out" usb/p.csv
  cmp ../expected "$out"
  test ! -e "$out.preparing"
done

# An input isn't cleared away with the work folder, even if only a link to it is in there.
mkdir all.csv.preparing
ln -s ../usb all.csv.preparing/link
fails_with_2 prepare positions --into all.csv all.csv.preparing/link/p.csv
cmp ../expected all.csv.preparing/link/p.csv

# Clearing it follows no link.
"$PROGRAM" prepare positions --into all.csv usb/p.csv
cmp ../expected usb/p.csv

# A pipe is refused at once, as an input or as OUT.
mkfifo pipe
fails_with_2 prepare positions --into piped.csv pipe
fails_with_2 prepare positions --into pipe usb/p.csv

# The join still writes nothing outside its job.
mkdir job
ln -s ../here.csv job/matches.csv.partial
fails_with_2 join --positions all.csv --assignments usb/a.csv --job job
cmp ../expected here.csv

# A job's folder may end in /., whether or not it's there yet, or has the inputs in it.
cp usb/a.csv a.csv
for job in new/. ./. "$PWD/."; do
  "$PROGRAM" join --positions all.csv --assignments a.csv --job "$job"
  test -s "$job/matches.csv"
done
