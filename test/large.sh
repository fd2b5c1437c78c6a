#!/bin/sh
# Runs each command on a catalog of a million rows, and rebuilds all of its pages.
set -eu

make_rows() {
  awk -v step="$1" -v note="$2" 'BEGIN {
    for (i = 0; i < 1000000; i += step) printf "obs-%07d\tra=%d %s\n", i, i * 7 % 360, note
  }'
}

"$PROGRAM" db init
make_rows 1 raw > rows
"$PROGRAM" db load < rows
"$PROGRAM" db scan | cmp - rows

cp db/pages stale
make_rows 1000 reduced | "$PROGRAM" db load
"$PROGRAM" db put obs-0500001 flagged
"$PROGRAM" db append obs-0500002 ', flagged'
"$PROGRAM" db delete obs-0000001
cp db/pages healthy

# Every write since the first load is lost.
cp stale db/pages
test "$("$PROGRAM" db pages | grep -c outdated)" -ge 1000
test "$("$PROGRAM" db get obs-0500001 2> report)" = flagged
test "$("$PROGRAM" db get obs-0500002 2> report)" = 'ra=94 raw, flagged'
test "$("$PROGRAM" db scan 2> report | grep -c reduced)" = 1000
cmp healthy db/pages

"$PROGRAM" db drill --rounds 200 2> report | grep -q '^200 of 200 '
"$PROGRAM" db compact
"$PROGRAM" db chain 0 | grep -q image

rm db/pages db/index
"$PROGRAM" db scrub 2> report | grep -q ' 0 lost$'
cmp healthy db/pages
