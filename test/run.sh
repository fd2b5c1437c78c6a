#!/bin/sh
# Damages a store with other tools, and checks that the built program, $PROGRAM, puts it right.
set -eu

"$PROGRAM" db init
"$PROGRAM" db put M31 spiral
cp db/pages stale
"$PROGRAM" db put M31 barred
cp db/pages healthy

expect_repair() {
  value=$("$PROGRAM" db get M31 2> report)
  test "$value" = barred
  grep -q "repaired page 0: .*$1" report
  cmp healthy db/pages
}

cp stale db/pages
expect_repair 'outdated at version 1'

printf X | dd of=db/pages bs=1 seek=2000 conv=notrunc 2> /dev/null
expect_repair 'checksum is wrong'

rm db/pages
expect_repair "can't be read"
