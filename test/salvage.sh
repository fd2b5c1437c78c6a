#!/bin/sh
# Salvages a catalog of a million rows, after losing its root, a branch, a leaf, and then all of it.
set -eu

lose() {
  "$PROGRAM" db inject record "$1" 2> report
  "$PROGRAM" db inject zero "$1" --allow-loss 2> report
}

expect_exit() {
  expected=$1
  shift
  code=0
  "$PROGRAM" db "$@" > output 2> report || code=$?
  test "$code" = "$expected"
}

page_count() { "$PROGRAM" db pages | wc -l; }

awk 'BEGIN { for (i = 0; i < 1000000; i++) printf "obs-%07d\tra=%d raw\n", i, i * 7 % 360 }' > rows
"$PROGRAM" db init
"$PROGRAM" db load < rows
pages=$(page_count)

# The branches come after the leaves.
lose 0
lose $((pages - 3))
expect_exit 0 salvage
"$PROGRAM" db scan | cmp - rows

# The rows that are gone are just those in the gap.
lose 0
lose 100
expect_exit 3 salvage
read -r from to < output
awk -v from="$from" -v to="$to" '$1 < from || $1 >= to' rows > kept
expect_exit 3 scan
cmp output kept
expect_exit 3 scan --unchecked
cmp output kept
expect_exit 3 get "$from"

rm db/pages db/log
expect_exit 3 salvage
printf '\t\n' | cmp - output

"$PROGRAM" db load < rows
"$PROGRAM" db gaps --clear
"$PROGRAM" db scan | cmp - rows

# Only the record of the gaps took new pages.
test "$(page_count)" -le $((pages + 2))
