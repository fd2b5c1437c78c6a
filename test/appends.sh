#!/bin/sh
# Four stages add their notes to one row at once, while a drill damages its pages.
set -eu

"$PROGRAM" db init --chain-limit 3
printf 'M1\tcrab\nM87\telliptical\n' > others
"$PROGRAM" db load < others
notes() { seq -f "$1: note %g of one hundred;" 100; }

jobs=''
for stage in a b c d; do
  notes "$stage" | while read -r note; do "$PROGRAM" db append M31 "$note"; done &
  jobs="$jobs $!"
done

for seed in $(seq 20); do "$PROGRAM" db drill --seed "$seed" > summary 2> report; done
for job in $jobs; do wait "$job"; done

# Each stage's notes are whole and in order, and there's nothing else.
"$PROGRAM" db get M31 | tr -d '\n' | sed 's/;/;\n/g' | sort -s -k 1,1 > found
for stage in a b c d; do notes "$stage"; done | cmp - found
"$PROGRAM" db scan | grep -v '^M31' | cmp - others

# A key and a text needn't be UTF-8, and a value may outgrow any one argument.
key=$(printf 'M\377')
text=$(printf '\376\r%0130000d\303' 0)
for _ in $(seq 20); do
  "$PROGRAM" db append "$key" "$text"
  printf %s "$text" >> expected
done

echo >> expected
"$PROGRAM" db get "$key" | cmp - expected
