#!/bin/sh
# Several writers work while a drill damages their pages, and no write is lost.
set -eu

"$PROGRAM" db init --chain-limit 3
"$PROGRAM" db put first row
value=$(printf '%0300d' 0)

jobs=''
for writer in a b c d; do
  (for row in $(seq 40); do "$PROGRAM" db put "$row$writer" "$value"; done) &
  jobs="$jobs $!"
done

for seed in $(seq 20); do "$PROGRAM" db drill --seed "$seed" > summary 2> report; done
for job in $jobs; do wait "$job"; done

test "$("$PROGRAM" db scan | grep -c "$value")" = 160
"$PROGRAM" db scrub | grep -q ' 0 repaired, 0 reimaged, 0 lost$'
