#!/bin/sh
# Gives a store's name to another store while a load waits for its input, or for its turn.
set -eu

by_link() { ln -sfn new current; }
by_moving() { mv old moved; mv new old; }

for switch in by_link by_moving; do
  for awaited in input turn; do
    mkdir "$switch-$awaited"
    cd "$switch-$awaited"
    "$PROGRAM" old init
    "$PROGRAM" new init
    "$PROGRAM" new put M31 spiral
    cp -R new untouched
    ln -s old current
    mkfifo input

    exec 4< old
    flock 4
    "$PROGRAM" current load < input 4<&- &
    exec 3> input

    # This is more than a pipe holds, so the load has begun by the time that it's written.
    seq 100000 | sed 's/$/\tx/' >&3
    if [ "$awaited" = turn ]; then exec 3>&-; sleep 1; fi
    "$switch"
    exec 3>&- 4<&-
    wait $!

    diff -r untouched current/
    if [ "$switch" = by_link ]; then first=old; else first=moved; fi
    test "$("$PROGRAM" "$first" scan | wc -l)" = 100000
    cd ..
  done
done
