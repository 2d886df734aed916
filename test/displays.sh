#!/bin/sh
# Runs the built program, $PROGRAM, while other copies keep using the same database. It starts in an
# empty folder.
set -eu

printf 'transaction one arrives 0 deadline 5\nset gate B22 cost 1\n' > one
awk 'BEGIN {
  print "transaction load arrives 0 deadline 300000"
  for (i = 0; i < 300000; i++) print "set key" i " A1 cost 1"
}' > load
"$PROGRAM" run db load > out

# Starts eight loops of a command, and returns once each has been around.
start_loops() {
  touch going
  for n in 1 2 3 4 5 6 7 8; do
    rm -f "round$n"
    while test -e going; do
      "$PROGRAM" "$@" > /dev/null || touch failed
      touch "round$n"
    done &
  done

  for n in 1 2 3 4 5 6 7 8; do
    until test -e "round$n"; do sleep 0.1; done
  done
}

stop_loops() {
  rm -f going
  wait
}

trap stop_loops EXIT

# Each run takes about a second. The limit leaves room for a busy machine.
for reader in 'show db gate' 'status db'; do
  start_loops $reader
  timeout 20 "$PROGRAM" run db one > out
  stop_loops
done

# Nor do runs that keep coming hold off a reader.
start_loops run small one
timeout 20 "$PROGRAM" show small > out
stop_loops

test ! -e failed
test "$("$PROGRAM" show db gate)" = 'gate = B22'
