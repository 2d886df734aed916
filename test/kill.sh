#!/bin/sh
# Kills the built program, $PROGRAM, in the middle of a run. It starts in an empty folder.
set -eu

awk 'BEGIN {
  for (i = 0; i < 20000; i++) {
    print "transaction t" i " arrives 0 deadline 99999\nadd free -1 cost 1\nadd sold 1 cost 1"
  }
}' > script

# The pipe holds only part of the output, so the run can't finish before it's killed.
mkfifo pipe
"$PROGRAM" run db script > pipe &
pid=$!
exec 3< pipe
while read -r line <&3; do
  case $line in *" t199 commits") break ;; esac
done
kill -9 "$pid"
wait "$pid" || true
reported=$((200 + $(grep -c " commits$" <&3 || true)))

saved=$("$PROGRAM" status db | sed -n 's/^commits: //p')
test "$saved" -ge "$reported"
test "$saved" -le $((reported + 1))
test "$saved" -lt 20000
test "$("$PROGRAM" show db)" = "$(printf 'free = -%s\nsold = %s' "$saved" "$saved")"

printf 'transaction more arrives 0 deadline 1\nadd sold 1 cost 1\n' | "$PROGRAM" run db - > out
test "$("$PROGRAM" show db sold)" = "sold = $((saved + 1))"
