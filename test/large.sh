#!/bin/sh
# Runs large scripts through the built program, $PROGRAM. It starts in an empty folder.
set -eu

# Overload: 100,000 transactions arrive at once, and there's time for 1,000 of them.
awk 'BEGIN {
  for (i = 0; i < 100000; i++) print "transaction t" i " arrives 0 deadline 4000\nadd n 1 cost 4"
}' > overload
"$PROGRAM" run overloaded overload > out
grep -qx '1000 committed, 99000 missed, 0 failed' out
test "$(grep -c 'missed its deadline' out)" = 99000
test "$("$PROGRAM" show overloaded)" = 'n = 1000'

# A chain: each of 1,000 transactions waits on the one before it.
awk 'BEGIN {
  for (i = 0; i < 1000; i++) {
    print "transaction t" i " arrives " 2 * i " deadline " 99999 - i
    print "add k" i + 1 " 1 cost 1\nadd k" i " 1 cost " (i == 0 ? 5000 : 1)
  }
}' > chain
"$PROGRAM" run chained chain > out
grep -q 't0 runs with the urgency of t999$' out
grep -qx '1000 committed, 0 missed, 0 failed' out

# One transaction of 300,000 records, which is enough to cause a checkpoint.
awk 'BEGIN {
  print "transaction load arrives 0 deadline 300000"
  for (i = 0; i < 300000; i++) print "set key" i " the value " i " cost 1"
}' > bulk
"$PROGRAM" run loaded bulk > out
test "$("$PROGRAM" show loaded | wc -l)" -eq 300000
test "$("$PROGRAM" show loaded key299999)" = 'key299999 = the value 299999'
"$PROGRAM" status loaded | grep -qx 'records: 300000'

# A bulk edit that's aborted 5,000 times, each time before its tenth step. It takes a few seconds.
awk 'BEGIN {
  print "transaction replan arrives 0 deadline 999999"
  for (i = 0; i < 300000; i++) print "set gate" i " A1 cost 1"
  for (i = 0; i < 5000; i++) {
    print "transaction change" i " arrives " 10 * i + 5 " deadline " 10 * i + 9
    print "set gate0 B22 cost 1"
  }
}' > interrupted
timeout 60 "$PROGRAM" run replanned interrupted > out
test "$(grep -c ' aborts replan over gate0' out)" = 5000
grep -qx '5001 committed, 0 missed, 0 failed' out
test "$("$PROGRAM" show replanned gate0)" = 'gate0 = A1'

# A bulk edit that skips 300,000 steps, and is aborted after that, 5,000 times over.
awk 'BEGIN {
  print "transaction replan arrives 0 deadline 999999\nif plan is present cost 1"
  for (i = 0; i < 300000; i++) print "set gate" i " A1 cost 1"
  print "endif\nset stand A1 cost 20"
  for (i = 0; i < 5000; i++) {
    print "transaction change" i " arrives " 10 * i + 5 " deadline " 10 * i + 9
    print "set stand B22 cost 1\nset gate0 B22 cost 1"
  }
}' > skipping
timeout 60 "$PROGRAM" run skipped skipping > out
test "$(grep -c ' aborts replan over stand' out)" = 5000
grep -q ' skipped 300000 ticks, since plan is missing$' out
test "$("$PROGRAM" show skipped)" = "$(printf 'gate0 = B22\nstand = A1')"

# Blocks that nest 300,000 deep, of which the innermost is skipped.
awk 'BEGIN {
  print "transaction deep arrives 0 deadline 999999"
  for (i = 0; i < 300000; i++) print "if n != 299999 cost 1\nadd n 1 cost 1"
  for (i = 0; i < 300000; i++) print "endif"
}' > deep
timeout 60 "$PROGRAM" run nested deep > out
grep -q ' skipped 1 tick, since n = 299999$' out
test "$("$PROGRAM" show nested)" = 'n = 299999'

# A briefing that reads 200,000 gates and releases them, in either order, while a bulk edit of them
# all meets its locks early.
for backward in 0 1; do
  awk -v backward=$backward 'BEGIN {
    n = 200000
    print "transaction briefing arrives 0 deadline 9999999"
    for (i = 0; i < n; i++) print "read gate" i " cost 1"
    for (i = 0; i < n; i++) print "release gate" (backward ? n - 1 - i : i) " cost 1"
    print "add log 1 cost 1\ntransaction replan arrives 1 deadline 999999\nset log 10 cost 1"
    for (i = 0; i < n; i++) print "set gate" i " A1 cost 1"
  }' > releasing
  timeout 60 "$PROGRAM" run released$backward releasing > out
  test "$(grep -c ' briefing releases gate' out)" = 200000
  test "$(grep -c ' gate[0-9]* is missing$' out)" = 200000
  grep -q '^ 400000  replan runs$' out
  test "$("$PROGRAM" show released$backward log)" = 'log = 11'
done

# A bulk edit whose 200,000 releases all keep their locks, and one of whose values has 200,000 costs
# and as many # signs.
awk 'BEGIN {
  n = 200000
  print "transaction replan arrives 0 deadline 999999"
  for (i = 0; i < n; i++) print "set gate" i " A1 cost 1\nrelease gate" i " cost 1"
  printf "set fares"
  for (i = 0; i < n; i++) printf " cost 5 each #%d", i
  print " cost 1"
}' > keeping
timeout 60 "$PROGRAM" run kept keeping > out
test "$(grep -c ' replan keeps gate[0-9]* locked' out)" = 200000
"$PROGRAM" show kept fares > out
grep -q ' cost 5 each #199999$' out
