#!/bin/sh
# Points a link at another database while the built program, $PROGRAM, runs through it. It starts in
# an empty folder.
set -eu

printf 'transaction one arrives 0 deadline 5\nset gate B22 cost 1\n' > one
awk 'BEGIN {
  for (i = 0; i < 20000; i++) print "transaction t" i " arrives " i " deadline 99999\nadd n 1 cost 1"
}' > long

"$PROGRAM" run mon one > out
"$PROGRAM" run tue one > out
cp -R tue before
ln -s mon today

# The pipe holds only part of the output, so the run can't finish before the link is changed.
{ "$PROGRAM" run today long || echo $? > code; } | {
  read -r line
  ln -sfn tue today
  cat > out
}

test "$(cat code)" = 1
diff -r before tue
test "$("$PROGRAM" show tue)" = 'gate = B22'

commits=$((1 + $(grep -c ' commits$' out)))
"$PROGRAM" status mon | grep -qx "commits: $commits"
test "$(cat mon/commit-count)" = "$commits"
