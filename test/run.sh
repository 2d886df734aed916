#!/bin/sh
# Runs the built program, $PROGRAM, on real files. It starts in an empty folder.
set -eu

cat > script <<'END'
transaction book arrives 0 deadline 5
  add seats 2 cost 5
END

"$PROGRAM" run db script | grep -qx '5  book commits'
"$PROGRAM" run db - < script > /dev/null
test "$("$PROGRAM" show db)" = 'seats = 4'

# A file of the log may be a link to another in its folder.
cp -R db linked
mv linked/database.0 linked/log
ln -s log linked/database.0
"$PROGRAM" run linked script > /dev/null
test "$("$PROGRAM" show linked)" = 'seats = 6'

code=0
"$PROGRAM" run db missing 2> err || code=$?
test "$code" = 2
grep -q 'no such file or folder' err

# A log that has lost its second commit is refused.
at=$(grep -abo book db/database.0 | tail -n 1 | cut -d : -f 1)
head -c "$at" db/database.0 > short
cat short > db/database.0
code=0
"$PROGRAM" show db > out 2> err || code=$?
test "$code" = 1
test ! -s out
grep -q 'its log has only 1 of 2 commits' err
