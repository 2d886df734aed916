# Reviews

## 2027-01-07, at 8374c6d

One bug, in the storage. None was found in the scheduler or in `release`.

### Bug: a run whose folder is replaced writes its commit count into the other database

    printf 'transaction one arrives 0 deadline 5\nset gate B22 cost 1\n' > one
    seq 20000 | sed 's/.*/transaction t& arrives & deadline 99999\nadd n 1 cost 1/' > long
    deadlines run mon one; deadlines run tue one; ln -s mon today
    deadlines run today long | { read line; ln -sfn tue today; cat > out; }
    deadlines show tue

**The right answer** is `gate = B22`. The run never opened `tue`, and nothing has harmed its log, so
`tue` should be left alone. The run should note its count in `mon`, or else say that it couldn't, as
NOTES.md has it.

**What it did.** The run rightly stopped with exit code 1, but then wrote `mon`'s count into
`tue/commit-count`, with no word about the count. (The numbers vary with the timing.)

- `show tue` and `run tue one` exit with 1: `the database is damaged: its log has only 1 of 13
  commits`. It needs no link: `mv db old; mv backup db` during a run had the good backup refused too.
- If the other database has more commits, its count is lowered, and **lost commits then go
  unnoticed.** With `today` switched to a database that had finished a run of `long`, its count went
  from 20000 to 13. After `truncate -s 300000` of its `database.0`, `show` printed `n = 6516` and
  exited with 0. With its own count, the same log is refused. README.md's one limit on finding damage
  doesn't cover this.
- `mon/commit-count` stays at 1, though `mon` has 13 commits.

### For the owner to decide

README.md or NOTES.md gives each of these, so they aren't counted as bugs. Each was tried, and could
hurt a user.

1. **A `release` of a tested or changed key does nothing, and says nothing** (the open question in
   NOTES.md). In examples/briefing.txt, put `expect gate/UA17 is missing` for the `read`. The briefing
   is then aborted at 8 over the key that it meant to let go at 2, and misses its deadline. Neither
   the timeline nor the report says that the `release` was ignored.
2. **Readings around a `release` can show a state that never was.** An audit reads `a`, releases it
   and reads `b`, while another transaction moves 100 from `a` to `b`. It prints `a = 100` and
   `b = 100`, with no sign that the first is out of date.
3. **A script that's cut off between lines commits half a transaction.** A transfer cut after
   `add a -100 cost 1` commits, with exit code 0. Should a transaction need an `end` line?
4. **After a killed run, a log that's cut short isn't noticed.** A run printed 4,158 commits and was
   killed, and its log was cut. `status` then showed 474, with no warning.
5. **A block that would be skipped can get its transaction dropped.** With a false `if` around
   `work cost 20`, a transaction that needs 2 ticks of its 9 is dropped as it arrives.
6. **A reader of a run's output can't look at the database.**
   `deadlines run db long | { read line; deadlines show db; cat; }` hangs: `show` waits for the run,
   and the run for room in the pipe.

### What else was tried

- 20,000 random scripts with releases, tests and nested blocks, against a new model that goes tick by
  tick. The events, runners, lenders, readings and records all matched. Each miss's losses added up
  and named the right runners, and no wait or abort was over a released key.
- Keywords as keys and values, values that end in `cost`, CRLF, byte order marks, joiners and no-break
  spaces, signs and leading zeros, keys that look like options, and times and sums at 2^63.
- About 2,600 flipped bits, cuts, zeroed stretches and lost files, before and after a checkpoint.
  Each database was read in full, or was refused and left as it was.
- Four runs at once, a limit on file size, full or closed output, `show` piped into `run`, one
  database inside another, linked files, and a folder removed or copied over during a run.
- Busy and overloaded days of 100,000 transactions, 200,000 releases in random order, 20,000 waiters
  on one bulk edit, and a commit of 1.2 GB (which took 6.7 GB of memory). None took over 11 s.
