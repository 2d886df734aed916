# Reviews

## 2027-01-07, at 8374c6d

One bug, in the storage. None was found in the scheduler or in `release`.

### Bug: a run whose folder is replaced writes its commit count into the other database

    printf 'transaction one arrives 0 deadline 5\nset gate B22 cost 1\n' > one
    seq 20000 | sed 's/.*/transaction t& arrives & deadline 99999\nadd n 1 cost 1/' > long
    deadlines run mon one; deadlines run tue one; ln -s mon today
    deadlines run today long | { read line; ln -sfn tue today; cat > out; }
    deadlines show tue

**The right answer** is `gate = B22`. The run never opened `tue`, and nothing has harmed its log, so
`tue` should be left alone. The run should note its count in `mon`, or else say that it couldn't, as
NOTES.md has it.

**What it did.** The run rightly stopped with exit code 1, but then wrote `mon`'s count into
`tue/commit-count`, with no word about the count. (The numbers vary with the timing.)

- `show tue` and `run tue one` exit with 1: `the database is damaged: its log has only 1 of 13
  commits`. It needs no link: `mv db old; mv backup db` during a run had the good backup refused too.
- If the other database has more commits, its count is lowered, and **lost commits then go
  unnoticed.** With `today` switched to a database that had finished a run of `long`, its count went
  from 20000 to 13. After `truncate -s 300000` of its `database.0`, `show` printed `n = 6516` and
  exited with 0. With its own count, the same log is refused. README.md's one limit on finding damage
  doesn't cover this.
- `mon/commit-count` stays at 1, though `mon` has 13 commits.

### For the owner to decide

README.md or NOTES.md gives each of these, so they aren't counted as bugs. Each was tried, and could
hurt a user.

1. **A `release` of a tested or changed key does nothing, and says nothing** (the open question in
   NOTES.md). In examples/briefing.txt, put `expect gate/UA17 is missing` for the `read`. The briefing
   is then aborted at 8 over the key that it meant to let go at 2, and misses its deadline. Neither
   the timeline nor the report says that the `release` was ignored.
2. **Readings around a `release` can show a state that never was.** An audit reads `a`, releases it
   and reads `b`, while another transaction moves 100 from `a` to `b`. It prints `a = 100` and
   `b = 100`, with no sign that the first is out of date.
3. **A script that's cut off between lines commits half a transaction.** A transfer cut after
   `add a -100 cost 1` commits, with exit code 0. Should a transaction need an `end` line?
4. **After a killed run, a log that's cut short isn't noticed.** A run printed 4,158 commits and was
   killed, and its log was cut. `status` then showed 474, with no warning.
5. **A block that would be skipped can get its transaction dropped.** With a false `if` around
   `work cost 20`, a transaction that needs 2 ticks of its 9 is dropped as it arrives.
6. **A reader of a run's output can't look at the database.**
   `deadlines run db long | { read line; deadlines show db; cat; }` hangs: `show` waits for the run,
   and the run for room in the pipe.

### What else was tried

- 20,000 random scripts with releases, tests and nested blocks, against a new model that goes tick by
  tick. The events, runners, lenders, readings and records all matched. Each miss's losses added up
  and named the right runners, and no wait or abort was over a released key.
- Keywords as keys and values, values that end in `cost`, CRLF, byte order marks, joiners and no-break
  spaces, signs and leading zeros, keys that look like options, and times and sums at 2^63.
- About 2,600 flipped bits, cuts, zeroed stretches and lost files, before and after a checkpoint.
  Each database was read in full, or was refused and left as it was.
- Four runs at once, a limit on file size, full or closed output, `show` piped into `run`, one
  database inside another, linked files, and a folder removed or copied over during a run.
- Busy and overloaded days of 100,000 transactions, 200,000 releases in random order, 20,000 waiters
  on one bulk edit, and a commit of 1.2 GB (which took 6.7 GB of memory). None took over 11 s.

## 2027-01-07, a second review, at 2a8ab3d

One bug that matters and two small ones, all in opening a database. None loses data, and none was found
in the scheduler. The code hasn't changed since the first review, so its bug is still open too.

### Bug 1: overlapping `show`s keep a run out for as long as they go on

    printf 'transaction one arrives 0 deadline 5\nset gate B22 cost 1\n' > one
    { echo 'transaction load arrives 0 deadline 300000'
      seq 300000 | sed 's/.*/set key& A1 cost 1/'; } > load
    deadlines run db load
    for i in 1 2 3 4 5 6 7 8; do
      timeout 190 sh -c 'while deadlines show db gate; do :; done' > seen$i &
    done
    sleep 1; time deadlines run db one

**The right answer** is that the run gets its turn once the `show`s that were under way have ended,
within a second or so. README.md says that commands on one database take turns, and the run takes 0.1 s
by itself.

**What it did.** It waited 189 s, until the loops were stopped, while about 7,000 `show`s that began
after it went ahead. So displays that keep looking up gates can hold off the gate change itself. After
10 s it said `waiting for the lock on db/: end the run that has it`, though no run had it.

It takes readers that leave no gap between them. On 4 cores:

| Records | Loops of `show` | The run waited |
|-|-|-|
| 300,000 | 4 | 5 s |
| 300,000 | 6 | over 120 s, when it was stopped |
| 1,000,000 | 4 | over 120 s, when it was stopped |
| 1,000,000 | 8, each resting 1 s between calls | under 1 s |
| 1 | 8 | under 1 s |

### Bug 2 (small): a folder whose path ends in `/.` is refused

After `deadlines run db one`, try `deadlines status db/.`, or `show` or `run`. **The right answer** is
that of `db`, since it's the same folder, and `.`, `db/` and `db/./` all work. **What it did:** it
exited with 1, and `"(an invalid path, such as one with a name that's empty, . or .., or contains a
slash)": the path or the operation is invalid`.

### Bug 3 (small): a database can't be created in a folder that has one named `from`

Run `deadlines run flights/from one`, and then `deadlines run flights one`. **The right answer** is a
new database in `flights`, as it is with `flights/to`, or with these two runs in the other order.
**What it did:** it exited with 1, and `DATA: this folder holds only the files that an earlier Stet's
DATA_MOVE set aside ... Finish the move with the build that began it, or restore a backup`. Nothing had
been moved, and there's nothing to restore.

### For the owner to decide

These add to the first review's six. Each was tried and could hurt a user, but isn't counted as a bug,
since README.md or NOTES.md allows it.

1. **`is unchanged` doesn't see a run that its own run waited for.** A replan guarded by
   `if gate is unchanged` was started while another run had the database. That run then committed
   `gate = B22`, and the replan overwrote it with `C1`, with no warning.
2. **A comment after a step can become data.** `set gate B22 cost 1 # was cost 3` commits
   `gate = B22 cost 1 # was`, at a cost of 3. Such a comment is only refused if it ends some other way.
3. **A write that's skipped can still cost another transaction its deadline.** A check reads `gate`, and
   would set it only `if storm is present`, which is false. It aborted a briefing that had only read
   `gate`, and the briefing was dropped, though neither wrote anything.
4. **Running a script again after a kill repeats its `add`s.** A run of 20,000 `add n 1` was killed and
   run again, which left `n = 21881`. The second run doesn't say that the first was cut short.
5. **The slow case in README.md also takes memory by the square,** which it doesn't say. 8,000 readers
   of a key, and then 16,000 that will write it, each outranking the last, took 64 s and 7 GB for a
   script of 2 MB. Half as many took 16 s and 1.8 GB.
6. **A backup that's copied during a run may be useless.** README.md says to restore a backup, but not
   how to take one. Of 196 copies by `cp -r` during runs, one was refused as damaged.

### What else was tried

- 7,624 runs with a kill, an I/O error, a full disk or an interruption put in by `strace`, at each file
  call in turn, on new and old databases and through checkpoints. No printed commit was lost, none was
  saved in part, "wasn't saved" was always true, and the next run always worked.
- 10,000 random scripts of up to 150 transactions. The records matched the commits run one at a time,
  and the timelines and reports kept rules 1, 2, 6, 7 and 10. Moving the times up to 2^63 changed
  nothing else, and nor did swapping `work` for a `release` of an unused key. The 5,000 without
  `release` printed the same bytes as the program did before the ticket, at a9e3a9b.
- 2,700 runs, up to 1,200 of them on one database, to see if the log grows without end. It doesn't.
- Folders named through links, `..` and bytes that aren't UTF-8, other files under the log's names,
  scripts from named pipes and `/dev/stdin`, closed standard input and error, SIGTERM and SIGHUP.
- 100,000 misses among 100,000 commits, 100,000 transactions queued behind a bulk edit, 50 bulk edits
  or briefings of the same 20,000 keys, and 100,000 tests of a 1 MB value. None took over 8 s.
