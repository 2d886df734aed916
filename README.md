# Transactions With Deadlines

`deadlines` is a durable key-value engine that runs a script of transactions on a made-up clock,
earliest deadline first. When urgent work meets a lock, the engine aborts the holder if its remaining
work exceeds the waiter's spare time, and otherwise lends it the waiter's urgency. A run prints a
timeline, and then traces each missed deadline to its causes.

## Running it

    stet build -o tmp/deadlines
    tmp/deadlines run tmp/db examples/control-center.txt   # creates tmp/db; - reads standard input
    tmp/deadlines show tmp/db                              # every record, or name some keys
    tmp/deadlines status tmp/db                            # how many commits are saved, and the last

The example's run ends like this:

    16  gate-change aborts replan-gates over gate/UA17: replan-gates has 10 ticks left and gate-change has 2 to spare
    16  gate-change runs
    19  replan-gates is dropped: it can't commit by 32
    20  gate-change commits

    3 committed, 1 missed, 0 failed

    replan-gates missed its deadline of 32. It arrived at 12 with 6 ticks to spare, and lost 7:
      4 ticks of work undone
        at 16, gate-change aborted it over gate/UA17: replan-gates has 10 ticks left and gate-change has 2 to spare
      3 ticks behind more urgent work
        from 16 to 19, gate-change ran

Commands on one database take turns. `show` and `status` change no file and go side by side, but once
a run is waiting for them, new ones wait for the run.

The exit code is 0 even if deadlines were missed. It's 1 for trouble with the database, 2 for a
mistake in the command or the script, in which case nothing runs, and 3 if output was lost.

## Scripts

    # A comment has a line to itself.
    transaction gate-change arrives 16 deadline 30
      read gate/UA17 cost 1
      set notice/UA17 Now boarding at B22 cost 2
      add changes/today 1 cost 1
      delete standby/UA17 cost 1
      read crew/UA17 cost 1
      release crew/UA17 cost 1
      work cost 3

Times and costs are whole ticks, and a step costs at least 1. Names and keys are single words, and a
value may have spaces. `add` counts a missing key as 0, and `work` only takes time. Spare time is the
deadline, less the time now, less the remaining work. [NOTES.md](NOTES.md) has the finer rules.

**A value can't have the word `cost`, then a whole number, and then `#`,** with or without blanks before
the `#`. That's how a comment after a step looks, as in `set gate B22 cost 1 # was cost 3`, so in a `set`
or a test it's a mistake in the script. Any other value may have `#` or `cost` in it.

**A script that's cut off between lines still runs,** as when the program that pipes it in dies.
Nothing marks a transaction's end, so the last one commits with only the steps that came. Write a
generated script to a file, and run it once you know that it's whole.

## Tests in a script

`expect TEST cost N` fails its transaction if the test is false. `if TEST cost N` skips its block,
which ends at a line `endif`. Blocks nest.

| Test | True when |
|-|-|
| `KEY = VALUE`, `KEY != VALUE` | the text is, or isn't, exactly that. For a missing key, only `!=` is true |
| `KEY >= NUMBER` | the key holds a 64-bit whole number that's at least that. A missing key counts as 0 |
| `KEY is missing`, `KEY is present` | there isn't, or is, such a record |
| `KEY is unchanged` | no other transaction has committed a `set`, `add` or `delete` of it since this one arrived |

This bulk edit, [examples/guarded-replan.txt](examples/guarded-replan.txt), leaves a newer gate change
alone, and the gate change would refuse a stand that's taken:

    transaction replan arrives 0 deadline 40
      work cost 3
      if gate/UA17 is unchanged cost 1
        set gate/UA17 C1 cost 2
        set stand/C1 UA17 cost 2
      endif
      if gate/UA9 is unchanged cost 1
        set gate/UA9 C2 cost 2
        set stand/C2 UA9 cost 2
      endif

    transaction gate-change arrives 1 deadline 8
      expect stand/B22 is missing cost 1
      set stand/B22 UA17 cost 1
      set gate/UA17 B22 cost 1

UA17 keeps B22, UA9 moves to C2, and the timeline says why:

     4  gate-change commits
     4  replan runs
    12  replan commits
          skipped 4 ticks, since gate/UA17 was changed by gate-change at 4

A test only guards the key that it names, and `is unchanged` only sees commits of the same run. A
block counts as remaining work until it's skipped, so leave time in the deadline for all of it.

## Releasing a key

A transaction keeps its locks until it ends. `release KEY cost N` lets go of one sooner, as the step
ends, and whoever waited for it can go ahead in that tick. In
[examples/briefing.txt](examples/briefing.txt), that saves the briefing from an abort:

    transaction briefing arrives 0 deadline 18
      read gate/UA17 cost 1
      release gate/UA17 cost 1
      work cost 10

    transaction gate-change arrives 8 deadline 12
      set gate/UA17 B22 cost 2

Its timeline includes:

     2  briefing releases gate/UA17
    10  gate-change commits
    14  briefing commits
          gate/UA17 is missing

A reading is printed as it was when it was read. So it may be out of date by the commit, and may not
match what's read after the release. Any later step on the key is a mistake in the script, even a
second `release`. A `release` of a key that isn't held only takes its time.

**A key that the transaction has changed or tested stays locked until it commits.** Otherwise an
update could be lost, or a test could stop being true. A `release` of such a key only takes its time,
unless it's the last step, when the commit comes in the same tick. The timeline says so as it ends:

     2  briefing keeps gate/UA17 locked, since it has tested or changed it

## Damage

As a run ends, it notes the number of commits in the database's `commit-count` file. Every command
refuses a log that's damaged, or that has fewer commits than that, and leaves it as it is. Restore
the whole folder from a backup, or remove `commit-count` to carry on with what a short log still has.
The log is two files, `database.0` and `database.1`, of which one is a spare. If one is missing, put
an empty file in its place, and the database opens if the other has the commits.

There's one limit. A run can't note the count if it's killed (even by Ctrl-C), loses power or has a
disk that takes no more. Until a later run commits and notes it, that run's commits could be cut off
the end of the log unnoticed, since that looks like an earlier crash. It takes damage to the file,
since a crash by itself never loses a printed commit.

If a database's folder is moved or replaced during a run, or a link to it is pointed elsewhere, the run
stops, and leaves the other database alone. So restore a backup by moving its folder into place. Files
that are copied into the folder one by one can get mixed with a run's own, so end the run first.

## What's proved

These hold for every script that's accepted. Most are claims on `Engine.advance`, in
[src/engine.stet](src/engine.stet). A transaction is *live* from exactly its arrival time until it ends.
Its *remaining work* is the cost of all that it hasn't yet done or skipped. A *turn* is a stretch on
the processor.

- **Deadlines.** No transaction commits after its deadline, or with work left to do. One is dropped
  only when its remaining work no longer fits before its deadline. That counts blocks which it would
  have skipped, so a dropped transaction might have been on time. One fails only at an `add` or a false
  `expect`.
- **Tests** are decided as their step ends, as the table above says, and see the transaction's own
  changes. A false `expect` fails its transaction at once, and a false `if` skips just its block. A
  step is only done if every `if` around it was true, and a commit only changes keys that its
  transaction wrote in steps that it did.
- **A tested key stays as it was found.** No commit changes a key that another live transaction has
  tested or changed since it last began, or has read and not released. If a transaction found a key
  unchanged and commits, no other has committed a change to that key since it arrived.
- **Releases.** A `release` lets go as its step ends, before anything else in that tick. It always does
  so for a key that the transaction has only read. For a key that it has tested or changed, it does so
  only as the last step, and for one that it doesn't hold, never. Once it has let go, nobody waits for
  it or aborts it over that key, nor does it wait or abort for that key, unless it begins again. A
  script with a step on a key after a `release` of it is never accepted. Each `release` that ends while
  its key is held gives exactly one event, which truly says whether the lock was let go or kept, and no
  other `release` gives one.
- **Conflicts are real.** In every wait and abort, both transactions are live, and the waiter lacks the
  lock for its step. The holder has the named key locked, the waiter still has a step for that key, and
  one of them has a step that writes it, even if a skipped one. A lock is only met early if going on
  would leave transactions in a circle, each with a step left for a key that the next one holds.
- **Aborts.** A holder is aborted only for a waiter with an earlier deadline, and only when its
  remaining work exceeds that waiter's spare time. A transaction never redoes work for any other reason.
- **Lent urgency.** Each turn goes to the live transaction with the earliest deadline or, if that one
  is waiting, to the holder that it waits on, directly or indirectly. None of those waits should have
  been an abort, and no lock is in the runner's way. The turn ends in time for the next arrival or
  drop, and before one of those waits should become an abort.
- **Locks.** No two transactions hold a key that either of them writes. A live one has the locks for
  all the steps that it has done, apart from those that it has released, and none for steps that it
  has skipped or hasn't reached. There's never a deadlock.
- **The scheduler gets to its end.** It can't loop forever, or crash short of running out of memory or
  of having 2^48 live transactions or locks. The report's three totals count each of the script's
  transactions exactly once between them. Trouble with the disk or the output can still stop a run.
- **Saving.** Saving a commit succeeds only after the log has accepted its changes, and then the
  records in memory have taken those and no others. If it fails, they're untouched. A run that commits
  tries to note the count as it ends, even if it stops for an error. That the count reaches the right
  database is only tested.
- **The report** counts each tick of a transaction's time once, as progress or as a loss. Which of the
  two it is, and the cause of a loss, are only tested.

The proofs cover the scheduler's decisions and the saving of one commit. These jobs around them are
only tested:

- Reading a script, which includes matching each `if` with its `endif`.
- Giving the scheduler the latest records, working out what a transaction reads and writes, and
  handing all of its writes to the store.
- Saving each commit before it's printed, and getting the records back from the files.
- Putting the events into words, and each transaction into the right total.

## What's only tested

- On generated scripts, the command's whole output and its saved records match a slow model's. The
  scripts start from existing records, and include tests, nested blocks, releases and adds that fail.
  That covers what the proofs leave out:
  - Readings and records are as if the commits had run one at a time, except that a reading of a
    released key is as it was when it was read. An `add` fails just when it should.
  - Ties go by arrival and then by the script's order, and a writer meets the most urgent reader first.
  - The report names the right holder and key for each wait and abort, and the right runner for each
    stretch, and has the right gain from skipping. Each skip and false `expect` says what it found.
- A printed commit survives a kill, a power cut or a failing disk, and no transaction is saved in
  part. Commands on one database take turns. The write-ahead log is Stet's own library.
- Readers that keep coming can't keep a waiting run out.
- A run changes only the database that it opened, whenever its folder is moved or replaced.
- A damaged database is refused, within the limit under [Damage](#damage).
- Reading scripts, and the wording of the output.

The report checks at run time that each event is about a live transaction. Its arithmetic and the
timeline's aren't proved free of overflow, which would stop the run, and are tested on extreme times.

## Size

The records and the script are held in memory, and each commit is synced to disk. 100,000 mixed
transactions took 6 s, most of it in syncs, and two transactions of a million steps each took 3 s and
900 MB. An abort only takes time for the steps that it undoes, so a million steps and 1,000 early
aborts took 3 s too. Nor does a skip take time for its block: skipping a million steps, and being
aborted after that, 1,000 times over, took 1 s. Half a million guarded writes took under 2 s.
Reading and releasing half a million keys, in either order, while a bulk edit of them all waited, took
about 2 s.

It's slow when hundreds have begun on the same keys and not ended, which takes a series of arrivals
that each outrank the last. Time grows with the square of their number, or worse:

| Begun and not ended | Time |
|-|-|
| 5,000 in a chain of waits | 3 s |
| 1,000 in a chain that ends at a transaction of 100,000 steps | 40 s |
| 20,000 that were aborted over one key | 15 s |
| 3,000, of which 2,000 will each need a key that 1,000 others are reading | 19 s |
