# Transactions With Deadlines

`deadlines` is a durable key-value engine that runs a script of transactions on a made-up clock,
earliest deadline first. When urgent work meets a lock, the engine aborts the holder if its remaining
work exceeds the waiter's spare time, and otherwise lends it the waiter's urgency. A run prints a
timeline, and then traces each missed deadline to its causes.

## Running it

    stet build -o tmp/deadlines
    tmp/deadlines run tmp/db examples/control-center.txt   # creates tmp/db; - reads standard input
    tmp/deadlines show tmp/db                              # every record, or name some keys
    tmp/deadlines status tmp/db                            # how many commits are saved, and the last

The example's run ends like this:

    16  gate-change aborts replan-gates over gate/UA17: replan-gates has 10 ticks left and gate-change has 2 to spare
    16  gate-change runs
    19  replan-gates is dropped: it can't commit by 32
    20  gate-change commits

    3 committed, 1 missed, 0 failed

    replan-gates missed its deadline of 32. It arrived at 12 with 6 ticks to spare, and lost 7:
      4 ticks of work undone
        at 16, gate-change aborted it over gate/UA17: replan-gates has 10 ticks left and gate-change has 2 to spare
      3 ticks behind more urgent work
        from 16 to 19, gate-change ran

The exit code is 0 even if deadlines were missed. It's 1 for trouble with the database, 2 for a
mistake in the command or the script, in which case nothing runs, and 3 if output was lost.

## Scripts

    # A comment has a line to itself.
    transaction gate-change arrives 16 deadline 30
      read gate/UA17 cost 1
      set notice/UA17 Now boarding at B22 cost 2
      add changes/today 1 cost 1
      delete standby/UA17 cost 1
      work cost 3

Times and costs are whole ticks, and a step costs at least 1. Names and keys are single words, and a
value may have spaces. `add` counts a missing key as 0, and `work` only takes time. Spare time is the
deadline, less the time now, less the remaining work. [NOTES.md](NOTES.md) has the finer rules.

## Damage

A run that finishes notes the number of commits in the database's `commit-count` file. Every command
refuses a log that's damaged, or that has fewer commits than that, and leaves it as it is. Restore
the whole folder from a backup, or remove `commit-count` to carry on with what a short log still has.

There's one limit. A run that's cut short notes nothing, so until a later run commits and finishes,
its commits could be cut off the end of the log unnoticed. That can't be told from an earlier crash.
It takes damage to the file, since a crash by itself never loses a printed commit.

## What's proved

- No transaction commits after its deadline, or with work left to do.
- A holder is aborted only for a waiter with an earlier deadline, and only when its remaining work
  exceeds that waiter's spare time. A transaction never has to redo work for any other reason.
- Each turn on the processor goes to the live transaction with the earliest deadline, or to the end
  of a chain of waits that starts there. Finding who waits on whom, and ending a turn in time for an
  arrival or an abort, are only tested.
- A transaction is dropped only when it couldn't commit on time even with the processor to itself.
- The report's account of a transaction counts each tick once, as progress or as a loss. That it's
  given the right turns, and so names the right causes, is only tested.

## What's only tested

- The whole schedule matches a slow model tick by tick, on generated scripts. That covers lent
  urgency, the absence of deadlocks, and that readings and records are as if the commits had run one
  at a time.
- A printed commit survives a kill, a power cut or a failing disk, and no transaction is saved in
  part. Commands on one database take turns. The write-ahead log is Stet's own library.
- Reading scripts, and the wording of the output.

That a lock is never granted against another's write lock is checked at run time, on every grant.

## Size

The records and the script are held in memory, and each commit is synced to disk. 100,000 mixed
transactions took 6 s, most of it in syncs, and two transactions of a million steps each took 3 s and
900 MB. Time grows with the square of the number that are half done on the same locks at once: a
chain of 5,000 waiters took 3 s.
