# Transactions With Deadlines

`deadlines` is a small database for work that's useless if it's late. At an airline's control center,
for example, a gate change has to be saved in time, even while a routine bulk edit has the same gate
locked. The program is for someone who plans such a mix of work, and wants to know what would be late
and why.

You write a script of transactions, and give each one an arrival time, a deadline and some steps with
known costs. The program runs them on a made-up clock, and saves the ones that commit to a folder on
disk. It prints a timeline of what happened, and then traces each missed deadline to its causes.

## A first run

This script is [examples/control-center.txt](examples/control-center.txt):

    # A morning at the control center. A tick is whatever unit you like.

    transaction reprice arrives 0 deadline 60
      set fare/UA17 199 cost 3
      add seats/UA17 20 cost 5

    # Has time to wait for reprice, and lends it its urgency.
    transaction quote arrives 2 deadline 12
      read fare/UA17 cost 2

    transaction replan-gates arrives 12 deadline 32
      set gate/UA17 A1 cost 4
      set gate/UA23 A2 cost 10

    # Can't wait, so it aborts replan-gates, which then runs out of time.
    transaction gate-change arrives 16 deadline 22
      set gate/UA17 B22 cost 2
      set notice/UA17 Now boarding at B22 cost 2

From the top of this project, build the program and run the script against a new database, `tmp/db`:

    stet build -o tmp/deadlines
    tmp/deadlines run tmp/db examples/control-center.txt

It says on standard error that it has created the database, and then prints this. Each line of the
timeline begins with the time.

     0  reprice arrives with 8 ticks of work, due at 60
     0  reprice runs
     2  quote arrives with 2 ticks of work, due at 12
     2  quote waits for fare/UA17: reprice has 6 ticks left and quote has 8 to spare
     2  reprice runs with the urgency of quote
     8  reprice commits
     8  quote runs
    10  quote commits
          fare/UA17 = 199
    12  replan-gates arrives with 14 ticks of work, due at 32
    12  replan-gates runs
    16  gate-change arrives with 4 ticks of work, due at 22
    16  gate-change aborts replan-gates over gate/UA17: replan-gates has 10 ticks left and gate-change has 2 to spare
    16  gate-change runs
    19  replan-gates is dropped: it can't commit by 32
    20  gate-change commits

    3 committed, 1 missed, 0 failed

    replan-gates missed its deadline of 32. It arrived at 12 with 6 ticks to spare, and lost 7:
      4 ticks of work undone
        at 16, gate-change aborted it over gate/UA17: replan-gates has 10 ticks left and gate-change has 2 to spare
      3 ticks behind more urgent work
        from 16 to 19, gate-change ran

The three commits are now saved, and later runs start from them. `tmp/deadlines show tmp/db` prints the
records:

    fare/UA17 = 199
    gate/UA17 = B22
    notice/UA17 = Now boarding at B22
    seats/UA17 = 20

## How it decides

There's one processor, and it goes to the most urgent transaction, which is the one with the earliest
deadline. A tie goes to the earlier arrival, and then to the one that's first in the script. A
transaction's *remaining work* is the cost of all that it hasn't yet done or skipped. Its *spare time*
is its deadline, less the time now, less its remaining work.

A transaction locks each key that it uses. When a more urgent one needs that lock, the program compares
the holder's remaining work with the waiter's spare time:

- If the work fits, the waiter waits, and the holder runs with the waiter's urgency. That's what `quote`
  and `reprice` do above.
- If it doesn't fit, the holder is aborted, and has to begin again. That's what `gate-change` does to
  `replan-gates`.

A writer that finds several readers meets them one at a time, the most urgent first. A transaction that
can no longer finish by its deadline is dropped, and changes nothing. [NOTES.md](NOTES.md) has the finer
rules.

## Commands

| Command | What it does |
|-|-|
| `deadlines run DB SCRIPT` | It runs a script, and creates the database if it's missing. A script named `-` is read from standard input. |
| `deadlines show DB [KEY...]` | It prints the records with these keys, or all of them. |
| `deadlines status DB` | It prints how many records and commits are saved, and the name of the last commit. |

The exit code is 0 even if deadlines were missed. It's 1 for trouble with the database, 2 for a
mistake in the command or the script, in which case nothing runs, and 3 if output was lost. A run
stops if it can't save a commit or write its output.

A run has its database to itself, and other commands wait until it ends. `show` and `status` change no
file and can go side by side, but once a run is waiting for them, new ones wait for the run. The
waiting has two catches:

- **Whatever reads a run's output mustn't wait for the database.** If `long` is a script with more output
  than a pipe holds, `deadlines run db long | { read line; deadlines show db; cat; }` hangs. `show` waits
  for the run, and the run waits for its reader.
- **The message after a long wait can mislead.** After 10 seconds, a waiting run tells you to end the
  run that has the database, even if it's a `show` or a `status` that has it.

## Scripts

A transaction is a `transaction` line and the steps that follow it:

    # A comment has a line to itself.
    transaction gate-change arrives 16 deadline 30
      read gate/UA17 cost 1
      set notice/UA17 Now boarding at B22 cost 2
      add changes/today 1 cost 1
      delete standby/UA17 cost 1
      read crew/UA17 cost 1
      release crew/UA17 cost 1
      work cost 3

Times and costs are whole ticks, and a step costs at least 1. Names and keys are single words, and a
value may have spaces. `add` counts a missing key as 0, and `work` only takes time.

**A value can't have the word `cost`, then a whole number, and then `#`,** with or without blanks before
the `#`. That's how a comment after a step looks, as in `set gate B22 cost 1 # was cost 3`, so in a `set`
or a test it's a mistake in the script. Any other value may have `#` or `cost` in it.

**A script that's cut off between lines still runs,** as when the program that pipes it in dies.
Nothing marks a transaction's end, so the last one commits with only the steps that came. Write a
generated script to a file, and run it once you know that it's whole.

## Tests in a script

`expect TEST cost N` fails its transaction if the test is false. `if TEST cost N` skips its block,
which ends at a line `endif`. Blocks nest.

| Test | True when |
|-|-|
| `KEY = VALUE`, `KEY != VALUE` | the text is, or isn't, exactly that. For a missing key, only `!=` is true |
| `KEY >= NUMBER` | the key holds a 64-bit whole number that's at least that. A missing key counts as 0 |
| `KEY is missing`, `KEY is present` | there isn't, or is, such a record |
| `KEY is unchanged` | no other transaction has committed a `set`, `add` or `delete` of it since this one arrived |

This bulk edit, [examples/guarded-replan.txt](examples/guarded-replan.txt), leaves a newer gate change
alone, and the gate change would refuse a stand that's taken:

    transaction replan arrives 0 deadline 40
      work cost 3
      if gate/UA17 is unchanged cost 1
        set gate/UA17 C1 cost 2
        set stand/C1 UA17 cost 2
      endif
      if gate/UA9 is unchanged cost 1
        set gate/UA9 C2 cost 2
        set stand/C2 UA9 cost 2
      endif

    transaction gate-change arrives 1 deadline 8
      expect stand/B22 is missing cost 1
      set stand/B22 UA17 cost 1
      set gate/UA17 B22 cost 1

UA17 keeps B22, UA9 moves to C2, and the timeline says why:

     4  gate-change commits
     4  replan runs
    12  replan commits
          skipped 4 ticks, since gate/UA17 was changed by gate-change at 4

A test only guards the key that it names, and `is unchanged` only sees commits of the same run. A
block counts as remaining work until it's skipped, so leave time in the deadline for all of it.
Skipped steps take no time and no lock.

## Releasing a key

A transaction keeps its locks until it ends. `release KEY cost N` lets go of one sooner, as the step
ends, and whoever waited for it can go ahead in that tick. In
[examples/briefing.txt](examples/briefing.txt), that saves the briefing from an abort:

    transaction briefing arrives 0 deadline 18
      read gate/UA17 cost 1
      release gate/UA17 cost 1
      work cost 10

    transaction gate-change arrives 8 deadline 12
      set gate/UA17 B22 cost 2

Its timeline includes:

     2  briefing releases gate/UA17
    10  gate-change commits
    14  briefing commits
          gate/UA17 is missing

A reading is printed as it was when it was read. So it may be out of date by the commit, and may not
match what's read after the release. Any later step on the key is a mistake in the script, even a
second `release`. A `release` of a key that isn't held only takes its time, and prints nothing.

**A key that the transaction has changed or tested stays locked until it commits.** Otherwise an
update could be lost, or a test could stop being true. A `release` of such a key only takes its time,
unless it's the last step, when the commit comes in the same tick. Had the briefing tested the gate
with an `expect`, the timeline would say so as the `release` ends:

     2  briefing keeps gate/UA17 locked, since it has tested or changed it

## Looking after a database

A database is a folder. Its log of commits is two files, `database.0` and `database.1`, of which one is
a spare. As a run ends, it notes the number of commits in a third file, `commit-count`.

- A log file may be a link only by a plain relative name, to a file in its folder. A link is refused if
  it's absolute, has `./` or `..` in it, or leads to another link.
- A database can't be created in a folder that holds only another one named `from`. The log library
  takes that for an unfinished move, and its message says to restore a backup, though nothing is lost.

### Backups

**Copy a backup while no run is going.** A copy that's made during a run may be refused as damaged.

Restore a backup by moving its whole folder into place. If a database's folder is moved or replaced
during a run, or a link to it is pointed elsewhere, the run stops, and leaves the other database alone.
Files that are copied into the folder one by one can get mixed with a run's own, so end the run first.

### Damage

Every command refuses a log that's damaged, or that has fewer commits than `commit-count` says, and
leaves it as it is. Restore a backup, or remove `commit-count` to carry on with what a short log still
has. If one of the log's files is missing, put an empty file in its place, and the database opens if the
other has the commits.

One kind of damage can go unnoticed. A run can't note the count if it's killed (even by Ctrl-C), loses
power or has a disk that takes no more. Until a later run commits and notes it, that run's commits could
be cut off the end of the log unnoticed, since that looks like an earlier crash. It takes damage to the
file, since a crash by itself never loses a printed commit.

## What's proved

The scheduler's decisions are proved, and so is the saving of one commit. Reading a script, wording the
output and surviving a crash are [only tested](#whats-only-tested). `stet prove` checks the proofs, and
`stet test --scripts` runs the tests.

The rules below hold for every script that's accepted. Most of them are claims on `Engine.advance`, in
[src/engine.stet](src/engine.stet), under the same headings. A transaction is *live* from its arrival
until it commits, fails or is dropped. A *turn* is a stretch of time on the processor.

### Deadlines

- No transaction commits after its deadline, or with work left to do.
- A transaction is dropped only when its remaining work no longer fits before its deadline. That counts
  blocks which it would have skipped, so a dropped transaction might have been on time.
- A transaction fails only at an `add` or a false `expect`.

### Aborts

- A holder is aborted only for a waiter with an earlier deadline, and only when its remaining work
  exceeds that waiter's spare time.
- A transaction never redoes work for any other reason.

### Lent urgency

- Each turn goes to the live transaction with the earliest deadline. If that one is waiting, the turn
  goes to the holder that it waits on, directly or indirectly.
- None of those waits should have been an abort, and no lock is in the runner's way.
- A turn ends before one of those waits should become an abort, and in time for the next drop.

### Locks

- No two transactions hold a key that either of them writes, and there's never a deadlock.
- A live transaction has the locks for the steps that it has done, apart from those that it has
  released. It has none for steps that it has skipped or hasn't reached.
- Every wait and abort is over a real conflict between two live transactions. The waiter lacks the lock
  for its step, and still has a step for the named key, which the holder has locked. One of the two has
  a step that writes that key, though it may be a skipped one.
- A transaction meets the lock for a later step early only if going on would end in a deadlock. That's
  a circle of transactions, each with a step left for a key that the next one holds.

### Tests in scripts

- A test is decided as its step ends, as the [table](#tests-in-a-script) says, and sees its
  transaction's own changes.
- A false `expect` fails its transaction at once, and a false `if` skips just its block. A step is only
  done if every `if` around it was true.
- A commit only changes keys that its transaction wrote in steps that it did.
- No commit changes a key that another live transaction has tested or changed since it last began, or
  has read and not released.
- If a transaction found a key unchanged and commits, no other has committed a change to that key since
  it arrived.

### Releases

- A `release` of a key that the transaction has only read lets go as its step ends, before anything else
  in that tick. For a key that it has tested or changed, it lets go only if it's the last step.
- Each `release` of a held key is told exactly once as it ends, and truly says whether the lock was let
  go or kept. Any other `release` frees nothing, and isn't told.
- Once a transaction has let go of a key, it's in no wait or abort over that key, unless it begins again.
- A script with a step on a key after a `release` of it is never accepted.

### The clock

- A transaction becomes live exactly at its arrival time, so no turn runs past an arrival.
- The clock never goes back, and only moves on for a turn or when no transaction is live.

### Getting to the end

- The scheduler can't loop forever. It can't crash either, short of running out of memory or having
  2^48 live transactions or locks. Trouble with the disk or the output can still stop a run.
- The report's three totals count each of the script's transactions exactly once between them.

### Saving and reporting

These claims are in src/store.stet, src/main.stet and src/account.stet.

- Saving a commit succeeds only after the log has accepted its changes. The records in memory have then
  taken those changes and no others. If saving fails, they're untouched.
- A run that commits tries to note the count as it ends, even if it stops for an error.
- The report counts each tick of a transaction's time once, as progress or as a loss.

## What's only tested

The proofs leave out these jobs around the scheduler:

- Reading a script is only tested, and that includes matching each `if` with its `endif`.
- So is the handling of the data: giving the scheduler the latest records, working out what a
  transaction reads and writes, and handing all of its writes to the store.
- So are saving each commit before it's printed, getting the records back from the files, and noting the
  count in the right database.
- So are putting the events into words, putting each transaction in the right total, and deciding
  whether a tick was progress or a loss, and why.

On generated scripts, the command's whole output and its saved records are compared with a slow model's.
The scripts start from existing records, and include tests, nested blocks, releases and adds that fail.
That comparison checks these rules:

- Readings and records are as if the commits had run one at a time, except that a reading of a
  released key is as it was when it was read. An `add` fails just when it should.
- Ties go by arrival and then by the script's order, and a writer meets the most urgent reader first.
- The report names the right holder and key for each wait and abort, and the right runner for each
  stretch, and has the right gain from skipping. Each skip and false `expect` says what it found.

Other tests check these rules about the files. The write-ahead log itself is Stet's own library.

- A printed commit survives a kill, a power cut or a failing disk, and no transaction is saved in part.
- Commands that share a database act as if one ran after the other, and readers that keep coming can't
  keep a waiting run out.
- A run changes only the database that it opened, whenever its folder is moved or replaced.
- A damaged database is refused, within the limit under [Damage](#damage).

The report checks at run time that each event is about a live transaction. Its arithmetic and the
timeline's aren't proved free of overflow, which would stop the run, and are tested on extreme times.

## Size

The records and the script are held in memory, and each commit is synced to disk. 100,000 mixed
transactions took 6 s, most of it in syncs, and two transactions of a million steps each took 3 s and
900 MB. An abort only takes time for the steps that it undoes, so a million steps and 1,000 early
aborts took 3 s too. Nor does a skip take time for its block: skipping a million steps, and being
aborted after that, 1,000 times over, took 1 s. Half a million guarded writes took under 2 s.
Reading and releasing half a million keys, in either order, while a bulk edit of them all waited, took
about 2 s.

It's slow when hundreds have begun on the same keys and not ended, which takes a series of arrivals
that each outrank the last. Time grows with the square of their number, or worse:

| Begun and not ended | Time |
|-|-|
| 5,000 in a chain of waits | 3 s |
| 1,000 in a chain that ends at a transaction of 100,000 steps | 40 s |
| 20,000 that were aborted over one key | 15 s |
| 3,000, of which 2,000 will each need a key that 1,000 others are reading | 19 s |

The slow case takes memory by the square too. With 8,000 readers of a key, and then 16,000 transactions
that would write it, a script of 2 MB took 64 s and 7 GB. Half as many took 16 s and 1.8 GB.
