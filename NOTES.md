# Notes

## Open questions about the spec
None.

## Rules that must always hold
1. No transaction commits after its deadline.
2. A holder is aborted only for a more urgent waiter, and only when its remaining work exceeds that
   waiter's spare time.
3. A holder runs with the urgency of the most urgent transaction waiting on it, directly or
   indirectly.
4. A commit that was reported is never lost, and no transaction is ever saved in part.
5. The data ends up as if the committed transactions had run one at a time, and the others never.
6. Every missed deadline is explained: its causes add up to the time that it lost.
7. Every transaction ends exactly once, as committed, missed or failed. There's never a deadlock.
8. A step takes effect only if every `if` around it and every `expect` that ran before it was true,
   and no other transaction changes a tested key between the test and the commit.
9. A write guarded by `KEY is unchanged` never overwrites a change to KEY that another transaction
   committed after this one arrived.
10. Once the timeline says that a transaction has released a key, nobody waits for it or aborts it
    over that key, unless it begins again.
11. A run never changes any database but the one that it opened.
12. Readers that keep coming can't keep a waiting run out.
13. Every `release` that ends while its key is held prints exactly one line, which truly says whether
    the lock was let go.

## Other rules
- A commit exactly at the deadline is on time.
- Deadlocks are avoided, and never broken by an abort. If taking a free lock would make a deadlock
  certain, the transaction meets the lock that it would be stuck on now, not later. That counts every
  step that isn't yet done or skipped, even one in a block that may turn out to be skipped.
- In a chain of waiters, each holder is compared with the transaction that waits directly on it, and
  is only aborted if that waiter's own deadline is earlier. A borrowed urgency gets a transaction the
  processor, but no right to abort others.
- There's one processor, and a more urgent arrival takes it even in the middle of a step.
- Equal deadlines go by arrival, and then by the script's order. Neither may abort the other.
- Within a tick, a release comes first, then a commit, then arrivals, then drops, and then lock
  conflicts. Arrivals go most urgent first, and drops go least spare time first.
- Readers share a lock, and a test locks its key as `read` does. A key that any of a transaction's
  steps would change, even a skipped one, is locked for writing at its first use. Locks are kept until
  the transaction ends, is aborted or releases them.
- A `release` takes no lock, and lets go as its step ends. Until then the key counts as held, in a
  conflict and in avoiding deadlocks, and a conflict goes by all of the holder's remaining work.
- A `release` of a key that isn't held only takes its time, and prints nothing. One of a key that the
  transaction has changed or tested keeps the lock, unless it's the last step, and says so each time
  that it ends. Skipped steps have changed and tested nothing, and a false `if` has tested its key.
- If a holder releases the key that a lock was met early over, and has another in the waiter's way,
  the timeline and the report show a new wait for that one.
- A writer meets several readers one at a time, the most urgent first.
- A conflict is settled when the waiter's turn comes, and again for as long as it waits, so a wait
  can turn into an abort once the spare time has shrunk.
- An aborted transaction begins again with every step, tests and locks afresh, and keeps its arrival
  and its deadline. Aborts and commits take no time.
- Remaining work is the cost of all that's not yet done or skipped. A transaction is dropped at the
  first tick at which that no longer fits before its deadline, even if a later skip would have saved it.
- A test sees its transaction's own changes, and is decided as its step ends. Skipped steps take no
  time and no lock, and a transaction that skips all that it has left commits at once.
- For `is unchanged`, any `set`, `add` or `delete` that another transaction committed is a change,
  even if it left the same value. A commit in the tick of the arrival, or in an earlier run, came
  before the arrival.
- An `add` on a value that isn't a 64-bit whole number, or whose sum isn't, fails its transaction,
  and so does a false `expect`. It changes nothing, isn't tried again, and doesn't count as a miss.
- A transaction's readings and skips are printed when it commits, in step order, and not otherwise.
  A reading is as it was when it was read, even if the key has been released and changed since.
- In the report, undone work counts only ticks that really ran, and the gain from skipping counts only
  what was skipped since the transaction last began.
- For each loss, the report names the first five stretches on the processor, and points to the
  timeline for the rest.
- A script is refused if a name is repeated, a deadline is before its arrival, a transaction has no
  steps, or a line has a control character other than a tab. Marks that change the direction of
  text count as control characters.
- A script is also refused for an unknown test, a bad number, an `endif` that's stray or has more on
  its line, an empty block, or an `if` that its transaction doesn't close. The last two name the line
  of the `if`, and of several that aren't closed, the first.
- A script is refused at any step on a key that's written after a `release` of it in the same
  transaction, even a second `release`, and even if a block might skip either.
- In `cost NUMBER #`, which no value may have, `cost` is a word of the value by itself, in lower case,
  and the number may have a sign and be of any size. A saved record that has it is kept, and can be read.
- A transaction needs no `end` line.
- A path that ends in `/.` names its folder, and messages spell it without the dot.
- Each run's clock starts at 0, and the records carry over.
- A run that's cut short isn't resumed. Its printed commits are saved, and perhaps one more, which
  `status` shows. Running the script again runs all of it again.
- A run stops if a commit can't be saved or its output can't be written.
- A damaged database is refused, even if its log has only lost its end. The exception is a loss at
  the end that takes only commits made since the count was last noted, which looks just like a crash.
- A run that committed anything notes the number of commits as it ends, even if it stops early. If
  it can't, it says so on standard error, and its exit code stays the same.
- A run opens its database before it waits for its turn. If the folder is moved or replaced from then
  on, the run stops with exit code 1, unless it has done its commits, and notes its count in the
  folder that it opened. It notes none if the log there no longer ends with its last commit.
- While a run has a database, other commands on it wait. A `show` or `status` reads the database that
  its path leads to when its turn comes.
- A run that's waiting only for `show`s and `status`es goes ahead of any that begin after it. When a
  run ends, the commands that waited for it go in no set order.
