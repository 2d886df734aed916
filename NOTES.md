# Notes

## Open questions about the spec
None.

## Rules that must always hold
1. No transaction commits after its deadline.
2. A holder is aborted only for a more urgent waiter, and only when its remaining work exceeds that
   waiter's spare time.
3. A holder runs with the urgency of the most urgent transaction waiting on it, directly or
   indirectly.
4. A commit that was reported is never lost, and no transaction is ever saved in part.
5. The data ends up as if the committed transactions had run one at a time, and the others never.
6. Every missed deadline is explained: its causes add up to the time that it lost.
7. Every transaction ends exactly once, as committed, missed or failed. There's never a deadlock.
8. A step takes effect only if every `if` around it and every `expect` that ran before it was true,
   and no other transaction changes a tested key between the test and the commit.
9. A write guarded by `KEY is unchanged` never overwrites a change to KEY that another transaction
   committed after this one arrived.
10. Once the timeline says that a transaction has released a key, nobody waits for it or aborts it
    over that key, unless it begins again.
11. A run never changes any database but the one that it opened.
12. Readers that keep coming can't keep a waiting run out.
13. Every `release` that ends while its key is held prints exactly one line, which truly says whether
    the lock was let go.

## Other rules
These are the rules that neither SPEC.md nor README.md gives.

### The processor
- There's one processor, and a more urgent arrival takes it even in the middle of a step.
- Each run's clock starts at 0. Aborts and commits take no time, and a commit exactly at the deadline
  is on time.
- Within a tick, a release comes first, then a commit, then arrivals, then drops, and then lock
  conflicts. Arrivals go most urgent first, and drops go least spare time first.
- A transaction is dropped at the first tick at which its remaining work no longer fits.

### Locks
- Readers share a lock, and a test locks its key as `read` does. A key that any of a transaction's
  steps would change, even a skipped one, is locked for writing at its first use.
- Deadlocks are avoided, and never broken by an abort. If taking a free lock would make a deadlock
  certain, the transaction meets the lock that it would be stuck on now, not later. That counts every
  step that isn't yet done or skipped, even one in a block that may turn out to be skipped.
- A conflict is settled when the waiter would get the processor, and again for as long as it waits, so
  a wait can become an abort once the spare time has shrunk.
- In a chain of waiters, each holder is compared with the transaction that waits directly on it, and
  is only aborted if that waiter's own deadline is earlier. A borrowed urgency gets a transaction the
  processor, but no right to abort others.
- An aborted transaction gives up its locks, and begins again with every step, even those that it had
  skipped. It keeps its arrival and its deadline.

### Steps
- A transaction that skips all that it has left commits at once.
- For `is unchanged`, a write is a change even if it left the same value. A commit in the tick of the
  arrival came before the arrival.
- An `add` fails its transaction if the value, or the sum, isn't a 64-bit whole number. A transaction
  that fails, at an `add` or an `expect`, isn't tried again and doesn't count as a miss.
- A `release` takes no lock. Until its step ends, the key counts as held, in a conflict and in avoiding
  deadlocks, and a conflict goes by all of the holder's remaining work. In deciding whether the lock is
  kept, a skipped step has changed and tested nothing, and a false `if` has tested its key.

### Refused scripts
- A script is refused for any of these:
  - a repeated name, a deadline before its arrival, or a transaction with no steps
  - an unknown test or a bad number
  - a control character other than a tab, or a mark that changes the direction of text
  - an `endif` that's stray or has more on its line
  - an empty block, or an `if` that its transaction doesn't close. The message names the line of the
    `if`, and of several that aren't closed, the first
  - a step on a key after a `release` of it, even if a block might skip either
- In the `cost NUMBER #` that no value may have, `cost` is a word by itself, in lower case, and the
  number may have a sign and be of any size. The rule is only for scripts, so a saved record may have it.

### The output
- A transaction's readings and skips are printed when it commits, in step order, and not otherwise.
- If a holder releases the key that a lock was met early over, and has another in the waiter's way,
  the timeline and the report show a new wait for that one.
- In the report, undone work counts only ticks that really ran, and the gain from skipping counts only
  what was skipped since the transaction last began.
- For each loss, the report names the first five stretches on the processor, and points to the
  timeline for the rest.

### The database
- A path that ends in `/.` names its folder, and messages spell it without the dot.
- A run that's cut short isn't resumed. Its printed commits are saved, and perhaps one more, which
  `status` shows. Running the script again runs all of it again.
- A run only notes the commit count if it committed something, and the log still ends with its last
  commit. If it committed and can't note the count, it says so on standard error, and its exit code
  stays the same.
- A run opens its folder before it waits for other commands. A move or a replacement from then on stops
  it with exit code 1, unless it has done its commits, and it notes its count in the folder that it
  opened. A `show` or `status` reads the database that its path leads to when its wait ends.
- When a run ends, the commands that waited for it go in no set order.
