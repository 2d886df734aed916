# Notes

## Open questions about the spec
- **What about deadlocks?** The spec doesn't say, and aborting a victim would break rule 2. Since a
  script gives every step in advance, the engine avoids them: if taking a free lock would make a
  deadlock certain, the transaction meets the lock that it would be stuck on now, not later.
- **Whose spare time counts in a chain of waiters?** Each holder is compared with the transaction
  that waits directly on it, and is only aborted if that waiter's own deadline is earlier. A borrowed
  urgency gets a transaction the processor, but no right to abort others.
- **Is a commit exactly at the deadline late?** It's taken to be on time.
- **Should a transaction need an `end` line?** Today it doesn't, so a script that's cut off between
  lines, as when the program that pipes it in dies, still runs. Its last transaction commits with
  only the steps that came. An `end` line would catch that, but every script would have to change.
- **Should the count be noted after every commit?** Today it's once a run, so if a run is killed and
  its log then loses its end, older records are shown with no warning. Noting it each time would
  close that gap, for about three times the syncs.

## Rules that must always hold
1. No transaction commits after its deadline.
2. A holder is aborted only for a more urgent waiter, and only when its remaining work exceeds that
   waiter's spare time.
3. A holder runs with the urgency of the most urgent transaction waiting on it, directly or
   indirectly.
4. A commit that was reported is never lost, and no transaction is ever saved in part.
5. The data ends up as if the committed transactions had run one at a time, and the others never.
6. Every missed deadline is explained: its causes add up to the time that it lost.
7. Every transaction ends exactly once, as committed, missed or failed. There's never a deadlock.

## Other rules
- There's one processor, and a more urgent arrival takes it even in the middle of a step.
- Equal deadlines go by arrival, and then by the script's order. Neither may abort the other.
- Within a tick, a commit comes first, then arrivals, then drops, and then lock conflicts.
  Arrivals go most urgent first, and drops go least spare time first.
- Readers share a lock. A key that a transaction will write is locked for writing at its first use.
  Locks are kept until the transaction ends or is aborted.
- A writer meets several readers one at a time, the most urgent first.
- A conflict is settled when the waiter's turn comes, and again for as long as it waits, so a wait
  can turn into an abort once the spare time has shrunk.
- An aborted transaction begins again from its first step, with the same deadline. Aborts and
  commits take no time.
- A transaction is dropped at the first tick at which it can't meet its deadline.
- An `add` on a value that isn't a 64-bit whole number, or whose sum isn't, fails its transaction.
  It changes nothing, isn't tried again, and doesn't count as a miss.
- A transaction's readings are printed when it commits, and not otherwise.
- For each loss, the report names the first five stretches on the processor, and points to the
  timeline for the rest.
- A script is refused if a name is repeated, a deadline is before its arrival, a transaction has no
  steps, or a line has a control character other than a tab. Marks that change the direction of
  text count as control characters.
- Each run's clock starts at 0, and the records carry over.
- A run that's cut short isn't resumed. Its printed commits are saved, and perhaps one more, which
  `status` shows. Running the script again runs all of it again.
- A run stops if a commit can't be saved or its output can't be written.
- A damaged database is refused, even if its log has only lost its end. The exception is a loss at
  the end that takes only commits made since the count was last noted, which looks just like a crash.
- A run that committed anything notes the number of commits as it ends, even if it stops early. If
  it can't, it says so on standard error, and its exit code stays the same.
- While a run has a database, other commands on it wait.
