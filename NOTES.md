# Notes

## Open questions about the spec
- **What about deadlocks?** The spec doesn't say, and aborting a victim would break rule 2. Since a
  script gives every step in advance, the engine avoids them: if taking a free lock would make a
  deadlock certain, the transaction meets the lock that it would be stuck on now, not later.
- **Whose spare time counts in a chain of waiters?** Each holder is compared with the transaction
  that waits directly on it, and is only aborted if that waiter's own deadline is earlier. A borrowed
  urgency gets a transaction the processor, but no right to abort others.
- **Is a commit exactly at the deadline late?** It's taken to be on time.

## Rules that must always hold
1. No transaction commits after its deadline.
2. A holder is aborted only for a more urgent waiter, and only when its remaining work exceeds that
   waiter's spare time.
3. A holder runs with the urgency of the most urgent transaction waiting on it, directly or
   indirectly.
4. A commit that was reported is never lost, and no transaction is ever saved in part.
5. The data ends up as if the committed transactions had run one at a time, and the others never.
6. Every missed deadline is explained: its causes add up to the time that it lost.
