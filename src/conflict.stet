// Settles a conflict between a transaction that needs a lock and one that holds it.
import ./job { Job }
import ./script { Ticks }

// A waiter's spare time shrinks while a holder that's itself waiting gets nothing done, so a
// verdict to wait may run out. `review_at` is the time when it would.
pub type Verdict = abort_holder | lend_urgency(review_at: Int?)

pub fn settle(waiter: Job, holder: Job, now: Ticks) -> Verdict {
  proved require now + waiter.remaining <= waiter.plan.deadline
  claim never panics

  // The rule, in the spec's words.
  claim (result is :abort_holder)
    == (waiter.plan.deadline < holder.plan.deadline
      and holder.remaining > waiter.plan.deadline - now - waiter.remaining)

  // Urgent work is only told to wait if both can finish by its deadline.
  claim if result is :lend_urgency(_) and waiter.plan.deadline < holder.plan.deadline {
    now + holder.remaining + waiter.remaining <= waiter.plan.deadline
  }

  // Nor is it left waiting until it's too late.
  claim if result is :lend_urgency(review_at)
      and waiter.plan.deadline < holder.plan.deadline
      and holder.remaining > 0 {
    review_at is some(time) and now < time and time + waiter.remaining <= waiter.plan.deadline
  }

  if waiter.plan.deadline >= holder.plan.deadline { return :lend_urgency(none) }
  if holder.remaining > waiter.spare(now) { return :abort_holder }
  :lend_urgency(waiter.latest_start() - holder.remaining + 1)
}
