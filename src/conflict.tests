import ./script

fn job_with(deadline: Int, cost: Int) -> Job {
  Job(script.parse("transaction t arrives 0 deadline {deadline}\nwork cost {cost}")[0])
}

// The waiter has 4 ticks of work and a deadline of 20.
fn verdict(now: Ticks, holder_deadline: Int, holder_remaining: Int) -> Verdict {
  settle(job_with(20, 4), job_with(holder_deadline, holder_remaining), now)
}

test verdict {
  10, 99, 1 => :lend_urgency(16)
  10, 99, 6 => :lend_urgency(11)  // The holder's work just fits.
  11, 99, 6 => :abort_holder
  10, 99, 7 => :abort_holder
  16, 99, 1 => :abort_holder
  10, 21, 7 => :abort_holder
  10, 20, 7 => :lend_urgency(none)  // With the same deadline, the waiter isn't more urgent.
  10, 19, 7 => :lend_urgency(none)
}
