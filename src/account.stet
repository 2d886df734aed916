// Where one transaction's time has gone since it arrived.
import ./engine { Conflict }
import ./locks { Obstacle }
import ./script { Ticks }

pub type Cause =
  | outranked         // More urgent work had the processor.
  | waited(Obstacle)  // It was its turn, but a lock was in the way.
  | undone(Conflict)  // It was aborted, and the work that it had done was thrown away.

// `ticks` that brought it no nearer to committing. Lost time ends at `until`, and lost work was
// thrown away then.
pub data Loss { ticks: Ticks, until: Ticks, cause: Cause }

// `progress` is the work done since its last abort.
pub type Account {
  pub readonly arrival: Ticks,
  pub readonly until: Ticks,
  pub readonly progress: Ticks = 0,
  pub readonly losses: List<Loss> = [],
}
  // Every tick is counted exactly once.
  claim @progress + @losses.sum(loss => loss.ticks) == @until - @arrival

pub fn Account.new(arrival: Ticks) -> Account { Account { arrival, until: arrival } }

// The processor is never idle while a transaction is live, so any time in which it neither ran nor
// passed its turn on went to more urgent work.
pub fn Account.catch_up(edit self, now: Ticks) {
  claim @until == now

  if now != @until { @lose_time(now - @until, :outranked) }
}

pub fn Account.ran(edit self, start: Ticks, ticks: Ticks) {
  @catch_up(start)
  @progress += ticks
  @until += ticks
}

pub fn Account.waited(edit self, start: Ticks, ticks: Ticks, obstacle: Obstacle) {
  @catch_up(start)
  @lose_time(ticks, :waited(obstacle))
}

pub fn Account.aborted(edit self, now: Ticks, conflict: Conflict) {
  @catch_up(now)
  @losses.push(Loss { ticks: @progress, until: now, cause: :undone(conflict) })
  @progress = 0
}

// Adds to the last loss if this one only carries it on.
fn Account.lose_time(edit self, ticks: Ticks, take cause: Cause) {
  if edit @losses.last() is some(last) and last.until == @until and last.cause == cause {
    last.ticks += ticks
    last.until += ticks
  } else {
    @losses.push(Loss { ticks, until: @until + ticks, cause })
  }

  @until += ticks
}
