// Why one transaction is behind another: the keys that the other holds, and that it has a step for.
//
// It only needs a key until it's past its last step on it, which a skip can bring about. Two keys
// are enough to answer for any step, so neither a skip nor an abort has to work anything out again.
// The other keys are only kept if the holder may release those two.
import sorted { SortedMap }

// A key is known by the index of the last step on it, which is cheaper to keep than its text.
pub data Reason { last_step: Size, key: ProofOnly<Text> }

// `first` is the one to name while it's needed, and `last` is the one that's needed longest.
// `reserves` has those that could take the place of `last`, by their last steps. It's boxed since
// most have none.
pub type Reasons {
  pub readonly first: Reason,
  pub readonly last: Reason,
  reserves: Box<SortedMap<Int, Reason>>? = none,
}
  claim @first.last_step <= @last.last_step
  claim if @reserves is some(reserves) { reserves.value.is_valid() }
  claim every step: Int {
    if @reserve_at(step) is some(reason) { reason.last_step == step < @last.last_step }
  }

spec fn Reasons.reserve_at(self, last_step: Int) -> Reason? { (try @reserves).value.get(last_step) }

// The one with this last step, if it's `last` or in reserve.
pub spec fn Reasons.get(self, last_step: Int) -> Reason? {
  if last_step == @last.last_step { @last } else { @reserve_at(last_step) }
}

pub fn Reasons.new(reason: Reason) -> Reasons { Reasons { first: reason, last: reason } }

// Returns a key that it still needs at this step, if there is one.
pub fn Reasons.at(self, step_index: Size) -> Reason? {
  if step_index > @last.last_step { return none }
  if step_index <= @first.last_step { @first } else { @last }
}

// It doesn't change the key that's named at this step, since that would look like a new wait.
pub fn Reasons.add(edit self, reason: Reason, step_index: Size, holder_releases: Bool) {
  claim never panics except [sorted.SortedMap.count_one_more]
  claim @last.last_step == max(old @last.last_step, reason.last_step)
  claim identical(@first, old @first) or identical(@first, old @last)
  claim every step: Int {
    is_new = step == reason.last_step and step != old @last.last_step
    expected = if is_new { some(reason) } else { (old self).get(step) }
    identical(@get(step), expected)
      or (not holder_releases
        and (@get(step) is none or identical(@get(step), (old self).get(step))))
  }

  if reason.last_step <= @last.last_step {
    if holder_releases and reason.last_step < @last.last_step { @reserve(reason) }
    return
  }

  replaced = @last
  if @first.last_step < step_index { @first = replaced }
  @last = reason
  if holder_releases { @reserve(replaced) }
}

fn Reasons.reserve(edit self, reason: Reason) {
  proved require reason.last_step < @last.last_step
  claim never panics except [sorted.SortedMap.count_one_more]
  claim every step: Int {
    identical(
      @reserve_at(step),
      if step == reason.last_step { some(reason) } else { (old self).reserve_at(step) },
    )
  }

  if @reserves is none { @reserves = Box.of(SortedMap.new()) }
  if edit @reserves is some(reserves) { _ = reserves.value.put(reason.last_step, reason) }
}

// Takes out a key that the holder has released. Returns false if that was the only one, so that
// there's no reason left. The key that's named only changes if it's this one.
pub fn Reasons.remove(edit self, last_step: Size) -> Bool {
  proved require identical(@get(@first.last_step), some(@first))
  claim never panics
  claim identical(@get(@first.last_step), some(@first)) and @last.last_step <= old @last.last_step
  claim result
    or (last_step == old @last.last_step
      and every step: Int { step == last_step or (old self).get(step) is none })
  claim every step: Int {
    identical(@get(step), if result and step == last_step { none } else { (old self).get(step) })
  }

  edit reserves = @reserves else return last_step != @last.last_step
  if last_step == @last.last_step {
    spec before = reserves.value
    next = reserves.value.pop_last() else return false
    prove identical(before.get(next.key), some(next.value))
    prove every step: Int {
      if before.has(step) { step <= next.key }
    }

    prove every step: Int {
      identical(reserves.value.get(step), if step == next.key { none } else { before.get(step) })
    }

    @last = next.value
  } else {
    _ = reserves.value.remove(last_step)
  }

  if @first.last_step == last_step { @first = @last }
  true
}
