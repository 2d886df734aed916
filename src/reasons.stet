// Why one transaction is behind another: the keys that the other holds, and that it has a step for.
//
// It only needs a key until it's past its last step on it, which a skip can bring about. Two keys
// are enough to answer for any step, so neither a skip nor an abort has to work anything out again.
// The other keys are only kept if the holder may release those two.
import sorted { SortedMap }

// A key is known by the index of the last step on it, which is cheaper to keep than its text.
pub data Reason { last_step: Size, key: ProofOnly<Text> }

// `first` is the one to name while it's needed, and `last` is the one that's needed longest.
// `reserves` has those that could take the place of `last`, by their last steps. It's boxed since
// most have none.
pub type Reasons {
  pub readonly first: Reason,
  pub readonly last: Reason,
  reserves: Box<SortedMap<Int, Reason>>? = none,
}
  claim @first.last_step <= @last.last_step

pub fn Reasons.new(reason: Reason) -> Reasons { Reasons { first: reason, last: reason } }

// Returns a key that it still needs at this step, if there is one.
pub fn Reasons.at(self, step_index: Size) -> Reason? {
  if step_index > @last.last_step { return none }
  if step_index <= @first.last_step { @first } else { @last }
}

// It doesn't change the key that's named at this step, since that would look like a new wait.
pub fn Reasons.add(edit self, reason: Reason, step_index: Size, holder_releases: Bool) {
  if reason.last_step <= @last.last_step {
    if holder_releases and reason.last_step < @last.last_step { @reserve(reason) }
    return
  }

  replaced = @last
  if @first.last_step < step_index { @first = replaced }
  @last = reason
  if holder_releases { @reserve(replaced) }
}

fn Reasons.reserve(edit self, reason: Reason) {
  if @reserves is none { @reserves = Box.of(SortedMap.new()) }
  if edit @reserves is some(reserves) { _ = reserves.value.put(reason.last_step, reason) }
}

// Takes out a key that the holder has released. Returns false if that was the only one, so that
// there's no reason left. The key that's named only changes if it's this one.
pub fn Reasons.remove(edit self, last_step: Size) -> Bool {
  edit reserves = @reserves else return last_step != @last.last_step
  if last_step == @last.last_step {
    @last = (reserves.value.pop_last() else return false).value
  } else {
    _ = reserves.value.remove(last_step)
  }

  if @first.last_step == last_step { @first = @last }
  true
}
