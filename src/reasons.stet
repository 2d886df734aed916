// Why one transaction is behind another: the keys that the other holds, and that it has a step for.
//
// It only needs a key until it's past its last step on it, which a skip can bring about. Two keys
// are enough to answer for any step, so neither a skip nor an abort has to work anything out again.

// A key is known by the index of the last step on it, which is cheaper to keep than its text.
pub data Reason { last_step: Size, key: ProofOnly<Text> }

// `first` is the one to name while it's needed, and `last` is the one that's needed longest.
pub type Reasons { pub readonly first: Reason, pub readonly last: Reason }
  claim @first.last_step <= @last.last_step

pub fn Reasons.new(reason: Reason) -> Reasons { Reasons { first: reason, last: reason } }

// Returns a key that it still needs at this step, if there is one.
pub fn Reasons.at(self, step_index: Size) -> Reason? {
  if step_index > @last.last_step { return none }
  if step_index <= @first.last_step { @first } else { @last }
}

// It doesn't change the key that's named at this step, since that would look like a new wait.
pub fn Reasons.add(edit self, reason: Reason, step_index: Size) {
  if reason.last_step <= @last.last_step { return }
  if @first.last_step < step_index { @first = @last }
  @last = reason
}
