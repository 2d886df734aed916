type StepIndex = Int where 0 <= it < 6

fn until(last_step: Size) -> Reason { Reason { last_step, key: proof_only("") } }

test "a key is named just if one is still needed, and a new key doesn't displace it" (
  first: StepIndex,
  others: List<(StepIndex, StepIndex)>,
) {
  var reasons = Reasons(until(first)), added: List<Size> = [first]
  for (last_step, step_index) in others {
    named = reasons.at(step_index)?.last_step
    reasons.add(until(last_step), step_index)
    added.push(last_step)
    expect named is none or reasons.at(step_index)?.last_step == named
    for at in 0..7 {
      needed = added.filter(last => last >= at)
      expect if reasons.at(at) is some(reason) {
        needed.has(reason.last_step)
      } else {
        needed.is_empty()
      }
    }
  }
}
