type StepIndex = Int where 0 <= it < 6

fn until(last_step: Size) -> Reason { Reason { last_step, key: proof_only("") } }

test "a key is named just if one is still needed, and a new key doesn't displace it" (
  first: StepIndex,
  others: List<(StepIndex, StepIndex)>,
) {
  var reasons = Reasons(until(first)), added: List<Size> = [first]
  holder_releases = each(false, true)
  for (last_step, step_index) in others {
    named = reasons.at(step_index)?.last_step
    reasons.add(until(last_step), step_index, holder_releases)
    added.push(last_step)
    expect named is none or reasons.at(step_index)?.last_step == named
    for at in 0..7 {
      needed = added.filter(last => last >= at)
      expect if reasons.at(at) is some(reason) {
        needed.has(reason.last_step)
      } else {
        needed.is_empty()
      }
    }
  }
}

test "as keys come and go, the named one only changes when it goes" (
  first: StepIndex,
  toggled: List<StepIndex>,
  step_index: StepIndex,
) {
  var reasons = Reasons(until(first)), held: List<Size> = [first]
  for last_step in toggled {
    named = reasons.at(step_index)?.last_step
    if held.has(last_step) {
      held.retain(other => other != last_step)
      expect reasons.remove(last_step) == not held.is_empty()
      if held.is_empty() { return }
    } else {
      held.push(last_step)
      reasons.add(until(last_step), step_index, true)
    }

    expect named is none or named == last_step or reasons.at(step_index)?.last_step == named
    expect held.has(reasons.first.last_step) and held.max() == reasons.last.last_step
  }
}
