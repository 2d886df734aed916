import ./script

fn rebooking() -> Job {
  source = "transaction rebook arrives 2 deadline 10\nset gate B22 cost 3\nread gate cost 2"
  Job(script.parse(source)[0])
}

test "spare time is what's left before the deadline after the remaining work" {
  var job = rebooking()
  expect (job.latest_start(), job.spare(2), job.spare(5), job.spare(6)) == (5, 3, 0, -1)
  job.work(2, Map(), History())
  expect (job.latest_start(), job.spare(4)) == (7, 3)
}

test "a step takes effect with its last tick" {
  var job = rebooking()
  job.work(2, Map(), History())
  expect job.draft.changes.is_empty() and job.step_index == 0
  job.work(1, Map(), History())
  expect job.draft.changes.has("gate") and job.step_index == 1
  job.work(2, Map(), History())
  expect job.remaining == 0 and job.take_draft().remarks.size == 1
}

test "a restart leaves nothing of the work so far" {
  var job = rebooking()
  job.work(3, Map(), History())
  job.work(1, Map(), History())
  job.restart()
  fresh = rebooking()
  expect job.plan == fresh.plan and job.draft == fresh.draft and job.step_index == fresh.step_index
  expect job.step_remaining == fresh.step_remaining and job.remaining == fresh.remaining
}
