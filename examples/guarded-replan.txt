# A bulk edit that leaves newer changes alone, and a gate change that refuses a stand that's taken.

transaction replan arrives 0 deadline 40
  work cost 3
  if gate/UA17 is unchanged cost 1
    set gate/UA17 C1 cost 2
    set stand/C1 UA17 cost 2
  endif
  if gate/UA9 is unchanged cost 1
    set gate/UA9 C2 cost 2
    set stand/C2 UA9 cost 2
  endif

transaction gate-change arrives 1 deadline 8
  expect stand/B22 is missing cost 1
  set stand/B22 UA17 cost 1
  set gate/UA17 B22 cost 1
