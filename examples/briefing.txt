# A crew briefing that lets go of a gate once it has read it, so a gate change needn't abort it.
transaction briefing arrives 0 deadline 18
  read gate/UA17 cost 1
  release gate/UA17 cost 1
  work cost 10

transaction gate-change arrives 8 deadline 12
  set gate/UA17 B22 cost 2
