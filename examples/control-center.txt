# A morning at the control center. A tick is whatever unit you like.

transaction reprice arrives 0 deadline 60
  set fare/UA17 199 cost 3
  add seats/UA17 20 cost 5

# Has time to wait for reprice, and lends it its urgency.
transaction quote arrives 2 deadline 12
  read fare/UA17 cost 2

transaction replan-gates arrives 12 deadline 32
  set gate/UA17 A1 cost 4
  set gate/UA23 A2 cost 10

# Can't wait, so it aborts replan-gates, which then runs out of time.
transaction gate-change arrives 16 deadline 22
  set gate/UA17 B22 cost 2
  set notice/UA17 Now boarding at B22 cost 2
