From ledge 1 (ground), the hero can reach 5 of 5 ledges and 2 of 3 prizes.
  Jump styles considered: run -2, 0, +2 with jump 0, 4, and no steering in the air.

Unreachable prizes:
  gem  only by dying, as with run -2, jump 0 from x 29..30, y 0
  Jump styles considered: run -2, 0, +2 with jump 0, 4, and no steering in the air.

Reachable ledges, with the hardest jump on the best route to each:
  ledge 1 (ground)  x -1..13, y 0   start
  ledge 2 (plank)   x 3..13, y 8    11 positions
  ledge 3 (bridge)  x 21..28, y 12  10 positions
  ledge 4 (cellar)  x 29..49, y 0   5 positions
  ledge 5 (bridge)  x 32..41, y 12  3 positions

Route to key, whose hardest jump works from 3 positions:
  run 0, jump 4   from x 3..13, y 0    11 positions  lands on ledge 2 (plank)
  run +2, jump 4  from x 3..12, y 8    10 positions  lands on ledge 3 (bridge)
  run +2, jump 4  from x 21..23, y 12  3 positions   lands on ledge 5 (bridge)  <- hardest
  walk                                               touches key

Route to door, whose hardest jump works from 5 positions:
  run +2, jump 4  from x 9..13, y 0  5 positions  lands on ledge 4 (cellar)  <- hardest
  walk                                            touches door
