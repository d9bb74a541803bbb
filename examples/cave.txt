From ledge 2 (ground), the hero can reach 5 of 6 ledges and 2 of 4 prizes.
  Jump styles considered: run -3, 0, +3 with jump 0, 5, 8, and no steering in the air.

Unreachable prizes:
  coin   only by dying, as with run +3, jump 0 from x 109..111, y 10
  crown  never touched
  Jump styles considered: run -3, 0, +3 with jump 0, 5, 8, and no steering in the air.

Unreachable ledges:
  ledge 1 (west wall)  x -17..-1, y 120
  Jump styles considered: run -3, 0, +3 with jump 0, 5, 8, and no steering in the air.

Places with no way back to the start:
  ledge 5 (cellar)
    out of reach from there: key
  Jump styles considered: run -3, 0, +3 with jump 0, 5, 8, and no steering in the air.

Reachable ledges, with the hardest jump on the best route to each:
  ledge 2 (ground)  x 0..79, y 0       start
  ledge 3 (stump)   x 93..111, y 10    19 positions
  ledge 4 (cliff)   x 121..177, y 20   19 positions
  ledge 5 (cellar)  x 178..247, y -70  19 positions
  ledge 6 (perch)   x 215..241, y 48   2 positions

Route to key, whose hardest jump works from 2 positions:
  run +3, jump 8  from x 45..63, y 0     19 positions  lands on ledge 3 (stump)
  run +3, jump 8  from x 93..111, y 10   19 positions  lands on ledge 4 (cliff)
  run +3, jump 8  from x 176..177, y 20  2 positions   lands on ledge 6 (perch)  <- hardest
  walk                                                 touches key

Route to door, whose hardest jump works from 19 positions:
  run +3, jump 8  from x 45..63, y 0     19 positions  lands on ledge 3 (stump)   <- hardest
  run +3, jump 8  from x 93..111, y 10   19 positions  lands on ledge 4 (cliff)   <- hardest
  run +3, jump 0  from x 175..177, y 20  no timing     lands on ledge 5 (cellar)
  walk                                                 touches door
