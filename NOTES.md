# Notes

## Rules that must always hold
1. A listed jump lands where it says, from every one of its takeoff positions, when I replay it frame by frame.
2. The hero never passes through an ordinary solid, nor down through the top of a one-way solid, however thin it is and however fast the hero goes.
3. A takeoff interval is exact: one unit outside it the jump misses, and no working takeoff is left out.
4. A ledge or a prize is called unreachable, or a place is said to have no way back, only if no chain of moves that the hero survives does it.
5. Whenever I'm told that something can't be reached, I'm told which jump styles were considered.
6. No route has a hardest jump that's more forgiving than the one on the route that I'm shown.
7. No ledge, walk, route or jump that's said to land ever has the hero overlap a hazard, however thin it is and however fast the hero goes.
8. The short report and the full one never disagree on a prize, on its hardest jump, or on the exit code.

## Other rules that a user would notice
- A jump is as forgiving as the number of takeoff positions in one unbroken interval, so two intervals with a miss between them are two jumps. A walk and every jump with `no timing` tie, and rank above any jump that has a count.
- Intervals are split by whether the hero survives, and not by how it dies. So a hazard and a fall share an interval. A standing jump that touches a prize from all of its ledge, but only survives from some of it, is split into parts that each have a count.
- A route leads from the start to one prize or one ledge, and each part of it that begins at the start is the best route to where that part ends. So it may be long, if that eases an earlier jump. Ties go to fewer moves, then to the more forgiving last move, then to the slower one, and then to the weaker one, whichever ledge it leaves from and whichever way it runs. A walk is the slowest of all.
- A fall or a report may be of any length.
- Ledges are numbered from 1, by their left ends and then upward. A ledge takes the name of the first named solid whose top is under it and at its height, in the level's order.
- Solids with a gap too narrow to fall through make one ledge, whether they're ordinary or one-way. A low ceiling cuts a ledge in two, as a wall does. The top of a boundary wall is a ledge too, so it's usually listed as unreachable.
- A start or a replay's takeoff that overlaps a hazard is refused by the hazard's name, even if it's also in a solid or in the air. There, and at a death, the hazard that's named is the first in the level's order.
- In the short report, all the prizes that the hero can't have count as tied. The second column begins two spaces after the longest name, measured in terminal columns as in the other tables.
- `list` leaves out landings on the ledge that the jump began on, and jumps for a prize that can be walked to from that ledge.
- `replay` takes any speed and strength, even one that the level doesn't list.
- A level with an unknown field is refused.
