# Notes

## Open questions about the spec
None.

## Rules that must always hold
1. A listed jump lands where it says, from every one of its takeoff positions, when I replay it frame by frame.
2. The hero never passes through an ordinary solid, nor down through the top of a one-way solid, however thin it is and however fast the hero goes.
3. A takeoff interval is exact: one unit outside it the jump misses, and no working takeoff is left out.
4. A ledge or a prize is called unreachable, or a place is said to have no way back, only if no chain of moves that the hero survives does it.
5. Whenever I'm told that something can't be reached, I'm told which jump styles were considered.
6. No route has a hardest jump that's more forgiving than the one on the route that I'm shown.
7. No ledge, walk, route or jump that's said to land ever has the hero overlap a hazard, however thin it is and however fast the hero goes.
8. The short report and the full one never disagree on a prize, on its hardest jump, or on the exit code.

## Other rules that a user would notice
- A jump style is one running speed, one direction and one strength, held until the landing. Running off an edge is a style too, with strength 0. No speed needs a run-up.
- A jump is as forgiving as the number of takeoff positions in one unbroken interval. Two intervals with a miss between them are two jumps.
- A route leads from the start to one prize or one ledge. No play has to collect every prize: with a key in one pit and the exit in another, `check` reaches "2 of 2 prizes" and exits with 0.
- A route may be long, if that eases an earlier jump. Each is printed whole, and a fall or a report may be of any length.
- A place has no way back if the hero can get there from the start, and can't return to the start.
- The hero dies at the first position where it overlaps a hazard, on either leg of a frame, and lands nowhere. Sharing an edge is safe. It has fallen out only when it's below every solid, prize and hazard.
- A prize that the hero dies for doesn't count, and is reported apart from those that can't be touched at all. That includes one that's touched at the position of death. A hazard and a fall are one outcome, "dies", and share takeoff intervals.
- A start or a replay's takeoff that overlaps a hazard is refused by the hazard's name, even if it's also in a solid or in the air. There, and at a death, the hazard that's named is the first in the level's order.
- A one-way solid stops only a hero that's moving down onto its top, and can't be dropped through. A hero that ends a frame on its top has landed only if its upward speed, after that frame's gravity, is 0 or less.
- Ledges are numbered from 1, by their left ends and then upward. A ledge takes the name of the first named solid whose top is under it and at its height, in the level's order.
- Solids with a gap too narrow to fall through make one ledge, whether they're ordinary or one-way. A wall, a low ceiling or a hazard cuts a ledge in two, and a one-way solid never does. The top of a boundary wall is a ledge like any other, so it's usually listed as unreachable.
- Walking, and a drop or a standing jump with `no timing`, all tie, and rank as more forgiving than any jump that has a count.
- A standing jump that touches a prize from all of its ledge, but only survives from some of it, is split by that outcome, and each part has a count.
- Each part of a route that begins at the start is the best route to where that part ends. Ties go to fewer moves, then to the more forgiving last move, then to the slower one, and then to the weaker one, whichever ledge it leaves from and whichever way it runs. A walk is the slowest of all.
- A prize in the air counts if the jump lands anywhere, even in a place with no way back.
- Ledges with no way back are grouped into one place if each can be reached from the others. Such a place doesn't change the exit code, since many levels go only one way.
- In the short report, prizes that tie keep the level's order, and all that the hero can't have count as tied. Its second column begins two spaces after the longest name, measured in terminal columns as in the other tables.
- `list` leaves out landings on the ledge that the jump began on, and jumps for a prize that can be walked to from that ledge.
- `replay` takes any speed and strength, even one that the level doesn't list.
- A level with an unknown field is refused.
