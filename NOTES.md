# Notes

## Open questions about the spec
SPEC.md is a short brief. These are the answers that the program goes by until the owner gives others.

- **What does a bump do?** A wall or a ceiling stops the hero along that axis, and the jump goes on, as in most platform games. Throwing such jumps away would call places unreachable that players can reach.
- **Can the hero steer in the air?** No. A jump style is one running speed, one direction and one strength, held until the landing. Running off an edge is a style too, with strength 0.
- **Does a speed need a run-up?** No. The hero can walk to any position of a ledge, and take off from it in any style.
- **What makes a jump forgiving?** The number of takeoff positions in one unbroken interval. Two intervals with a miss between them are two jumps, since a player can only aim at one.
- **Where does a route lead?** From the start to each prize, and to each ledge. A level's exit is given as a prize. No route tries to collect several prizes.
- **Does one play have to collect every prize?** No. With a key in one pit and the exit in another, `check` reaches "2 of 2 prizes" and exits with 0, and only the places with no way back show that one costs the other. The alternative is to name the exit, and fail a level where a prize puts it out of reach.
- **Should a route be short?** Not if that makes an earlier part of it harder. A route can take 97 moves, to ease its first jump from 37 positions to 42, when its hardest jump has 12 either way and two moves would do. The alternative is the fewest moves that keep the same hardest jump.
- **How long may a fall or a report be?** Any length. Each miss is traced to the bottom of the level, and each route is printed whole, so README.md's slow cases are allowed. The alternatives are a depth in the level at which a fall is fatal, and routes that refer to earlier ones.
- **Back to where?** A place has no way back if the hero can get there from the start, and can't return to the start.
- **Does a prize count if the hero dies for it?** No. It's reported apart from those that can't be touched at all.

## Rules that must always hold
1. A listed jump lands where it says, from every one of its takeoff positions, when I replay it frame by frame.
2. The hero never passes through a wall, a ceiling or a floor, however thin it is and however fast the hero goes.
3. A takeoff interval is exact: one unit outside it the jump misses, and no working takeoff is left out.
4. A ledge or a prize is called unreachable, or a place is said to have no way back, only if no chain of jumps does it.
5. Whenever I'm told that something can't be reached, I'm told which jump styles were considered.
6. No route has a hardest jump that's more forgiving than the one on the route that I'm shown.

## Other rules that a user would notice
- Ledges are numbered from 1, by their left ends and then upward. A ledge takes the name of the first named solid under it, in the level's order.
- Solids with a gap too narrow to fall through make one ledge. A wall or a low ceiling cuts a ledge in two. The top of a boundary wall is a ledge like any other, so it's usually listed as unreachable.
- Walking, and a drop that needs no timing, rank as more forgiving than any jump.
- Each part of a route that begins at the start is the best route to where that part ends. Ties go to fewer moves, then to the more forgiving last move, then to the slower one, and then to the weaker one, whichever ledge it leaves from and whichever way it runs. A walk is the slowest of all.
- A prize in the air counts if the jump lands anywhere, even in a place with no way back.
- Ledges with no way back are grouped into one place if each can be reached from the others. Such a place doesn't change the exit code, since many levels go only one way.
- `list` leaves out landings on the ledge that the jump began on, and jumps for a prize that can be walked to from that ledge.
- `replay` takes any speed and strength, even one that the level doesn't list.
- A level with an unknown field is refused.
