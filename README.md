# Jumps a Level Allows

`jumps` tells the designer of a platform game whether the hero can reach each ledge and prize in a level, and how fair the jumps are. It measures a jump by the number of takeoff positions that it works from. It reports unreachable prizes, places with no way back, and the route to each prize whose hardest jump is the most forgiving.

## Checking a level
This level, [examples/gap.json](examples/gap.json), has a shore, an island with a door on it, and a gap between them.

```json
{
  "hero": {"width": 8, "height": 12},
  "gravity": 1,
  "run_speeds": [3],
  "jump_strengths": [5],
  "start": {"x": 0, "y": 0},
  "solids": [
    {"name": "shore", "x": 0, "y": -10, "width": 40, "height": 10},
    {"name": "island", "x": 70, "y": -10, "width": 40, "height": 10}
  ],
  "prizes": [{"name": "door", "x": 100, "y": 0, "width": 8, "height": 16}]
}
```

Build the program and check the level, from the top of this project:

```sh
stet release -o out/jumps
out/jumps check examples/gap.json
```

The second command prints this report:

```
From ledge 1 (shore), the hero can reach 2 of 2 ledges and 1 of 1 prize.
  Jump styles considered: run -3, +3 with jump 0, 5, and no steering in the air.

Reachable ledges, with the hardest jump on the best route to each:
  ledge 1 (shore)   x -7..39, y 0   start
  ledge 2 (island)  x 63..109, y 0  13 positions

Route to door, whose hardest jump works from 13 positions:
  run +3, jump 5  from x 27..39, y 0  13 positions  lands on ledge 2 (island)  <- hardest
  walk                                              touches door
```

So the hero can get to the door. It has to run right at speed 3, and jump with strength 5 from one of the 13 positions from x 27 to x 39. An interval includes both of its ends. A position is that of the hero's bottom left corner, so the ledge on the shore begins at x -7, where just one unit of the hero is over it.

A *jump style* is one running speed, one direction and one strength, which are held until the landing. `jump 0` is running off an edge, and `run 0` is jumping straight up.

A move that can't miss has `no timing` in place of a count. That's true of a walk, of running off an edge if it works wherever the hero's last stride falls, and of a jump straight up that works from the whole of its ledge, however short that is. A running jump always has a count.

There are two larger examples. [examples/cave.json](examples/cave.json) has unreachable prizes and a place with no way back, and its report is in [examples/cave.txt](examples/cave.txt). [examples/forge.json](examples/forge.json) has hazards and one-way solids, and its report is in [examples/forge.txt](examples/forge.txt).

## The short report
For a build log, give `check` the option `--brief`, before or after the level. `out/jumps check examples/cave.json --brief` prints:

```
The hero can reach 2 of 4 prizes.
  coin   only by dying
  crown  never touched
  key    2 positions
  door   19 positions
  Jump styles considered: run -3, 0, +3 with jump 0, 5, 8, and no steering in the air.
```

A prize's line gives the hardest jump on its best route, or why the hero can't have it. The worst come first: those that it can't have, then the rest from the fewest positions to the most, then those with `no timing`. The last line is only there if the hero can't have some prize. The exit code is the same as for the full report, and the other commands refuse the option.

## The other commands, and exit codes
- `out/jumps route examples/cave.json 6` shows the best route to ledge 6.
- `out/jumps list examples/cave.json 4` lists the jumps from ledge 4. With no number, it lists those from every ledge.
- `out/jumps replay examples/cave.json --x 176 --y 20 --run +3 --jump 8` plays one jump, frame by frame.

The exit code is 1 if `check` finds an unreachable prize or `route` finds no route, 2 for a bad level or command line, 101 if the output couldn't be written or the program failed, and otherwise 0. A place has no way back if the hero can get there from the start, and can't return. Such a place doesn't change the exit code, since many levels go only one way.

## Limits
- Each prize is judged alone, so neither `--brief` nor the exit code shows that a level can't be finished in one play. With a key in one pit and the exit in another, `check` reaches "2 of 2 prizes" and exits with 0. The full report does list what's lost in each place with no way back.
- A prize counts only if the hero then lands, so an exit over a pit is `only by dying`.
- The hero can't stop over a narrow hole and drop in. It only leaves a ledge in one of its jump styles, and those may all carry it across.
- A jump for a prize may land in a place with no way back, and its row doesn't say where it lands.
- The hero may take off from any position, even one between its strides. If your game only moves it by whole strides, a jump that works from fewer positions than a stride may be impossible.

## Writing a level
A level is a JSON file, or `-` for standard input. x grows to the right and **y grows upward**. The hero and every rectangle are placed by their bottom left corners. Numbers are whole, and at most a billion either way. For fractions of a pixel, use a smaller unit, such as 1/256 of one.

| Field | Value |
|-|-|
| `hero` | `width` and `height` |
| `gravity` | What the upward speed loses in each frame, at least 1 |
| `run_speeds` | Units per frame. Each is tried to the left and to the right. List 0 to allow standing jumps |
| `jump_strengths` | Upward speeds at takeoff, each at least 1 |
| `start` | `x` and `y`, where the hero has to be standing on a solid, and clear of every hazard |
| `solids` | Rectangles, with `x`, `y`, `width`, `height` and an optional `name`. With `"one_way": true`, the hero can jump up through one |
| `prizes` | Optional. Rectangles, each with a `name` of its own. Give the exit as one |
| `hazards` | Optional. Rectangles that kill, each with a `name`, which may repeat. They may overlap anything |

## The physics
The answers hold for a game that moves its hero like this. In each frame of a jump:

1. The hero moves sideways by its running speed, or until it meets an ordinary solid. It keeps that speed, so it goes on once it has cleared a wall.
2. It moves by its upward speed, or as far as it can if a solid is in the way. That speed is set to 0 only if a solid cuts the move short. If the whole move fits, and the hero's head just reaches a ceiling, it keeps its speed for that frame. A one-way solid only stops it on the way down, with its feet level with the top.
3. Gravity is subtracted from the upward speed. There's no limit on how fast it falls.
4. If a solid's top is directly under any part of the hero, it has landed, unless that's a one-way solid and the upward speed is still above 0. If it's below every solid, prize and hazard, it has fallen out of the level.

The hero dies at the first position where it overlaps a hazard, in step 1 or 2, and the flight ends there. Sharing an edge is safe. It can't stand where it would overlap one, so spikes cut a ledge as a wall does. `list` and `check` speak of dying for both a hazard and a fall, and `replay` says which.

It touches a prize by overlapping it anywhere along the way, up to and including where it dies. It can't steer in the air. A ledge is an unbroken row of positions where it can stand, and it can walk to any of them and take off at any speed, with no run-up. [NOTES.md](NOTES.md) has the other decisions.

## How long it takes
These times were measured for `check --brief` on four cores, with 27 jump styles. `route` makes the same search.

| Level | Seconds |
|-|-|
| 10,000 platforms, scattered | 1.5 |
| A zigzag climb of 10,000 platforms | 4 |
| The same between two walls, whether they're whole or made of 16-unit tiles | 3 |
| The same with those walls 1,280 units apart, and not 320 | 8 |
| A slanting climb of 10,000 platforms, where a miss falls a long way | 9 |
| A slanting descent of as many | 13 |
| A walled tower of 1,000 platforms, with 6,000 coins down its walls | 4 |
| A chute with a column of 10,000 coins, or 20,000, or 40,000 | 0.1, 0.2, 0.5 |

A slide down a straight wall costs little. Otherwise each frame is traced, down to the level's lowest solid, prize or hazard, so long flights are slow: with gravity 1, one solid a billion units down makes 1,000 platforms take 40 seconds, and a jump strength of ten million makes two take 10. A wide hazard ends the falls that reach it: with lava just under those 1,000 platforms, they take a tenth of a second. `check` prints each prize's whole route, which comes to 400 MB for a row of 3,000 platforms with a coin on each. With `--brief` that's 66 KB, though the search is the same, and takes as long.

## What's proved and what's tested
All of this is about the physics above, which src/rules.stet states one unit at a time. A player can walk along a ledge, and jump or run off it in one of the level's styles, with no steering in the air. The limits above apply here too, so nothing says that one play can collect every prize.

**These things are proved** for every level:
- The hero never passes through an ordinary solid, or down through the top of a one-way solid, at any speed. It stops at the first position that overlaps a hazard.
- No ledge, and no jump that's said to land, has the hero overlap a hazard. So no walk does, and no route to a ledge or a prize.
- A replay gives each frame once and in order, with the right position and just the prizes that are first touched in it. It ends in the right frame, and says truly whether the hero landed, died or fell out, and which hazard it died on.
- Every place where the hero can stand is on exactly one ledge. The hero can stand all along a ledge, and not just past either end.
- The jump styles that are tried are just those that the level allows.

**The next ones are proved, given two checks as the program runs.** It checks that each landing is on exactly one ledge, and it checks the answer of the route search, which isn't proved itself. If either check fails, it stops with an error.
- A jump works from every position of its takeoff interval, and not from the ledge's positions just beside it. Its number of positions is right, and so is whether it needs timing: a standing jump has a count just if it misses from somewhere on its ledge.
- No takeoff that works is left out, unless it lands on its own ledge or is for a prize that can be walked to from there.
- A ledge or a prize is called reachable if, and only if, a player can get to it from the start and survive. Any other prize is `only by dying` if a player can touch it, and `never touched` if not.
- Each route can be played from the start to its goal, its hardest jump is as stated, and no other route has a more forgiving one.
- The short report's list has each prize once, with the worst first and ties in the level's order.
- The places with no way back have just the ledges that a player can get to and can't return to the start from. Each place has just the ledges that can be reached from each other, and just the prizes that are lost there.

**The proofs don't cover** reading the level and the command line, or turning the answers into text and an exit code. Nor do they say that a run finishes, or that the two checks pass.

**These things are only tested,** on small random levels. Most are compared with a separate model, which plays every takeoff one unit at a time.
- The four commands print the right text, and exit with the right code. That includes the counts, which answer goes on which line, and naming the jump styles wherever something can't be reached.
- A printed row replays as printed, and the short report and the full one agree on each prize and on the exit code.
- Of two equally forgiving routes, the one that NOTES.md prefers is shown. Each part of a route, from the start, is the best route to where it ends.

Reading a level, the names of ledges, the order of `list`'s rows and the messages for bad input, with the hazard that they name, are tested by examples. test/lost_output.sh tries a full disk.

No speed is proved. test/large_levels.sh runs large levels and the largest numbers, and limits the time for towers and chutes. src/speed.tests limits the work for random deep shafts and for flights through many prizes.
