# Jumps a Level Allows

`jumps` works out which ledges and prizes a platform game's hero can reach, and how many takeoff positions make each jump succeed. It reports unreachable prizes, places with no way back, and the route to each prize whose hardest jump is the most forgiving.

Build it with `stet release -o out/jumps`, and then:

    out/jumps check examples/cave.json      # the whole report, as in examples/cave.txt
    out/jumps check examples/cave.json --brief    # just a line for each prize
    out/jumps route examples/cave.json 6    # the best route to ledge 6
    out/jumps list examples/cave.json 4     # every jump from ledge 4, or with no number from all
    out/jumps replay examples/cave.json --x 176 --y 20 --run +3 --jump 8    # frame by frame
    out/jumps check examples/forge.json     # with hazards and one-way solids, as in examples/forge.txt

The `route` command there prints:

    Route to ledge 6 (perch), whose hardest jump works from 2 positions:
      run +3, jump 8  from x 45..63, y 0     19 positions  lands on ledge 3 (stump)
      run +3, jump 8  from x 93..111, y 10   19 positions  lands on ledge 4 (cliff)
      run +3, jump 8  from x 176..177, y 20  2 positions   lands on ledge 6 (perch)  <- hardest

An interval includes both of its ends. `jump 0` is running off an edge, and it has `no timing` if it works wherever the hero's last stride falls. A jump with `run 0` has `no timing` if its interval is the whole of its ledge, however short that is. A running jump always has a count.

For a build log, give `check` the option `--brief`, before or after the level:

    The hero can reach 2 of 4 prizes.
      coin   only by dying
      crown  never touched
      key    2 positions
      door   19 positions
      Jump styles considered: run -3, 0, +3 with jump 0, 5, 8, and no steering in the air.

A prize's line gives the hardest jump on its best route, or why the hero can't have it. The worst come first: those that it can't have, then the rest from the fewest positions to the most, then those with `no timing`. The last line is only there if the hero can't have some prize. The exit code is the same as for the full report, and the other commands refuse the option.

The exit code is 1 if `check` finds an unreachable prize or `route` finds no route, 2 for a bad level or command line, 101 if the output couldn't be written or the program failed, and otherwise 0.

## A level
A level is a JSON file such as [examples/cave.json](examples/cave.json), or `-` for standard input. x grows to the right and **y grows upward**. The hero and every rectangle are placed by their bottom left corners. Numbers are whole, and at most a billion either way. For fractions of a pixel, use a smaller unit, such as 1/256 of one.

| Field | Value |
|-|-|
| `hero` | `width` and `height` |
| `gravity` | What the upward speed loses in each frame, at least 1 |
| `run_speeds` | Units per frame. Each is tried to the left and to the right. List 0 to allow standing jumps |
| `jump_strengths` | Upward speeds at takeoff, each at least 1 |
| `start` | `x` and `y`, where the hero has to be standing on a solid, and clear of every hazard |
| `solids` | Rectangles, with `x`, `y`, `width`, `height` and an optional `name`. With `"one_way": true`, the hero can jump up through one |
| `prizes` | Optional. Rectangles, each with a `name` of its own. Give the exit as one |
| `hazards` | Optional. Rectangles that kill, each with a `name`, which may repeat. They may overlap anything |

## The physics
The answers hold for a game that moves its hero like this. In each frame of a jump:

1. The hero moves sideways by its running speed, or until it meets an ordinary solid. It keeps that speed, so it goes on once it has cleared a wall.
2. It moves by its upward speed, or as far as it can if a solid is in the way. That speed is set to 0 only if a solid cuts the move short. If the whole move fits, and the hero's head just reaches a ceiling, it keeps its speed for that frame. A one-way solid only stops it on the way down, with its feet level with the top.
3. Gravity is subtracted from the upward speed. There's no limit on how fast it falls.
4. If a solid's top is directly under any part of the hero, it has landed, unless that's a one-way solid and the upward speed is still above 0. If it's below every solid, prize and hazard, it has fallen out of the level.

The hero dies at the first position where it overlaps a hazard, in step 1 or 2, and the flight ends there. Sharing an edge is safe. It can't stand where it would overlap one, so spikes cut a ledge as a wall does. `list` and `check` speak of dying for both a hazard and a fall, and `replay` says which.

It touches a prize by overlapping it anywhere along the way, up to and including where it dies. It can't steer in the air. A ledge is an unbroken row of positions where it can stand, and it can walk to any of them and take off at any speed. [NOTES.md](NOTES.md) has the other decisions.

## How long it takes
These times were measured for `check --brief` on four cores, with 27 jump styles. `route` makes the same search.

| Level | Seconds |
|-|-|
| 10,000 platforms, scattered | 1.5 |
| A zigzag climb of 10,000 platforms | 4 |
| The same between two walls, whether they're whole or made of 16-unit tiles | 3 |
| The same with those walls 1,280 units apart, and not 320 | 8 |
| A slanting climb of 10,000 platforms, where a miss falls a long way | 9 |
| A slanting descent of as many | 13 |
| A walled tower of 1,000 platforms, with 6,000 coins down its walls | 4 |
| A chute with a column of 10,000 coins, or 20,000, or 40,000 | 0.1, 0.2, 0.5 |

A slide down a straight wall costs little. Otherwise each frame is traced, down to the level's lowest solid, prize or hazard, so long flights are slow: with gravity 1, one solid a billion units down makes 1,000 platforms take 40 seconds, and a jump strength of ten million makes two take 10. A wide hazard ends the falls that reach it: with lava just under those 1,000 platforms, they take a tenth of a second. `check` prints each prize's whole route, which comes to 400 MB for a row of 3,000 platforms with a coin on each. With `--brief` that's 66 KB, though the search is the same, and takes as long.

## What's proved and what's tested
All of this is about the physics above, which src/rules.stet states one unit at a time. A player can walk along a ledge, and jump or run off it in one of the level's styles, with no steering in the air. Each prize is judged by itself, so nothing says that one play can collect them all.

**Proved,** for every level:
- The hero never passes through an ordinary solid, or down through the top of a one-way solid, at any speed. It stops at the first position that overlaps a hazard.
- No ledge, and no jump that's said to land, has the hero overlap a hazard. So no walk does, and no route to a ledge or a prize.
- A replay gives each frame once and in order, with the right position and just the prizes that are first touched in it. It ends in the right frame, and says truly whether the hero landed, died or fell out, and which hazard it died on.
- Every place where the hero can stand is on exactly one ledge. The hero can stand all along a ledge, and not just past either end.
- The jump styles that are tried are just those that the level allows.

**Proved, given two checks as the program runs.** It checks that each landing is on exactly one ledge, and it checks the answer of the route search, which isn't proved itself. If either check fails, it stops with an error.
- A jump works from every position of its takeoff interval, and not from the ledge's positions just beside it. Its number of positions is right, and so is whether it needs timing: a standing jump has a count just if it misses from somewhere on its ledge.
- No takeoff that works is left out, unless it lands on its own ledge or is for a prize that can be walked to from there.
- A ledge or a prize is called reachable if, and only if, a player can get to it from the start and survive. Any other prize is `only by dying` if a player can touch it, and `never touched` if not.
- Each route can be played from the start to its goal, its hardest jump is as stated, and no other route has a more forgiving one.
- The short report's list has each prize once, with the worst first and ties in the level's order.
- The places with no way back have just the ledges that a player can get to and can't return to the start from. Each place has just the ledges that can be reached from each other, and just the prizes that are lost there.

**The proofs don't cover** reading the level and the command line, or turning the answers into text and an exit code. Nor do they say that a run finishes, or that the two checks pass.

**Only tested,** against a separate model that plays every takeoff of small random levels one unit at a time:
- What the four commands print, and their exit codes. That includes the counts, which answer goes on which line, and naming the jump styles wherever something can't be reached.
- That a printed row replays as printed, and that the short report and the full one agree on each prize and on the exit code.
- Which of two equally forgiving routes is shown, and that each part of a route, from the start, is the best route to where it ends.

Reading a level, the names of ledges, the order of `list`'s rows and the messages for bad input, with the hazard that they name, are tested by examples. test/large_levels.sh runs large levels and the largest numbers, and test/lost_output.sh a full disk. No speed is proved: test/large_levels.sh limits the time for towers and chutes, and src/speed.tests the work for random deep shafts and for flights through many prizes.
