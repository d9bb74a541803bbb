# Reviews

## 2027-01-09, after `check --brief`
One bug, of speed. No wrong answer and no panic was found.

### Bug: a tall tower with side walls takes minutes
This writes a zigzag climb of 10,000 platforms, with 27 jump styles:

```python
import json, sys
n, walls = 10000, sys.argv[1]  # none, plain or tiles
def box(x, y, w, h): return dict(x=x, y=y, width=w, height=h)
solids = [box(-16, -16, 352, 16)] + [box(100 + i % 2 * 80, 32 + i * 48, 40, 16) for i in range(n)]
if walls == "plain": solids += [box(x, 0, 16, n * 48 + 160) for x in (-16, 320)]
if walls == "tiles": solids += [box(x, i * 16, 16, 16) for i in range(n * 3 + 10) for x in (-16, 320)]
print(json.dumps(dict(
    hero=dict(width=12, height=20), gravity=1, run_speeds=[0, 2, 3, 4], jump_strengths=[6, 9, 12],
    start=dict(x=0, y=0), solids=solids, prizes=[dict(box(100, n * 48, 120, 16), name="door")])))
```

README.md gives "up to about 20" seconds on four cores for that many platforms and styles in one long climb, and a shaft with walls is the usual way to build one. So `check` should take seconds. On four cores, with `stet build`, it gave these times:

| Walls | `check` | `check --brief` | `check --brief`, with n = 2,500 |
|-|-|-|-|
| none | 6 s | 5 s | 1 s |
| plain, which adds just two solids | 53 s | 61 s | 6 s |
| tiles | 170 s | 177 s | 14 s |

Each reaches the door. With plain walls, `route LEVEL 2` takes 56 s to print "The hero starts on ledge 2."

Smaller towers are slow too with a gentler gravity. One of 1,000 floors with tiled walls took 25 s, in units of 1/256 of a pixel with a gravity of 32.

### For the owner to decide
These follow README.md and NOTES.md, but could hurt a user. The levels have an 8 by 12 hero at x 0, y 0, gravity 1, speeds 0 and 3, and strength 5. Rectangles are (x, y, width, height).

1. **A level that can't be finished passes in the build log.** Take solids (0, -100, 40, 100), (-200, -100, 200, 10) and (40, -100, 200, 10), with a key at (-50, -90, 4, 4) and an exit at (90, -90, 4, 4). No play gets both. The full report shows that under the places with no way back, but `--brief` says only "2 of 2 prizes", both with `no timing`, and exits with 0.
2. **An exit over a pit fails the build.** With one solid (0, -10, 40, 10) and an exit at (60, 0, 8, 16), the exit is `only by dying`, and the code is 1. README.md says to give the exit as a prize, but most games end the level as it's touched.
3. **The hero can walk to any one position, but can't step into a hole.** Take solids (0, -100, 40, 100), (48, -100, 40, 100), (40, -100, 8, 10) and (0, 12, 88, 4), which make a shaft as wide as the hero under a low ceiling. A key at (42, -90, 4, 4) is `never touched`, since every style skims the gap. The styles are named.
4. **Just reaching a ceiling isn't a bump.** With solids (0, -10, 40, 10) and (0, 17, 40, 10), `run 0, jump 5` is at y 5 after both frames 1 and 2. README.md's "until it meets a solid" could also mean that the speed is lost in frame 1, and such a game would land a frame sooner.
5. **One stray solid far below slows everything,** with no hint of why. A billion units down, it takes a row of 1,000 platforms to 24 s, against 0.1 s with lava under them.

### What was tried, and held
- About 5,600 random levels that have jumps, with hazards and one-way solids, against a new unit-by-unit model written from README.md and NOTES.md. It compared 236,704 rows of `list`, both reports, routes, places with no way back, replays and exit codes, but not which of two tied routes is shown.
- Files that are empty, cut short, doubled, deeply nested, in UTF-16, with a BOM or CRLF, or behind a link; a report piped back in; repeated, null and misspelled fields; and fractions and huge numbers.
- Names with wide, combining, invisible and control characters; odd ledge numbers and options; and a full disk and a closed output.
- Large levels: 100,000 tiles, 64,000 single pixels, slopes, 960 jump styles, 5,000 copies of one solid and one prize, and a climb, a descent and a scatter of 10,000 platforms. Each took under 20 s, as did 50,000 coins along one floor, where the time grows in step with the coins.

## 2027-01-09, a second look
One new bug, also of speed. No wrong answer and no panic was found. The code hasn't changed since the review above, so its bug is still open.

### Bug: a long fall through a line of coins takes minutes
`tower` is the walled tower above, with a coin on each 16-unit tile of both walls, and `bare` is the same without the coins. `chute` is just three solids: a ledge, a wall and a floor far below, with coins down the wall.

```python
import json, sys
shape, n = sys.argv[1], int(sys.argv[2])  # tower, bare or chute
def box(x, y, w, h): return dict(x=x, y=y, width=w, height=h)
if shape == "chute":
    solids = [box(0, -16, 64, 16), box(112, -n * 16 - 64, 16, n * 16 + 200), box(0, -n * 16 - 80, 128, 16)]
    coins = [(102, -16 * i - 32) for i in range(n)]
else:
    solids = [box(-16, -16, 352, 16)] + [box(100 + i % 2 * 80, 32 + i * 48, 40, 16) for i in range(n)]
    solids += [box(x, 0, 16, n * 48 + 160) for x in (-16, 320)]
    coins = [(x, i * 16 + 4) for i in range(n * 3) for x in (4, 308) if shape == "tower"]
print(json.dumps(dict(
    hero=dict(width=12, height=20), gravity=1, run_speeds=[0, 2, 3, 4], jump_strengths=[6, 9, 12],
    start=dict(x=0, y=0), solids=solids,
    prizes=[dict(box(x, y, 8, 8), name=f"coin {i}") for i, (x, y) in enumerate(coins)])))
```

`check` should take seconds. README.md gives 5 to 20 for 10,000 platforms, and doesn't say that prizes slow the search. The tower has a tenth as many platforms, and none of the chute's flights lasts 1,000 frames. On four cores, a release build gave these times:

| Level | Solids | Coins | `check --brief` |
|-|-|-|-|
| `bare 1000` | 1,003 | 0 | 3 s |
| `tower 250` | 253 | 1,500 | 4 s |
| `tower 500` | 503 | 3,000 | 26 s |
| `tower 1000` | 1,003 | 6,000 | 151 s |
| `chute 5000` | 3 | 5,000 | 6 s |
| `chute 10000` | 3 | 10,000 | 22 s |
| `chute 20000` | 3 | 20,000 | 102 s |

Each reaches every coin. Other runs of `tower 1000` took 102 and 141 s, and `route LEVEL 2` took 149 s there. The chute's full report takes as long as its short one.

This isn't the bug above, since `bare` has the same walls. Nor is the work needed: a scratch copy with another `join` in src/takeoffs.stet, which wasn't proved, printed the same short reports in 10 s for `tower 1000` and 0.4 s for `chute 20000`.

### For the owner to decide
These follow README.md and NOTES.md, but could hurt a user. The hero and its styles are as in the list above, and the numbers go on from it.

6. **The best route to a prize may strand the hero.** Take solids (0, -10, 40, 10), (40, -100, 200, 10) and (-8, 0, 8, 100), a key at (38, 20, 12, 4) and an exit at (20, 0, 4, 4). The key's route is `run +3, jump 5` from 39 positions, and it "touches key, and lands". It doesn't say where, and 33 of them land in a pit that loses the exit. The safe jump, `run 0, jump 5`, has 9 positions, but `--brief` says 39.
7. **A takeoff may lie between the hero's strides.** Take solids (0, -10, 39, 10) and (80, -10, 40, 10), and an exit at (100, 0, 8, 8). The only way over is from x 37..38, and `check` exits with 0. In a game that only moves its hero 3 units a frame, x is always a multiple of 3, and the level is impossible. Even with `"run_speeds": [0]`, the hero walks to an exit 300 units away.
8. **A jump that can't miss may rank as the hardest.** Solids (0, -10, 8, 10), (-8, 0, 8, 100) and (8, 0, 8, 100) hold the hero in one position. A gem above it, at (2, 20, 4, 4), is rated `1 position`, which would put it ahead of the really hard jumps in the short report.

### What was tried, and held
- Ties, which the last review left out. On 2,679 random levels of up to 41 solids, each step of 16,755 routes was compared with NOTES.md's rules for ties, applied to the rows of `list`. 10,614 steps had a rival that was as forgiving and as short. The `<- hardest` marks were right, and 4,334 examples of `only by dying` replayed as stated.
- Those levels mirrored, and moved nearly a billion units, gave the same short report. With their solids cut into strips and shuffled, they gave the same full one.
- Input that stalls for 70 s, a reader that stalls for 65 s, non-blocking pipes, closed standard streams, and one core against four.
- Two levels on one command line, odd file names, options that are repeated or misplaced, fields of the wrong type, and prize names that look alike or look like a verdict.
- A 119 MB file of a million tiles, a cave of 31,000 tiles with spikes and coins, 2,500 one-way platforms among 7,500 coins, and 10,000 pits. Each took about 5 s or less.
