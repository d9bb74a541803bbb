// These tests run the real main on a simulated machine.
import json
import random
import server/scenarios { CommandResult, run_command }
import ./level { Hazard, Hero, Level, Point, Prize, Solid }
import ./samples {
  floor, for_tall_hero, hazard, islands, level_of, one_way, prize, random_level, solid,
}
import ./transcript { lines_of }

pub const cave: [u8] = embed "../examples/cave.json"
const cave_report: [u8] = embed "../examples/cave.txt"
pub const forge: [u8] = embed "../examples/forge.json"
const forge_report: [u8] = embed "../examples/forge.txt"

// Runs a scene on a machine that has just this file.
pub fn with_file(name: Str, contents: [u8], scene: fn()) {
  files: [(Str, [u8])] = [(name, contents)]
  scenarios.run(main, autostart: false, files: files, scene)
}

pub fn with_level(level: Level, scene: fn()) { with_file("level.json", json.encode(level), scene) }

pub fn printed(text: Str, exit_code: u8 = 0) -> CommandResult {
  CommandResult { exit_code, stdout: "{text}\n" }
}

fn refused(why: Str) -> CommandResult { CommandResult { exit_code: 2, stderr: "jumps: {why}\n" } }

pub const cave_styles =
  "Jump styles considered: run -3, 0, +3 with jump 0, 5, 8, and no steering in the air."

test "check prints the whole report, and exits with 1 if a prize can't be reached" with scenarios {
  with_file("cave.json", cave, () => {
    expect run_command("check cave.json")
      == CommandResult { exit_code: 1, stdout: cave_report.utf8_lossy() }
  })
}

test "check exits with 0 if every prize can be reached" with scenarios {
  room = """
    \{
      "hero": \{"width": 1, "height": 1}, "gravity": 1, "run_speeds": [1], "jump_strengths": [2],
      "start": \{"x": 0, "y": 0}, "solids": [\{"x": 0, "y": -1, "width": 9, "height": 1}],
      "prizes": [\{"name": "door", "x": 8, "y": 0, "width": 1, "height": 1}]
    }
    """
  scenarios.run(main, autostart: false, () => {
    expect run_command("check -", input: room) == printed("""
      From ledge 1, the hero can reach 1 of 1 ledge and 1 of 1 prize.
        Jump styles considered: run -1, +1 with jump 0, 2, and no steering in the air.

      Reachable ledges, with the hardest jump on the best route to each:
        ledge 1  x 0..8, y 0  start

      Route to door, which needs no timing:
        walk      touches door
      """)
  })
}

test "route shows the way to a ledge, or says which styles found none" with scenarios {
  with_file("cave.json", cave, () => {
    expect run_command("route cave.json 3") == printed("""
      Route to ledge 3 (stump), whose hardest jump works from 19 positions:
        run +3, jump 8  from x 45..63, y 0  19 positions  lands on ledge 3 (stump)  <- hardest
      """)
    expect run_command("route cave.json 2") == printed("The hero starts on ledge 2 (ground).")
    expect run_command("route cave.json 1")
      == printed("There's no route to ledge 1 (west wall).\n  {cave_styles}", exit_code: 1)
  })
}

test "check and route print what the model finds, and exit by it" (seed: u64) with scenarios {
  level = random_level(seed)
  findings = transcript.Findings(level)
  with_level(level, () => {
    checked = run_command("check level.json")
    findings.expect_report(checked.stdout)
    expect checked.exit_code == if findings.has_every_prize() { 0 } else { 1 }

    for ledge in findings.ledges {
      routed = run_command("route level.json {ledge.number}")
      findings.expect_route(ledge.spot(), lines_of(routed.stdout))
      expect routed.exit_code == if findings.from_start.has(ledge.spot()) { 0 } else { 1 }
    }
  })
}

// A random level with enough prizes for many to tie, and names of several lengths.
fn random_level_of_prizes(seed: u64) -> Level {
  var level = random_level(seed), rng = random.new(seed)
  for number in 0..rng.below(3) * 12 {
    level.prizes.push(
      prize("{"q".repeat(rng.below(5))}{number}", rng.below(30) - 12, rng.below(16) - 4)
    )
  }

  level
}

test "check --brief prints what the model finds, and exits by it" (seed: u64) with scenarios {
  level = random_level_of_prizes(seed)
  findings = transcript.Findings(level)
  exit_code: u8 = if findings.has_every_prize() { 0 } else { 1 }
  with_level(level, () => {
    expect run_command("check level.json --brief")
      == CommandResult { exit_code, stdout: findings.brief() }
  })
}

// What a full report says of a prize, in the short report's words.
fn verdict_in(full_report: Str, name: Str) -> Text {
  for line in lines_of(full_report) {
    if line == "Route to {name}, which needs no timing:" { return "no timing" }
    if line.strip_prefix("Route to {name}, whose hardest jump works from ") is some(rest) {
      return rest.trim_suffix(":")
    }

    if line == "{name} never touched" { return "never touched" }
    if line.starts_with("{name} only by dying, as with ") { return "only by dying" }
  }

  panic("the full report leaves out {name}")
}

test "the short report and the full one agree on each prize, and on the exit code" (seed: u64)
    with scenarios {
  level = random_level_of_prizes(seed)
  with_level(level, () => {
    (short, full) = (run_command("check level.json --brief"), run_command("check level.json"))
    expect short.exit_code == full.exit_code

    lines = lines_of(short.stdout)
    expect lines_of(full.stdout)[0].ends_with(" and {lines[0].trim_prefix("The hero can reach ")}")
    expect lines[1..1 + level.prizes.size].sorted()
      == level.prizes.map(prize => "{prize.name} {verdict_in(full.stdout, prize.name)}").sorted()
  })
}

test "list and route refuse a ledge that the level doesn't have" with scenarios {
  with_file("cave.json", cave, () => {
    expect run_command("list cave.json 0") == refused("there's no ledge 0: they go from 1 to 6")
    expect run_command("list cave.json 7") == refused("there's no ledge 7: they go from 1 to 6")
    expect run_command("route cave.json 7") == refused("there's no ledge 7: they go from 1 to 6")
  })
}

test "a start where the hero can't stand is refused" with scenarios {
  with_level(level_of([solid(0, 0, 5, 1)]), () => {
    expect run_command("check level.json") == refused("level.json: the hero starts inside a solid")
  })

  with_level(level_of([solid(0, -2, 5, 1)]), () => {
    why = "the hero starts in the air: the start's y has to be the top of a solid"
    expect run_command("check level.json") == refused("level.json: {why}")
  })
}

test "replay refuses a takeoff in the air, a missing or bad level, and missing options"
    with scenarios {
  with_file("cave.json", cave, () => {
    takeoff = "--x 10 --y 1 --run 0 --jump 1"
    expect run_command("replay cave.json {takeoff}") == refused("the hero can't stand at x 10, y 1")
    expect run_command("replay none {takeoff}") == refused("none: no such file or folder")
    expect run_command("replay - {takeoff}", input: `{"gravity": 0}`)
      == refused(`-: "gravity": must be 1 to 1000000000`)
    expect run_command("replay cave.json").exit_code == 2
  })
}

test "a start that overlaps a hazard is refused by its name" with scenarios {
  // The hero is on the floor, in it, or above it.
  ground = solid(0, each(-2, -1, -3), 40, 2)
  level = for_tall_hero(level_of([ground], hazards: [hazard("spikes", 1, 2, 2, 2)]))
  with_level(level, () => {
    expect run_command("check level.json")
      == refused("level.json: the hero starts on a hazard: spikes")
  })
}

test "a takeoff on a hazard is refused by the first one's name, as it was written" with scenarios {
  hazards = [hazard(`the "scie" à eau`, 21, 0, 1, 1), hazard("spikes", 20, 0, 4, 1)]
  level = for_tall_hero(level_of([floor], hazards: hazards))
  with_level(level, () => {
    expect run_command("replay level.json --x 20 --y {each(0, -1)} --run 0 --jump 4").stderr
      .ends_with(`on a hazard: the "scie" à eau` + "\n")
    expect run_command("replay level.json --x 19 --y 0 --run 0 --jump 4")
      == refused("the hero can't stand at x 19, y 0, on a hazard: spikes")
    expect run_command("replay level.json --x 18 --y 0 --run 0 --jump 4").exit_code == 0
  })
}

test "check reports on a level with both hazards and one-way solids" with scenarios {
  with_file("forge.json", forge, () => {
    expect run_command("check forge.json")
      == CommandResult { exit_code: 1, stdout: forge_report.utf8_lossy() }
  })
}

test "--brief, before or after the level, prints a line for each prize" with scenarios {
  prizes = [prize("old map", 5, 0), prize("key", 36, 0), prize("gem", 61, 0)]
  with_level(islands(prizes), () => {
    expect run_command(each("check level.json --brief", "check --brief level.json")) == printed("""
      The hero can reach 3 of 3 prizes.
        gem      5 positions
        key      9 positions
        old map  no timing
      """)
  })
}

test "prizes that tie in the short report keep the level's order" with scenarios {
  prizes = [
    prize("zinc", 40, 0),
    prize("welcome mat", 9, 0),
    prize("amber", 34, 0),
    prize("bell", 3, 0),
    prize("high coin", 10, 11),
  ]
  with_level(islands(prizes), () => {
    expect run_command("check --brief level.json") == printed("""
      The hero can reach 5 of 5 prizes.
        high coin    3 positions
        zinc         9 positions
        amber        9 positions
        welcome mat  no timing
        bell         no timing
      """)
  })
}

test "the short report puts the prizes that can't be had first, and names the styles"
    with scenarios {
  prizes = [
    prize("map", 5, 0),
    prize("sun", 5, 90),
    prize("gem", 61, 0),
    prize("pearl", 23, -4),
    prize("moon", 9, 90),
  ]
  with_level(islands(prizes), () => {
    expect run_command("check level.json --brief") == printed(
      """
        The hero can reach 2 of 5 prizes.
          sun    never touched
          pearl  only by dying
          moon   never touched
          gem    5 positions
          map    no timing
          Jump styles considered: run -2, 0, +2 with jump 0, 4, and no steering in the air.
        """,
      exit_code: 1,
    )
  })
}

test "the short report of a level with no prizes is just its count" with scenarios {
  with_level(islands([]), () => {
    expect run_command("check level.json --brief") == printed("The hero can reach 0 of 0 prizes.")
  })
}

test "the short report words its numbers as the full one does" with scenarios {
  banner = prize("banner", 0, 8, 1200, 1)
  level = for_tall_hero(level_of([solid(0, -2, 1300, 2)], [banner]), run_speeds: [0, 2])
  scenarios.run(main, autostart: false, () => {
    expect run_command("check - --brief", input: json.encode(level))
      == printed("The hero can reach 1 of 1 prize.\n  banner  1,201 positions")
  })
}

test "the short report lines up names by their width, and not their bytes" with scenarios {
  prizes = [prize("épée", 5, 0), prize("宝石箱", 6, 0), prize("x", 7, 0)]
  with_level(islands(prizes), () => {
    expect run_command("check level.json --brief") == printed("""
      The hero can reach 3 of 3 prizes.
        épée    no timing
        宝石箱  no timing
        x       no timing
      """)
  })
}

test "the short report knows hazards and one-way solids" with scenarios {
  solids = [solid(0, -2, 14, 2), one_way(4, 7, 10, 1), one_way(22, 11, 20, 1), solid(30, -2, 20, 2)]
  prizes = [prize("door", 46, 0, 2, 4), prize("key", 38, 13, 2, 2)]
  hazards = [hazard("lava", -20, -14, 90, 2), hazard("saw", 30, 12, 2, 2)]
  level = for_tall_hero(level_of(solids, prizes, hazards), run_speeds: [0, 2])
  with_level(level, () => {
    expect run_command("check level.json --brief") == printed("""
      The hero can reach 2 of 2 prizes.
        key   3 positions
        door  5 positions
      """)
  })
}

test "the short report leaves out a place with no way back" with scenarios {
  prizes = [prize("door", 50, -30, 2, 3), prize("key", 4, 12)]
  solids = [solid(0, -2, 20, 2), solid(20, -32, 40, 2)]
  level = for_tall_hero(level_of(solids, prizes), run_speeds: [0, 2])
  with_level(level, () => {
    expect run_command("check level.json --brief") == printed("""
      The hero can reach 2 of 2 prizes.
        key   2 positions
        door  no timing
      """)
  })
}

test "--brief refuses a bad level as check does" with scenarios {
  with_level(islands([prize("key", 36, 0)], [hazard("spikes", 1, 0, 2, 1)]), () => {
    expect run_command("check level.json --brief")
      == refused("level.json: the hero starts on a hazard: spikes")
    expect run_command("check none --brief") == refused("none: no such file or folder")
  })
}

test "list, route and replay refuse --brief" with scenarios {
  with_file("cave.json", cave, () => {
    command =
      each("list cave.json", "route cave.json 3", "replay cave.json --x 0 --y 0 --run 0 --jump 5")
    expect run_command(command).exit_code == 0
    expect run_command("{command} --brief") == refused("unknown option --brief (see --help)")
  })
}

test "the help mentions --brief" with scenarios {
  scenarios.run(main, autostart: false, () => {
    expect run_command(each("--help", "check --help")).stdout.contains("--brief")
  })
}

// The same level for a hero who is 12 wide and 20 high, with 27 jump styles.
fn for_game_hero(level: Level) -> Level {
  hero = Hero { width: 12, height: 20 }
  Level { ..level, hero, run_speeds: [0, 2, 3, 4], jump_strengths: [6, 9, 12] }
}

fn coin(number: Int, x: Int, y: Int) -> Prize { prize("coin {number}", x, y, 8, 8) }

test "one drop collects a column of coins" with scenarios {
  solids = [solid(0, -16, 64, 16), solid(112, -256, 16, 392), solid(0, -272, 128, 16)]
  coins = List.filled_by(12, number => coin(number, 102, -32 - 16 * number))
  rows = coins.map(each_coin => "\n  {each_coin.name.pad_end(7)}  no timing").join("")
  level = for_game_hero(level_of(solids, coins))
  with_level(level, () => {
    expect run_command("check level.json --brief")
      == printed("The hero can reach 12 of 12 prizes.{rows}")
  })
}

// A floor, and platforms that go up from it, to the left and the right in turn.
fn zigzag(count: Size) -> List<Solid> {
  [solid(-16, -16, 352, 16)]
    + List.filled_by(count, at => solid(100 + at % 2 * 80, 32 + at * 48, 40, 16))
}

test "each coin down a tower's walls has its own hardest jump" with scenarios {
  solids = zigzag(3) + [solid(-16, 0, 16, 304), solid(320, 0, 16, 304)]
  coins = List.filled_by(18, number => coin(number, 4 + number % 2 * 304, 4 + number / 2 * 16))
  level = for_game_hero(level_of(solids, coins))
  with_level(level, () => {
    expect run_command("check level.json --brief") == printed("""
      The hero can reach 18 of 18 prizes.
        coin 17  19 positions
        coin 15  23 positions
        coin 12  24 positions
        coin 13  24 positions
        coin 14  24 positions
        coin 16  24 positions
        coin 10  84 positions
        coin 11  84 positions
        coin 8   96 positions
        coin 9   96 positions
        coin 2   97 positions
        coin 4   97 positions
        coin 6   97 positions
        coin 7   104 positions
        coin 5   108 positions
        coin 3   112 positions
        coin 0   no timing
        coin 1   no timing
      """)
  })
}

test "a tower's walls may be made of tiles" with scenarios {
  tiles = List.filled_by(56, at => solid(-16 + at % 2 * 336, at / 2 * 16, 16, 16))
  door = prize("door", 100, 288, 120, 16)
  level = for_game_hero(level_of(zigzag(6) + tiles, [door]))
  with_level(level, () => {
    expect run_command("check level.json --brief")
      == printed("The hero can reach 1 of 1 prize.\n  door  24 positions")
  })
}

// Three planks in a shaft that the hero has 5 positions in, and then a leap to the door.
fn shaft_of_planks() -> Level {
  shaft = [solid(0, -16, 16, 16), solid(-16, 0, 16, 96), solid(16, 0, 16, 96)]
  planks = List.filled_by(3, at => one_way(0, 28 + 32 * at, 16, 4))
  prizes = [prize("key", 4, 68, 8, 8), prize("door", 104, 96, 8, 16)]
  Level {
    ..level_of(shaft + planks + [solid(88, 80, 32, 16)], prizes),
    hero: Hero { width: 12, height: 20 },
    run_speeds: [0, 3],
    jump_strengths: [8],
    start: Point { x: 2, y: 0 },
  }
}

test "a standing jump that can't miss isn't the hardest on a route" with scenarios {
  with_level(shaft_of_planks(), () => {
    expect run_command("check level.json") == printed("""
      From ledge 2, the hero can reach 5 of 5 ledges and 2 of 2 prizes.
        Jump styles considered: run -3, 0, +3 with jump 0, 8, and no steering in the air.

      Places with no way back to the start:
        ledge 1, ledge 5
          out of reach from there: key
        ledge 3
          no prize is lost by going there
        ledge 4
          no prize is lost by going there
        Jump styles considered: run -3, 0, +3 with jump 0, 8, and no steering in the air.

      Reachable ledges, with the hardest jump on the best route to each:
        ledge 1  x -27..31, y 96  no timing
        ledge 2  x 0..4, y 0      start
        ledge 3  x 0..4, y 32     no timing
        ledge 4  x 0..4, y 64     no timing
        ledge 5  x 77..119, y 96  9 positions

      Route to key, which needs no timing:
        run 0, jump 8  from x 0..4, y 0   no timing  lands on ledge 3
        run 0, jump 8  from x 0..4, y 32  no timing  touches key, and lands

      Route to door, whose hardest jump works from 9 positions:
        run 0, jump 8   from x 0..4, y 0     no timing    lands on ledge 3
        run 0, jump 8   from x 0..4, y 32    no timing    lands on ledge 4
        run 0, jump 8   from x 0..4, y 64    no timing    lands on ledge 1
        run +3, jump 8  from x 23..31, y 96  9 positions  lands on ledge 5  <- hardest
        walk                                              touches door
      """)
    expect run_command("check level.json --brief") == printed("""
      The hero can reach 2 of 2 prizes.
        door  9 positions
        key   no timing
      """)
    expect run_command("route level.json 3") == printed("""
      Route to ledge 3, which needs no timing:
        run 0, jump 8  from x 0..4, y 0  no timing  lands on ledge 3
      """)
  })
}

test "a running jump keeps its count, and so does a standing one that can miss" with scenarios {
  solids = [
    Solid { ..solid(0, -2, 10, 2), name: "floor" },
    solid(-2, 0, 2, 40),
    solid(10, 0, 2, 40),
    Solid { ..one_way(2, 3, 8, 1), name: "plank" },
  ]
  gem = prize("gem", 0, 15, 10, 1)
  level = Level {
    ..level_of(solids, [gem], [hazard("spikes", 0, 20, 10, 1)]),
    hero: Hero { width: 2, height: 2 },
    run_speeds: [0, 2],
    jump_strengths: [3, 6],
  }

  with_level(level, () => {
    expect run_command("list level.json 2") == printed("""
      Jump styles considered: run -2, 0, +2 with jump 0, 3, 6, and no steering in the air.

      From ledge 2 (floor), x 0..8, y 0:
        run +2, jump 3  from x 0..8, y 0  9 positions  lands on ledge 3 (plank)
        run 0, jump 3   from x 1..8, y 0  8 positions  lands on ledge 3 (plank)
        run 0, jump 6   from x 0..8, y 0  no timing    touches gem, and dies
        run +2, jump 6  from x 0..8, y 0  9 positions  touches gem, and dies
        run -2, jump 6  from x 0..8, y 0  9 positions  touches gem, and dies
      """)
  })
}

test "a standing jump from a ledge of one position needs no timing" with scenarios {
  cell = [solid(0, -1, 1, 1), solid(-1, 0, 1, 20), solid(1, 0, 1, 20)]
  with_level(Level { ..level_of(cell, [prize("gem", 0, 5)]), run_speeds: [0] }, () => {
    expect run_command("check level.json --brief")
      == printed("The hero can reach 1 of 1 prize.\n  gem  no timing")
  })
}
