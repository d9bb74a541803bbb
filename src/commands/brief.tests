// What check prints with --brief.
import json
import random
import server/scenarios { CommandResult, run_command }
import /src/level { Hero, Level, Prize, Solid }
import /src/main { printed, with_level, with_no_files }
import /src/samples {
  for_tall_hero, hazard, islands, level_of, one_way, prize, random_level, solid,
}
import /src/transcript { lines_of }

// A random level with enough prizes for many to tie, and names of several lengths.
fn random_level_of_prizes(seed: u64) -> Level {
  var level = random_level(seed), rng = random.new(seed)
  for number in 0..rng.below(3) * 12 {
    level.prizes.push(
      prize("{"q".repeat(rng.below(5))}{number}", rng.below(30) - 12, rng.below(16) - 4)
    )
  }

  level
}

// What a full report says of a prize, in the short report's words.
fn verdict_in(full_report: Str, name: Str) -> Text {
  for line in lines_of(full_report) {
    if line == "Route to {name}, which needs no timing:" { return "no timing" }
    if line.strip_prefix("Route to {name}, whose hardest jump works from ") is some(rest) {
      return rest.trim_suffix(":")
    }

    if line == "{name} never touched" { return "never touched" }
    if line.starts_with("{name} only by dying, as with ") { return "only by dying" }
  }

  panic("the full report leaves out {name}")
}

// The same level for a hero who is 12 wide and 20 high, with 27 jump styles.
fn for_game_hero(level: Level) -> Level {
  hero = Hero { width: 12, height: 20 }
  Level { ..level, hero, run_speeds: [0, 2, 3, 4], jump_strengths: [6, 9, 12] }
}

fn coin(number: Int, x: Int, y: Int) -> Prize { prize("coin {number}", x, y, 8, 8) }

// A floor, and platforms that go up from it, to the left and the right in turn.
fn zigzag(count: Size) -> List<Solid> {
  [solid(-16, -16, 352, 16)]
    + List.filled_by(count, at => solid(100 + at % 2 * 80, 32 + at * 48, 40, 16))
}

test "--brief, before or after the level, prints a line for each prize" with scenarios {
  prizes = [prize("old map", 5, 0), prize("key", 36, 0), prize("gem", 61, 0)]
  with_level(islands(prizes), () => {
    expect run_command(each("check level.json --brief", "check --brief level.json")) == printed("""
      The hero can reach 3 of 3 prizes.
        gem      5 positions
        key      9 positions
        old map  no timing
      """)
  })
}

test "prizes that tie in the short report keep the level's order" with scenarios {
  prizes = [
    prize("zinc", 40, 0),
    prize("welcome mat", 9, 0),
    prize("amber", 34, 0),
    prize("bell", 3, 0),
    prize("high coin", 10, 11),
  ]
  with_level(islands(prizes), () => {
    expect run_command("check --brief level.json") == printed("""
      The hero can reach 5 of 5 prizes.
        high coin    3 positions
        zinc         9 positions
        amber        9 positions
        welcome mat  no timing
        bell         no timing
      """)
  })
}

test "the short report puts the prizes that can't be had first, and names the styles"
    with scenarios {
  prizes = [
    prize("map", 5, 0),
    prize("sun", 5, 90),
    prize("gem", 61, 0),
    prize("pearl", 23, -4),
    prize("moon", 9, 90),
  ]
  with_level(islands(prizes), () => {
    expect run_command("check level.json --brief") == printed(
      """
        The hero can reach 2 of 5 prizes.
          sun    never touched
          pearl  only by dying
          moon   never touched
          gem    5 positions
          map    no timing
          Jump styles considered: run -2, 0, +2 with jump 0, 4, and no steering in the air.
        """,
      exit_code: 1,
    )
  })
}

test "the short report of a level with no prizes is just its count" with scenarios {
  with_level(islands([]), () => {
    expect run_command("check level.json --brief") == printed("The hero can reach 0 of 0 prizes.")
  })
}

test "the short report words its numbers as the full one does" with scenarios {
  banner = prize("banner", 0, 8, 1200, 1)
  level = for_tall_hero(level_of([solid(0, -2, 1300, 2)], [banner]), run_speeds: [0, 2])
  with_no_files(() => {
    expect run_command("check - --brief", input: json.encode(level))
      == printed("The hero can reach 1 of 1 prize.\n  banner  1,201 positions")
  })
}

test "the short report lines up names by their width, and not their bytes" with scenarios {
  prizes = [prize("épée", 5, 0), prize("宝石箱", 6, 0), prize("x", 7, 0)]
  with_level(islands(prizes), () => {
    expect run_command("check level.json --brief") == printed("""
      The hero can reach 3 of 3 prizes.
        épée    no timing
        宝石箱  no timing
        x       no timing
      """)
  })
}

test "the short report knows hazards and one-way solids" with scenarios {
  solids = [solid(0, -2, 14, 2), one_way(4, 7, 10, 1), one_way(22, 11, 20, 1), solid(30, -2, 20, 2)]
  prizes = [prize("door", 46, 0, 2, 4), prize("key", 38, 13, 2, 2)]
  hazards = [hazard("lava", -20, -14, 90, 2), hazard("saw", 30, 12, 2, 2)]
  level = for_tall_hero(level_of(solids, prizes, hazards), run_speeds: [0, 2])
  with_level(level, () => {
    expect run_command("check level.json --brief") == printed("""
      The hero can reach 2 of 2 prizes.
        key   3 positions
        door  5 positions
      """)
  })
}

test "the short report leaves out a place with no way back" with scenarios {
  prizes = [prize("door", 50, -30, 2, 3), prize("key", 4, 12)]
  solids = [solid(0, -2, 20, 2), solid(20, -32, 40, 2)]
  level = for_tall_hero(level_of(solids, prizes), run_speeds: [0, 2])
  with_level(level, () => {
    expect run_command("check level.json --brief") == printed("""
      The hero can reach 2 of 2 prizes.
        key   2 positions
        door  no timing
      """)
  })
}

test "one drop collects a column of coins" with scenarios {
  solids = [solid(0, -16, 64, 16), solid(112, -256, 16, 392), solid(0, -272, 128, 16)]
  coins = List.filled_by(12, number => coin(number, 102, -32 - 16 * number))
  rows = coins.map(each_coin => "\n  {each_coin.name.pad_end(7)}  no timing").join("")
  level = for_game_hero(level_of(solids, coins))
  with_level(level, () => {
    expect run_command("check level.json --brief")
      == printed("The hero can reach 12 of 12 prizes.{rows}")
  })
}

test "each coin down a tower's walls has its own hardest jump" with scenarios {
  solids = zigzag(3) + [solid(-16, 0, 16, 304), solid(320, 0, 16, 304)]
  coins = List.filled_by(18, number => coin(number, 4 + number % 2 * 304, 4 + number / 2 * 16))
  level = for_game_hero(level_of(solids, coins))
  with_level(level, () => {
    expect run_command("check level.json --brief") == printed("""
      The hero can reach 18 of 18 prizes.
        coin 17  19 positions
        coin 15  23 positions
        coin 12  24 positions
        coin 13  24 positions
        coin 14  24 positions
        coin 16  24 positions
        coin 10  84 positions
        coin 11  84 positions
        coin 8   96 positions
        coin 9   96 positions
        coin 2   97 positions
        coin 4   97 positions
        coin 6   97 positions
        coin 7   104 positions
        coin 5   108 positions
        coin 3   112 positions
        coin 0   no timing
        coin 1   no timing
      """)
  })
}

test "a tower's walls may be made of tiles" with scenarios {
  tiles = List.filled_by(56, at => solid(-16 + at % 2 * 336, at / 2 * 16, 16, 16))
  door = prize("door", 100, 288, 120, 16)
  level = for_game_hero(level_of(zigzag(6) + tiles, [door]))
  with_level(level, () => {
    expect run_command("check level.json --brief")
      == printed("The hero can reach 1 of 1 prize.\n  door  24 positions")
  })
}

test "check --brief prints what the model finds, and exits by it" (seed: u64) with scenarios {
  level = random_level_of_prizes(seed)
  findings = transcript.Findings(level)
  exit_code: u8 = if findings.has_every_prize() { 0 } else { 1 }
  with_level(level, () => {
    expect run_command("check level.json --brief")
      == CommandResult { exit_code, stdout: findings.brief() }
  })
}

test "the short report and the full one agree on each prize, and on the exit code" (seed: u64)
    with scenarios {
  level = random_level_of_prizes(seed)
  with_level(level, () => {
    (short, full) = (run_command("check level.json --brief"), run_command("check level.json"))
    expect short.exit_code == full.exit_code

    lines = lines_of(short.stdout)
    expect lines_of(full.stdout)[0].ends_with(" and {lines[0].trim_prefix("The hero can reach ")}")
    expect lines[1..1 + level.prizes.size].sorted()
      == level.prizes.map(prize => "{prize.name} {verdict_in(full.stdout, prize.name)}").sorted()
  })
}
