// How tests run the real main on a simulated machine, and the tests of the command line and of bad
// input. What each command prints is tested in commands/.
import json
import server/scenarios { CommandResult, run_command }
import ./level { Level }
import ./samples { floor, for_tall_hero, hazard, islands, level_of, prize, solid }

pub const cave: [u8] = embed "../examples/cave.json"
pub const forge: [u8] = embed "../examples/forge.json"

pub const cave_styles =
  "Jump styles considered: run -3, 0, +3 with jump 0, 5, 8, and no steering in the air."

pub fn with_no_files(scene: fn()) { scenarios.run(main, autostart: false, scene) }

// Runs a scene on a machine that has just this file.
pub fn with_file(name: Str, contents: [u8], scene: fn()) {
  files: [(Str, [u8])] = [(name, contents)]
  scenarios.run(main, autostart: false, files: files, scene)
}

pub fn with_level(level: Level, scene: fn()) { with_file("level.json", json.encode(level), scene) }

pub fn printed(text: Str, exit_code: u8 = 0) -> CommandResult {
  CommandResult { exit_code, stdout: "{text}\n" }
}

fn refused(why: Str) -> CommandResult { CommandResult { exit_code: 2, stderr: "jumps: {why}\n" } }

test "the help mentions --brief" with scenarios {
  with_no_files(() => {
    expect run_command(each("--help", "check --help")).stdout.contains("--brief")
  })
}

test "list, route and replay refuse --brief" with scenarios {
  with_file("cave.json", cave, () => {
    command =
      each("list cave.json", "route cave.json 3", "replay cave.json --x 0 --y 0 --run 0 --jump 5")
    expect run_command(command).exit_code == 0
    expect run_command("{command} --brief") == refused("unknown option --brief (see --help)")
  })
}

test "list and route refuse a ledge that the level doesn't have" with scenarios {
  with_file("cave.json", cave, () => {
    expect run_command("list cave.json 0") == refused("there's no ledge 0: they go from 1 to 6")
    expect run_command("list cave.json 7") == refused("there's no ledge 7: they go from 1 to 6")
    expect run_command("route cave.json 7") == refused("there's no ledge 7: they go from 1 to 6")
  })
}

test "a level with a misspelled field is refused" with scenarios {
  level = level_of([floor], [prize("exit", 60, 0, 8, 16)])
  with_file("level.json", json.encode(level).replace("prizes", "prises"), () => {
    expect run_command("check level.json")
      == refused("level.json: line 1: prises isn't allowed here. Did you mean prizes?")
  })
}

test "a start where the hero can't stand is refused" with scenarios {
  with_level(level_of([solid(0, 0, 5, 1)]), () => {
    expect run_command("check level.json") == refused("level.json: the hero starts inside a solid")
  })

  with_level(level_of([solid(0, -2, 5, 1)]), () => {
    why = "the hero starts in the air: the start's y has to be the top of a solid"
    expect run_command("check level.json") == refused("level.json: {why}")
  })
}

test "a start that overlaps a hazard is refused by its name" with scenarios {
  // The hero is on the floor, in it, or above it.
  ground = solid(0, each(-2, -1, -3), 40, 2)
  level = for_tall_hero(level_of([ground], hazards: [hazard("spikes", 1, 2, 2, 2)]))
  with_level(level, () => {
    expect run_command("check level.json")
      == refused("level.json: the hero starts on a hazard: spikes")
  })
}

test "--brief refuses a bad level as check does" with scenarios {
  with_level(islands([prize("key", 36, 0)], [hazard("spikes", 1, 0, 2, 1)]), () => {
    expect run_command("check level.json --brief")
      == refused("level.json: the hero starts on a hazard: spikes")
    expect run_command("check none --brief") == refused("none: no such file or folder")
  })
}

test "replay refuses a takeoff in the air, a missing or bad level, and missing options"
    with scenarios {
  with_file("cave.json", cave, () => {
    takeoff = "--x 10 --y 1 --run 0 --jump 1"
    expect run_command("replay cave.json {takeoff}") == refused("the hero can't stand at x 10, y 1")
    expect run_command("replay none {takeoff}") == refused("none: no such file or folder")
    expect run_command("replay - {takeoff}", input: `{"gravity": 0}`)
      == refused(`-: "gravity": must be 1 to 1000000000`)
    expect run_command("replay cave.json").exit_code == 2
  })
}

test "a takeoff on a hazard is refused by the first one's name, as it was written" with scenarios {
  hazards = [hazard(`the "scie" à eau`, 21, 0, 1, 1), hazard("spikes", 20, 0, 4, 1)]
  level = for_tall_hero(level_of([floor], hazards: hazards))
  with_level(level, () => {
    expect run_command("replay level.json --x 20 --y {each(0, -1)} --run 0 --jump 4").stderr
      .ends_with(`on a hazard: the "scie" à eau` + "\n")
    expect run_command("replay level.json --x 19 --y 0 --run 0 --jump 4")
      == refused("the hero can't stand at x 19, y 0, on a hazard: spikes")
    expect run_command("replay level.json --x 18 --y 0 --run 0 --jump 4").exit_code == 0
  })
}
