// These tests run the real main on a simulated machine.
import server/scenarios { CommandResult, run_command }

const cave: [u8] = embed "../examples/cave.json"
const cave_report: [u8] = embed "../examples/cave.txt"

fn with_cave(scene: fn()) {
  files: [(Str, [u8])] = [("cave.json", cave)]
  scenarios.run(main, autostart: false, files: files, scene)
}

fn printed(text: Str, exit_code: u8 = 0) -> CommandResult {
  CommandResult { exit_code, stdout: "{text}\n" }
}

fn refused(why: Str) -> CommandResult { CommandResult { exit_code: 2, stderr: "jumps: {why}\n" } }

test "replay prints each frame, and a prize when it's first touched" with scenarios {
  with_cave(() => {
    expect run_command("replay cave.json --x 204 --y -70 --run -3 --jump 2") == printed("""
      frame 0: x 204, y -70
      frame 1: x 201, y -68
      frame 2: x 198, y -67, touches door
      frame 3: x 195, y -67
      frame 4: x 192, y -68
      frame 5: x 189, y -70
      The hero lands.
      """)
    expect run_command("replay - --x 247 --y -70 --run 3 --jump 0", input: cave).stdout
      .ends_with("frame 8: x 271, y -98\nThe hero falls out of the level.\n")
  })
}

const styles =
  "Jump styles considered: run -3, 0, +3 with jump 0, 5, 8, and no steering in the air."

test "list prints one ledge's jumps, or every ledge's" with scenarios {
  with_cave(() => {
    expect run_command("list cave.json 3") == printed("""
      {styles}

      From ledge 3 (stump), x 93..111, y 10:
        run -3, jump 0  from x 93..95, y 10    no timing     lands on ledge 2 (ground)
        run -3, jump 5  from x 93..111, y 10   19 positions  lands on ledge 2 (ground)
        run -3, jump 8  from x 93..111, y 10   19 positions  lands on ledge 2 (ground)
        run +3, jump 8  from x 93..111, y 10   19 positions  lands on ledge 4 (cliff)
        run +3, jump 5  from x 94..111, y 10   18 positions  lands on ledge 4 (cliff)
        run +3, jump 0  from x 109..111, y 10  no timing     touches coin, and falls out of the level
        run +3, jump 5  from x 93, y 10        1 position    touches coin, and falls out of the level
      """)
    expect run_command("list cave.json 5") == printed("""
      {styles}

      From ledge 5 (cellar), x 178..247, y -70:
        walk to door
        no jump in these styles leads anywhere else
      """)
    expect run_command("list cave.json").stdout.count("From ledge") == 6
    expect run_command("list cave.json 0") == refused("there's no ledge 0: they go from 1 to 6")
    expect run_command("list cave.json 7") == refused("there's no ledge 7: they go from 1 to 6")
  })
}

test "check prints the whole report, and exits with 1 if a prize can't be reached" with scenarios {
  with_cave(() => {
    expect run_command("check cave.json")
      == CommandResult { exit_code: 1, stdout: cave_report.utf8_lossy() }
  })
}

test "check exits with 0 if every prize can be reached" with scenarios {
  room = """
    \{
      "hero": \{"width": 1, "height": 1}, "gravity": 1, "run_speeds": [1], "jump_strengths": [2],
      "start": \{"x": 0, "y": 0}, "solids": [\{"x": 0, "y": -1, "width": 9, "height": 1}],
      "prizes": [\{"name": "door", "x": 8, "y": 0, "width": 1, "height": 1}]
    }
    """
  with_cave(() => {
    expect run_command("check -", input: room) == printed("""
      From ledge 1, the hero can reach 1 of 1 ledge and 1 of 1 prize.
        Jump styles considered: run -1, +1 with jump 0, 2, and no steering in the air.

      Reachable ledges, with the hardest jump on the best route to each:
        ledge 1  x 0..8, y 0  start

      Route to door, which needs no timing:
        walk      touches door
      """)
  })
}

test "route shows the way to a ledge, or says which styles found none" with scenarios {
  with_cave(() => {
    expect run_command("route cave.json 3") == printed("""
      Route to ledge 3 (stump), whose hardest jump works from 19 positions:
        run +3, jump 8  from x 45..63, y 0  19 positions  lands on ledge 3 (stump)  <- hardest
      """)
    expect run_command("route cave.json 2") == printed("The hero starts on ledge 2 (ground).")
    expect run_command("route cave.json 1")
      == printed("There's no route to ledge 1 (west wall).\n  {styles}", exit_code: 1)
    expect run_command("route cave.json 7") == refused("there's no ledge 7: they go from 1 to 6")
  })
}

// The word that follows the last `marker` in some output, without its punctuation.
fn word_after(output: Str, marker: Str) -> Text {
  words = output.words().list()
  at = words.find_last_where(word => word == marker) else panic("no {marker} in {output}")
  words[at + 1].trim_chars(ascii_set(",:"))
}

// Whether the replay command, from this x, ends as a row of the list command says.
fn replays_as_listed(row: Str, x: Int) -> Bool {
  style = "--run {word_after(row, "run")} --jump {word_after(row, "jump")}"
  replayed = run_command("replay cave.json --x {x} --y {word_after(row, "y")} {style}").stdout
  ending = if row.contains("falls") { "falls out of the level.\n" } else { "lands.\n" }
  if not replayed.ends_with(ending) { return false }
  if row.contains("touches") {
    return replayed.contains("touches {word_after(row, "touches")}")
  }

  // No two of the cave's ledges have the same y.
  heading = run_command("list cave.json {word_after(row, "ledge")}").stdout.lines()[2]
  word_after(replayed, "y") == word_after(heading, "y")
}

test "a printed jump replays from both ends of its interval, and not beside it" with scenarios {
  with_cave(() => {
    listed = run_command("list cave.json").stdout
    rows = listed.lines().filter(line => line.starts_with("  run"))
    expect rows.size > 30
    for row in rows {
      interval = word_after(row, "x")
      ends = interval.split('.').filter_map(number => number.to_int())
      (first, last) = (ends[0], ends[ends.size - 1])
      expect replays_as_listed(row, first) and replays_as_listed(row, last)
      expect not replays_as_listed(row, first - 1) and not replays_as_listed(row, last + 1)
    }
  })
}

test "bad input is refused" with scenarios {
  with_cave(() => {
    takeoff = "--x 10 --y 1 --run 0 --jump 1"
    expect run_command("replay cave.json {takeoff}") == refused("the hero can't stand at x 10, y 1")
    expect run_command("replay none {takeoff}") == refused("none: no such file or folder")
    expect run_command("replay - {takeoff}", input: `{"gravity": 0}`)
      == refused(`-: "gravity": must be 1 to 1000000000`)
    expect run_command("replay cave.json").exit_code == 2
  })
}
