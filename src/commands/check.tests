// The full report that check prints.
import server/scenarios { CommandResult, run_command }
import /src/main { cave, forge, printed, with_file, with_level, with_no_files }
import /src/samples { random_level }
import /src/transcript

const cave_report: [u8] = embed "../../examples/cave.txt"
const forge_report: [u8] = embed "../../examples/forge.txt"

test "check prints the whole report, and exits with 1 if a prize can't be reached" with scenarios {
  with_file("cave.json", cave, () => {
    expect run_command("check cave.json")
      == CommandResult { exit_code: 1, stdout: cave_report.utf8_lossy() }
  })
}

test "check reports on a level with both hazards and one-way solids" with scenarios {
  with_file("forge.json", forge, () => {
    expect run_command("check forge.json")
      == CommandResult { exit_code: 1, stdout: forge_report.utf8_lossy() }
  })
}

test "check exits with 0 if every prize can be reached" with scenarios {
  room = """
    \{
      "hero": \{"width": 1, "height": 1}, "gravity": 1, "run_speeds": [1], "jump_strengths": [2],
      "start": \{"x": 0, "y": 0}, "solids": [\{"x": 0, "y": -1, "width": 9, "height": 1}],
      "prizes": [\{"name": "door", "x": 8, "y": 0, "width": 1, "height": 1}]
    }
    """
  with_no_files(() => {
    expect run_command("check -", input: room) == printed("""
      From ledge 1, the hero can reach 1 of 1 ledge and 1 of 1 prize.
        Jump styles considered: run -1, +1 with jump 0, 2, and no steering in the air.

      Reachable ledges, with the hardest jump on the best route to each:
        ledge 1  x 0..8, y 0  start

      Route to door, which needs no timing:
        walk      touches door
      """)
  })
}

test "check prints what the model finds, and exits by it" (seed: u64) with scenarios {
  level = random_level(seed)
  findings = transcript.Findings(level)
  with_level(level, () => {
    checked = run_command("check level.json")
    findings.expect_report(checked.stdout)
    expect checked.exit_code == if findings.has_every_prize() { 0 } else { 1 }
  })
}
