// What the route command prints.
import server/scenarios { run_command }
import /src/main { cave, cave_styles, printed, with_file, with_level }
import /src/samples { cliff_face, random_level }
import /src/transcript { lines_of }

test "route shows the way to a ledge, or says which styles found none" with scenarios {
  with_file("cave.json", cave, () => {
    expect run_command("route cave.json 3") == printed("""
      Route to ledge 3 (stump), whose hardest jump works from 19 positions:
        run +3, jump 8  from x 45..63, y 0  19 positions  lands on ledge 3 (stump)  <- hardest
      """)
    expect run_command("route cave.json 2") == printed("The hero starts on ledge 2 (ground).")
    expect run_command("route cave.json 1")
      == printed("There's no route to ledge 1 (west wall).\n  {cave_styles}", exit_code: 1)
  })
}

test "there's no route to the top of a wall that the hero can only slide down" with scenarios {
  with_level(cliff_face(), () => {
    expect run_command("route level.json 4") == printed(
      """
        There's no route to ledge 4.
          Jump styles considered: run -3, 0, +3 with jump 0, 5, and no steering in the air.
        """,
      exit_code: 1,
    )
  })
}

test "route prints what the model finds, and exits by it" (seed: u64) with scenarios {
  level = random_level(seed)
  findings = transcript.Findings(level)
  with_level(level, () => {
    for ledge in findings.ledges {
      routed = run_command("route level.json {ledge.number}")
      findings.expect_route(ledge.spot(), lines_of(routed.stdout))
      expect routed.exit_code == if findings.from_start.has(ledge.spot()) { 0 } else { 1 }
    }
  })
}
