// The limits that README.md warns of, with a level that shows each.
import server/scenarios { run_command }
import /src/level { Solid }
import /src/main { printed, with_level }
import /src/samples { for_sprite_hero, level_of, prize, solid }

test "each prize is judged alone, though no play gets both" with scenarios {
  solids = [
    Solid { ..solid(0, -100, 40, 100), name: "pillar" },
    Solid { ..solid(-200, -100, 200, 10), name: "west pit" },
    Solid { ..solid(40, -100, 200, 10), name: "east pit" },
  ]
  prizes = [prize("key", -50, -90, 4, 4), prize("exit", 90, -90, 4, 4)]
  with_level(for_sprite_hero(level_of(solids, prizes)), () => {
    expect run_command("check level.json") == printed("""
      From ledge 2 (pillar), the hero can reach 3 of 3 ledges and 2 of 2 prizes.
        Jump styles considered: run -3, 0, +3 with jump 0, 5, and no steering in the air.

      Places with no way back to the start:
        ledge 1 (west pit)
          out of reach from there: exit
        ledge 3 (east pit)
          out of reach from there: key
        Jump styles considered: run -3, 0, +3 with jump 0, 5, and no steering in the air.

      Reachable ledges, with the hardest jump on the best route to each:
        ledge 1 (west pit)  x -207..-8, y -90  no timing
        ledge 2 (pillar)    x -7..39, y 0      start
        ledge 3 (east pit)  x 40..239, y -90   no timing

      Route to key, which needs no timing:
        run -3, jump 0  from x -7..-5, y 0  no timing  touches key, and lands

      Route to exit, which needs no timing:
        run +3, jump 0  from x 37..39, y 0  no timing  lands on ledge 3 (east pit)
        walk                                           touches exit
      """)
    expect run_command("check level.json --brief") == printed("""
      The hero can reach 2 of 2 prizes.
        key   no timing
        exit  no timing
      """)
  })
}

test "an exit over a pit is only had by dying" with scenarios {
  level = for_sprite_hero(level_of([solid(0, -10, 40, 10)], [prize("exit", 60, 0, 8, 16)]))
  with_level(level, () => {
    expect run_command("check level.json") == printed(
      """
        From ledge 1, the hero can reach 1 of 1 ledge and 0 of 1 prize.
          Jump styles considered: run -3, 0, +3 with jump 0, 5, and no steering in the air.

        Unreachable prizes:
          exit  only by dying, as with run +3, jump 0 from x 37..39, y 0
          Jump styles considered: run -3, 0, +3 with jump 0, 5, and no steering in the air.

        Reachable ledges, with the hardest jump on the best route to each:
          ledge 1  x -7..39, y 0  start
        """,
      exit_code: 1,
    )
  })
}

test "the hero can't stop over a narrow hole and drop in" with scenarios {
  ground = [solid(0, -100, 40, 100), solid(48, -100, 40, 100), solid(40, -100, 8, 10)]
  ceiling = solid(0, 12, 88, 4)
  level = for_sprite_hero(level_of(ground + [ceiling], [prize("key", 42, -90, 4, 4)]))
  with_level(level, () => {
    expect run_command("check level.json --brief") == printed(
      """
        The hero can reach 0 of 1 prize.
          key  never touched
          Jump styles considered: run -3, 0, +3 with jump 0, 5, and no steering in the air.
        """,
      exit_code: 1,
    )
  })
}

test "a jump for a prize may land in a place with no way back" with scenarios {
  solids = [solid(0, -10, 40, 10), solid(40, -100, 200, 10), solid(-8, 0, 8, 100)]
  prizes = [prize("key", 38, 20, 12, 4), prize("exit", 20, 0, 4, 4)]
  with_level(for_sprite_hero(level_of(solids, prizes)), () => {
    expect run_command("check level.json") == printed("""
      From ledge 2, the hero can reach 2 of 3 ledges and 2 of 2 prizes.
        Jump styles considered: run -3, 0, +3 with jump 0, 5, and no steering in the air.

      Unreachable ledges:
        ledge 1  x -15..-1, y 100
        Jump styles considered: run -3, 0, +3 with jump 0, 5, and no steering in the air.

      Places with no way back to the start:
        ledge 3
          out of reach from there: key, exit
        Jump styles considered: run -3, 0, +3 with jump 0, 5, and no steering in the air.

      Reachable ledges, with the hardest jump on the best route to each:
        ledge 2  x 0..39, y 0      start
        ledge 3  x 33..239, y -90  no timing

      Route to key, whose hardest jump works from 39 positions:
        run +3, jump 5  from x 1..39, y 0  39 positions  touches key, and lands  <- hardest

      Route to exit, which needs no timing:
        walk      touches exit
      """)
  })
}

// Strides of 3 from the start only get to x 36 and x 39.
test "the hero may take off from between its strides" with scenarios {
  solids = [solid(0, -10, 39, 10), Solid { ..solid(80, -10, 40, 10), name: "far side" }]
  with_level(for_sprite_hero(level_of(solids)), () => {
    expect run_command("route level.json 2") == printed("""
      Route to ledge 2 (far side), whose hardest jump works from 2 positions:
        run +3, jump 5  from x 37..38, y 0  2 positions  lands on ledge 2 (far side)  <- hardest
      """)
  })
}
