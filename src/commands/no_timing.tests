// Which jumps the commands print with `no timing`, and which with a count.
import server/scenarios { run_command }
import /src/level { Hero, Level, Point, Solid }
import /src/main { printed, with_level }
import /src/samples { hazard, level_of, one_way, prize, solid }

// Three planks in a shaft that the hero has 5 positions in, and then a leap to the door.
fn shaft_of_planks() -> Level {
  shaft = [solid(0, -16, 16, 16), solid(-16, 0, 16, 96), solid(16, 0, 16, 96)]
  planks = List.filled_by(3, at => one_way(0, 28 + 32 * at, 16, 4))
  prizes = [prize("key", 4, 68, 8, 8), prize("door", 104, 96, 8, 16)]
  Level {
    ..level_of(shaft + planks + [solid(88, 80, 32, 16)], prizes),
    hero: Hero { width: 12, height: 20 },
    run_speeds: [0, 3],
    jump_strengths: [8],
    start: Point { x: 2, y: 0 },
  }
}

test "a standing jump that can't miss isn't the hardest on a route" with scenarios {
  with_level(shaft_of_planks(), () => {
    expect run_command("check level.json") == printed("""
      From ledge 2, the hero can reach 5 of 5 ledges and 2 of 2 prizes.
        Jump styles considered: run -3, 0, +3 with jump 0, 8, and no steering in the air.

      Places with no way back to the start:
        ledge 1, ledge 5
          out of reach from there: key
        ledge 3
          no prize is lost by going there
        ledge 4
          no prize is lost by going there
        Jump styles considered: run -3, 0, +3 with jump 0, 8, and no steering in the air.

      Reachable ledges, with the hardest jump on the best route to each:
        ledge 1  x -27..31, y 96  no timing
        ledge 2  x 0..4, y 0      start
        ledge 3  x 0..4, y 32     no timing
        ledge 4  x 0..4, y 64     no timing
        ledge 5  x 77..119, y 96  9 positions

      Route to key, which needs no timing:
        run 0, jump 8  from x 0..4, y 0   no timing  lands on ledge 3
        run 0, jump 8  from x 0..4, y 32  no timing  touches key, and lands

      Route to door, whose hardest jump works from 9 positions:
        run 0, jump 8   from x 0..4, y 0     no timing    lands on ledge 3
        run 0, jump 8   from x 0..4, y 32    no timing    lands on ledge 4
        run 0, jump 8   from x 0..4, y 64    no timing    lands on ledge 1
        run +3, jump 8  from x 23..31, y 96  9 positions  lands on ledge 5  <- hardest
        walk                                              touches door
      """)
    expect run_command("check level.json --brief") == printed("""
      The hero can reach 2 of 2 prizes.
        door  9 positions
        key   no timing
      """)
    expect run_command("route level.json 3") == printed("""
      Route to ledge 3, which needs no timing:
        run 0, jump 8  from x 0..4, y 0  no timing  lands on ledge 3
      """)
  })
}

test "a running jump keeps its count, and so does a standing one that can miss" with scenarios {
  solids = [
    Solid { ..solid(0, -2, 10, 2), name: "floor" },
    solid(-2, 0, 2, 40),
    solid(10, 0, 2, 40),
    Solid { ..one_way(2, 3, 8, 1), name: "plank" },
  ]
  gem = prize("gem", 0, 15, 10, 1)
  level = Level {
    ..level_of(solids, [gem], [hazard("spikes", 0, 20, 10, 1)]),
    hero: Hero { width: 2, height: 2 },
    run_speeds: [0, 2],
    jump_strengths: [3, 6],
  }

  with_level(level, () => {
    expect run_command("list level.json 2") == printed("""
      Jump styles considered: run -2, 0, +2 with jump 0, 3, 6, and no steering in the air.

      From ledge 2 (floor), x 0..8, y 0:
        run +2, jump 3  from x 0..8, y 0  9 positions  lands on ledge 3 (plank)
        run 0, jump 3   from x 1..8, y 0  8 positions  lands on ledge 3 (plank)
        run 0, jump 6   from x 0..8, y 0  no timing    touches gem, and dies
        run +2, jump 6  from x 0..8, y 0  9 positions  touches gem, and dies
        run -2, jump 6  from x 0..8, y 0  9 positions  touches gem, and dies
      """)
  })
}

test "a standing jump from a ledge of one position needs no timing" with scenarios {
  cell = [solid(0, -1, 1, 1), solid(-1, 0, 1, 20), solid(1, 0, 1, 20)]
  with_level(Level { ..level_of(cell, [prize("gem", 0, 5)]), run_speeds: [0] }, () => {
    expect run_command("check level.json --brief")
      == printed("The hero can reach 1 of 1 prize.\n  gem  no timing")
  })
}
