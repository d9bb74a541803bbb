// What the replay command prints.
import server/scenarios { run_command }
import /src/level { Hero, Level }
import /src/main { cave, printed, with_file, with_level }
import /src/samples { floor, for_tall_hero, hazard, level_of, one_way, prize, random_level, solid }
import /src/transcript

// A hero who is 12 high, under a ceiling at this y.
fn room_with_ceiling(y: Int) -> Level {
  room = level_of([solid(0, -10, 40, 10), solid(0, y, 40, 10)])
  Level { ..room, hero: Hero { width: 8, height: 12 } }
}

test "replay prints each frame, and a prize when it's first touched" with scenarios {
  with_file("cave.json", cave, () => {
    expect run_command("replay cave.json --x 204 --y -70 --run -3 --jump 2") == printed("""
      frame 0: x 204, y -70
      frame 1: x 201, y -68
      frame 2: x 198, y -67, touches door
      frame 3: x 195, y -67
      frame 4: x 192, y -68
      frame 5: x 189, y -70
      The hero lands.
      """)
    expect run_command("replay - --x 247 --y -70 --run 3 --jump 0", input: cave).stdout
      .ends_with("frame 8: x 271, y -98\nThe hero falls out of the level.\n")
  })
}

test "replay ends at the position of death, and names the first hazard there" with scenarios {
  prizes = [prize("coin", 10, 2), prize("gem", 11, 2)]
  hazards = [hazard("beam", 10, 1, 1, 20), hazard("spikes", 10, 0, 4, 1)]
  level = for_tall_hero(level_of([floor], prizes, hazards))
  with_level(level, () => {
    expect run_command("replay level.json --x 0 --y 0 --run 20 --jump 4") == printed("""
      frame 0: x 0, y 0
      frame 1: x 9, y 0, touches coin
      The hero dies on beam.
      """)
  })
}

test "a fall goes on down to a hazard that's below every solid" with scenarios {
  level = for_tall_hero(level_of([floor], hazards: [hazard("lava", 40, -30, 60, 2)]))
  with_level(level, () => {
    expect run_command("replay level.json --x 39 --y 0 --run 2 --jump 0") == printed("""
      frame 0: x 39, y 0
      frame 1: x 41, y 0
      frame 2: x 43, y -1
      frame 3: x 45, y -3
      frame 4: x 47, y -6
      frame 5: x 49, y -10
      frame 6: x 51, y -15
      frame 7: x 53, y -21
      frame 8: x 55, y -28
      frame 9: x 57, y -29
      The hero dies on lava.
      """)
    expect run_command("replay level.json --x -1 --y 0 --run -2 --jump 0").stdout
      .ends_with("frame 9: x -19, y -36\nThe hero falls out of the level.\n")
  })
}

test "a jump goes up through a one-way solid, and lands on it" with scenarios {
  level = for_tall_hero(level_of([floor, one_way(0, 6, 12, 1)]))
  with_level(level, () => {
    expect run_command("replay level.json --x 4 --y 0 --run 0 --jump 4") == printed("""
      frame 0: x 4, y 0
      frame 1: x 4, y 4
      frame 2: x 4, y 7
      frame 3: x 4, y 9
      frame 4: x 4, y 10
      frame 5: x 4, y 10
      frame 6: x 4, y 9
      frame 7: x 4, y 7
      The hero lands.
      """)
  })
}

test "a jump that stops rising just at the top of a one-way solid lands at once" with scenarios {
  level = for_tall_hero(level_of([floor, one_way(0, 9, 12, 1)]))
  with_level(level, () => {
    expect run_command("replay level.json --x 4 --y 0 --run 0 --jump 4") == printed("""
      frame 0: x 4, y 0
      frame 1: x 4, y 4
      frame 2: x 4, y 7
      frame 3: x 4, y 9
      frame 4: x 4, y 10
      The hero lands.
      """)
  })
}

test "a hero whose head just reaches a ceiling keeps its speed" with scenarios {
  with_level(room_with_ceiling(17), () => {
    expect run_command("replay level.json --x 0 --y 0 --run 0 --jump 5") == printed("""
      frame 0: x 0, y 0
      frame 1: x 0, y 5
      frame 2: x 0, y 5
      frame 3: x 0, y 4
      frame 4: x 0, y 2
      frame 5: x 0, y 0
      The hero lands.
      """)
  })
}

test "a hero loses its speed when a ceiling cuts its move short" with scenarios {
  with_level(room_with_ceiling(16), () => {
    expect run_command("replay level.json --x 0 --y 0 --run 0 --jump 5") == printed("""
      frame 0: x 0, y 0
      frame 1: x 0, y 4
      frame 2: x 0, y 3
      frame 3: x 0, y 1
      frame 4: x 0, y 0
      The hero lands.
      """)
  })
}

test "replay prints the model's frames and touches" (seed: u64, run: i8, strength: u8)
    with scenarios {
  level = random_level(seed)
  style = "--run {run % 7} --jump {strength % 7}"
  with_level(level, () => {
    for ledge in transcript.ledges_of(level) {
      (x, y) = (if run < 0 { ledge.left } else { ledge.right }, ledge.y)
      expect run_command("replay level.json --x {x} --y {y} {style}")
        == printed(transcript.replay(level, x, y, run % 7, strength % 7))
    }
  })
}
