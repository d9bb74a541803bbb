// What the list command prints, and that its rows replay as they're printed.
import server/scenarios { run_command }
import /src/level { Solid }
import /src/main { cave, cave_styles, forge, printed, with_file, with_level }
import /src/samples {
  cliff_face, floor, for_tall_hero, hazard, level_of, one_way, prize, random_level, solid,
}
import /src/transcript { lines_of }

// The word that follows the last `marker` in some output, without its punctuation.
fn word_after(output: Str, marker: Str) -> Text {
  words = output.words().list()
  at = words.find_last_where(word => word == marker) else panic("no {marker} in {output}")
  words[at + 1].trim_chars(ascii_set(",:"))
}

// The ends of the last `x 3..7` or `x 3` in some output.
fn last_span(output: Str) -> (Int, Int) {
  ends = word_after(output, "x").split('.').filter_map(number => number.to_int())
  (ends[0], ends[ends.size - 1])
}

// Whether the replay command, from this x, ends as a row of the list command says.
fn replays_as_listed(file: Str, headings: [Str], row: Str, x: Int) -> Bool {
  style = "--run {word_after(row, "run")} --jump {word_after(row, "jump")}"
  replayed = run_command("replay {file} --x {x} --y {word_after(row, "y")} {style}").stdout
  ending = replayed.lines().last() else return false
  has_died = ending == "The hero falls out of the level." or ending.starts_with("The hero dies on ")
  if not (if row.ends_with("dies") { has_died } else { ending == "The hero lands." }) {
    return false
  }

  if row.contains("touches") {
    return replayed.contains("touches {word_after(row, "touches")}")
  }

  heading = headings[(word_after(row, "ledge").to_int() else panic("no ledge in {row}")) - 1]
  (left, right) = last_span(heading)
  word_after(replayed, "y") == word_after(heading, "y") and left <= last_span(replayed).0 <= right
}

// Replays every `step`th row of the list command, and returns how many rows there are.
fn expect_rows_to_replay(file: Str, step: Int = 1) -> Int {
  listed = run_command("list {file}").stdout
  headings = listed.lines().filter(line => line.starts_with("From ledge"))
  rows = listed.lines().filter(line => line.starts_with("  run"))
  for at in 0..rows.size by step {
    row = rows[at]
    (first, last) = last_span(row)
    for x in [first - 1, first, last, last + 1] {
      expect replays_as_listed(file, headings, row, x) == (first <= x <= last)
    }
  }

  rows.size
}

test "list prints one ledge's jumps, or every ledge's" with scenarios {
  with_file("cave.json", cave, () => {
    expect run_command("list cave.json 3") == printed("""
      {cave_styles}

      From ledge 3 (stump), x 93..111, y 10:
        run -3, jump 0  from x 93..95, y 10    no timing     lands on ledge 2 (ground)
        run -3, jump 5  from x 93..111, y 10   19 positions  lands on ledge 2 (ground)
        run -3, jump 8  from x 93..111, y 10   19 positions  lands on ledge 2 (ground)
        run +3, jump 8  from x 93..111, y 10   19 positions  lands on ledge 4 (cliff)
        run +3, jump 5  from x 94..111, y 10   18 positions  lands on ledge 4 (cliff)
        run +3, jump 0  from x 109..111, y 10  no timing     touches coin, and dies
        run +3, jump 5  from x 93, y 10        1 position    touches coin, and dies
      """)
    expect run_command("list cave.json 5") == printed("""
      {cave_styles}

      From ledge 5 (cellar), x 178..247, y -70:
        walk to door
        no jump in these styles leads anywhere else
      """)
    expect run_command("list cave.json").stdout.count("From ledge") == 6
  })
}

test "spikes cut a ledge, and a prize among them costs the hero's life" with scenarios {
  prizes = [prize("gem", 18, 0), prize("door", 36, 0, 2, 4)]
  hazards = [hazard("spikes", 18, 0, 4, 2), hazard("embers", 4, -1, 4, 1)]
  level = for_tall_hero(level_of([Solid { ..floor, name: "floor" }], prizes, hazards))
  with_level(level, () => {
    expect run_command("list level.json") == printed("""
      Jump styles considered: run -2, +2 with jump 0, 4, and no steering in the air.

      From ledge 1 (floor), x -1..16, y 0:
        run +2, jump 4  from x 4..14, y 0   11 positions  lands on ledge 2 (floor)
        run +2, jump 0  from x 15..16, y 0  no timing     touches gem, and dies
        run +2, jump 4  from x 15..16, y 0  2 positions   touches gem, and dies

      From ledge 2 (floor), x 22..39, y 0:
        walk to door
        run -2, jump 4  from x 24..34, y 0  11 positions  lands on ledge 1 (floor)
      """)
  })
}

test "the hero walks through a one-way hill, whose top joins an ordinary one" with scenarios {
  hill = Solid { ..one_way(10, -2, 8, 8), name: "hill" }
  step = Solid { ..solid(18, 4, 4, 2), name: "step" }
  solids = [hill, solid(0, -2, 30, 2), step]
  level = for_tall_hero(level_of(solids, [prize("coin", 13, 1)]), run_speeds: [0, 2])
  with_level(level, () => {
    expect run_command("list level.json") == printed("""
      Jump styles considered: run -2, 0, +2 with jump 0, 4, and no steering in the air.

      From ledge 1, x -1..29, y 0:
        walk to coin
        run 0, jump 4   from x 9..16, y 0   8 positions  lands on ledge 2 (hill)
        run +2, jump 4  from x -1..5, y 0   7 positions  lands on ledge 2 (hill)
        run -2, jump 4  from x 24..29, y 0  6 positions  lands on ledge 2 (hill)

      From ledge 2 (hill), x 9..21, y 6:
        run +2, jump 0  from x 20..21, y 6  no timing   lands on ledge 1
        run -2, jump 0  from x 9..10, y 6   no timing   lands on ledge 1
        run -2, jump 4  from x 21, y 6      1 position  lands on ledge 1
      """)
  })
}

test "a slide down a wall of tiles ends on a plank, above the gem and the thorns" with scenarios {
  with_level(cliff_face(), () => {
    expect run_command("list level.json") == printed("""
      Jump styles considered: run -3, 0, +3 with jump 0, 5, and no steering in the air.

      From ledge 1 (bottom), x -7..82, y -600:
        no jump in these styles leads anywhere else

      From ledge 2 (top), x -7..39, y 0:
        run +3, jump 0  from x 37..39, y 0  no timing     lands on ledge 3 (plank)
        run +3, jump 5  from x 7..39, y 0   33 positions  lands on ledge 3 (plank)
        run +3, jump 0  from x 37..39, y 0  no timing     touches coin, and lands
        run +3, jump 5  from x 7..39, y 0   33 positions  touches coin, and lands

      From ledge 3 (plank), x 73..82, y -396:
        run -3, jump 0  from x 73..75, y -396  no timing    lands on ledge 1 (bottom)
        run -3, jump 5  from x 74..82, y -396  9 positions  lands on ledge 1 (bottom)

      From ledge 4, x 83..105, y 100:
        run -3, jump 5  from x 83..102, y 100  20 positions  lands on ledge 2 (top)
        run -3, jump 0  from x 83..84, y 100   2 positions   lands on ledge 2 (top)
      """)
  })
}

test "list prints just the model's jumps" (seed: u64) with scenarios {
  level = random_level(seed)
  ledges = transcript.ledges_of(level)
  with_level(level, () => {
    var all: List<Text> = [transcript.styles_line(level)]
    for ledge in ledges {
      lines = lines_of(run_command("list level.json {ledge.number}").stdout)
      expect lines.sorted() == transcript.listing(level, ledges, ledge).sorted()
      all.extend(lines[1..])
    }

    expect lines_of(run_command("list level.json").stdout) == all
  })
}

test "a listed jump replays from both ends of its interval, and not beside it" with scenarios {
  with_file("cave.json", cave, () => { expect expect_rows_to_replay("cave.json") > 30 })
}

test "a listed jump replays as printed among hazards and one-way solids" with scenarios {
  with_file("forge.json", forge, () => { expect expect_rows_to_replay("forge.json") == 15 })
}

test "a listed jump replays as printed among ledges that all have the same y" with scenarios {
  stones = [solid(0, -1, 10, 1), solid(12, -1, 2, 1), solid(15, -1, 1, 1), solid(18, -1, 9, 1)]
  with_level(level_of(stones), () => { expect expect_rows_to_replay("level.json") > 10 })
}

test "a random level's listed jumps replay as printed" (seed: u64) with scenarios {
  with_level(random_level(seed), () => { _ = expect_rows_to_replay("level.json", step: 13) })
}
