const source = """
  \{
    "hero": \{"width": 2, "height": 3},
    "gravity": 1,
    "run_speeds": [0, 2],
    "jump_strengths": [4],
    "start": \{"x": -5, "y": 0},
    "solids": [\{"x": -10, "y": -1, "width": 20, "height": 1}],
    "prizes": [
      \{"name": "key", "x": 1, "y": 6, "width": 1, "height": 1},
      \{"name": "door", "x": 8, "y": 0, "width": 2, "height": 4}
    ],
    "hazards": [
      \{"name": "saw", "x": 3, "y": 0, "width": 1, "height": 1},
      \{"name": "saw", "x": 5, "y": 0, "width": 1, "height": 2}
    ]
  }
  """

// Returns what's said to be wrong with the level above, once `from` is replaced in it.
fn complaint(from: Str, to: Str) -> Text {
  _ = parse(source.replace(from, to)) catch e { return "{e}" }
  "none"
}

test "a level is read from JSON" {
  level = parse(source)
  expect level.hero == Hero { width: 2, height: 3 }
  expect level.start == Point { x: -5, y: 0 }
  expect level.solids == [Solid { name: none, x: -10, y: -1, width: 20, height: 1 }]
  expect level.prizes.map(prize => prize.name) == ["key", "door"]
  expect level.hazards.map(hazard => (hazard.name, hazard.x)) == [("saw", 3), ("saw", 5)]
}

test "a solid is one-way only if it says so" {
  is_one_way = each(true, false)
  level = parse(source.replace(`"width": 20`, "\"one_way\": {is_one_way}, \"width\": 20"))
  expect level.solids[0].one_way == is_one_way and not parse(source).solids[0].one_way
}

test "a bad level's message says which value is wrong, and why" {
  expect complaint(`"gravity": 1`, `"gravity": 0`) == `"gravity": must be 1 to 1000000000`
  expect complaint(`"gravity": 1`, `"gravity": 0.5`).starts_with(`"gravity": `)
  expect complaint(`"width": 20`, `"width": 1000000001`)
    == `"solids[0].width": must be 1 to 1000000000`
  expect complaint("[0, 2]", "[-2]") == `"run_speeds[0]": must be 0 to 1000000000`
  expect complaint("[0, 2]", "[]") == `"run_speeds": must list at least one speed`
  expect complaint("[4]", "[]") == `"jump_strengths": must list at least one strength`
  expect complaint("prizes", "prises") == "line 8: prises isn't allowed here. Did you mean prizes?"
  expect complaint("door", `a\nb`) == `"prizes[1].name": must be printable text, and not blank`
  expect complaint("door", "key") == "two prizes are named key"
  expect complaint(`"name": "saw", `, "") == `"hazards[0].name": is needed`
  expect complaint("saw", " ") == `"hazards[0].name": must be printable text, and not blank`
}
