import ./level { Level }
import ./model
import ./samples { level_of, random_level, solid }

fn flight_of(level: Level, x: Int, y: Int, style: Style) -> model.Flight {
  var path = List<(Int, Int)>(), first_touches = Map<Int, Int>()
  ending = replay(World(level), style, x, y, (frame, body, touched) => {
    path.push((body.x, body.y))
    expect frame == path.size and touched.is_sorted()
    for id in touched { expect first_touches.put(id, frame) is none }
  })

  model.Flight {
    path,
    has_landed: ending.fate is :landed,
    killer: if ending.fate is :killed(id) { id } else { none },
    prizes: Set.of(first_touches.keys()),
    first_touches,
  }
}

const jump = Style { run: 2, strength: 3 }

test "a jump over flat ground" {
  flight = flight_of(level_of([solid(0, -1, 20, 1)]), 0, 0, jump)
  expect flight.path == [(2, 3), (4, 5), (6, 6), (8, 6), (10, 5), (12, 3), (14, 0)]
  expect flight.has_landed
}

test "a ceiling ends the rise" {
  flight = flight_of(level_of([solid(0, -1, 20, 1), solid(0, 5, 20, 1)]), 0, 0, jump)
  expect flight.path == [(2, 3), (4, 4), (6, 3), (8, 1), (10, 0)]
}

test "the hero slides up a wall, and goes on over its top" {
  flight = flight_of(level_of([solid(0, -1, 20, 1), solid(1, 0, 9, 6)]), 0, 0, jump)
  expect flight.path == [(0, 3), (0, 5), (0, 6), (2, 6)]
  expect flight.has_landed
}

test "a hero who misses everything falls out of the level" {
  flight = flight_of(level_of([solid(0, -1, 1, 1)]), 0, 0, Style { run: -1, strength: 0 })
  expect flight.path == [(-1, 0), (-2, -1), (-3, -3)]
  expect not flight.has_landed
}

test "a replay from any foothold is the model's flight" (seed: u64, run: i8, strength: u8) {
  level = random_level(seed)
  style = Style { run: run % 7, strength: strength % 7 }
  for (x, y) in model.footholds(level) {
    expect flight_of(level, x, y, style) == model.fly(level, x, y, style.run, style.strength)
  }
}
