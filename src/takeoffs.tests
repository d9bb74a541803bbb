import ./ledges
import ./level { Level }
import ./model
import ./samples { hazard, level_of, prize, random_level, solid }

// The intervals of one jump from the leftmost ledge. It's back at its own height after 14 units,
// and goes 2 more before it drops, since a frame moves sideways first.
fn first_takeoffs(level: Level) -> List<Takeoffs> {
  world = World(level)
  all_ledges = ledges.find_all(world)
  find_all(world, all_ledges, all_ledges.areas[0], Style { run: 2, strength: 3 })
}

test "a gap at the limit of a jump leaves one takeoff, and one unit more leaves none" {
  expect first_takeoffs(level_of([solid(0, -1, 10, 1), solid(25, -1, 10, 1)]))
    == [Takeoffs { first: 9, last: 9, goal: :ledge(1) }]
  expect first_takeoffs(level_of([solid(0, -1, 10, 1), solid(26, -1, 10, 1)])) == []
}

test "a prize is safe only from the takeoffs that also land" {
  level = level_of([solid(0, -1, 10, 1), solid(20, -1, 10, 1)], [prize("gem", 12, 6)])
  expect first_takeoffs(level) == [
    Takeoffs { first: 2, last: 3, goal: :fatal_prize(0) },
    Takeoffs { first: 4, last: 9, goal: :ledge(1) },
    Takeoffs { first: 4, last: 6, goal: :prize(0) },
  ]
}

test "deaths on a hazard and by falling share an interval" {
  level = level_of([solid(0, -1, 10, 1)], [prize("gem", 12, 6)], [hazard("lava", 20, -3, 2, 2)])
  expect first_takeoffs(level) == [Takeoffs { first: 2, last: 6, goal: :fatal_prize(0) }]
}

test "a hazard in the air splits an interval" {
  level =
    level_of([solid(0, -1, 10, 1), solid(14, -1, 20, 1)], hazards: [hazard("saw", 18, 1, 1, 1)])
  expect first_takeoffs(level) == [
    Takeoffs { first: 0, last: 3, goal: :ledge(1) },
    Takeoffs { first: 5, last: 9, goal: :ledge(1) },
  ]
}

fn model_goals(level: Level, areas: [Area], x: Int, y: Int, style: Style) -> List<Goal> {
  flight = model.fly(level, x, y, style.run, style.strength)
  if not flight.has_landed { return flight.prizes.map(id => Goal.fatal_prize(id)) }
  (end_x, end_y) = flight.path[flight.path.size - 1]
  ledge = areas.find_where(area => area.top == end_y and area.left <= end_x <= area.right)
  flight.prizes.map(id => Goal.prize(id)) + [Goal.ledge(ledge else panic("no ledge"))]
}

test "the intervals are the model's, to the unit" (seed: u64, run: i8, strength: u8) {
  level = random_level(seed)
  world = World(level)
  all_ledges = ledges.find_all(world)
  style = Style { run: run % 7, strength: strength % 7 }
  for from in all_ledges.areas {
    var expected = List<Takeoffs>()
    for x in from.left..=from.right {
      for goal in model_goals(level, all_ledges.areas, x, from.top, style) {
        if edit expected.first_where(other => other.goal == goal and other.last == x - 1)
            is some(open) {
          open.last = x
        } else {
          expected.push(Takeoffs { first: x, last: x, goal })
        }
      }
    }

    found = find_all(world, all_ledges, from, style)
    expect found.size == expected.size and Set.of(found) == Set.of(expected)
  }
}
