import ./level { Point, Solid }
import ./samples { level_of, one_way, prize, solid }

fn drops(course: Course) -> List<(Int, Int, Goal, Bool)> {
  course.jumps_from(course.start)
    .filter(jump => jump.style.strength == 0)
    .map(jump => (jump.first, jump.last, jump.goal, jump.needs_timing))
}

test "the hero has to start on a ledge" {
  level = level_of([solid(0, -1, 10, 1)])
  expect Course(Level { ..level, start: Point { x: 0, y: 1 } }) fails :in_the_air
  expect Course(Level { ..level, start: Point { x: 0, y: -1 } }) fails :inside_a_solid
  expect Course(level_of([])) fails :in_the_air
}

test "running off an edge needs no timing if the whole last stride works" {
  course = Course(level_of([solid(0, -1, 10, 1), solid(-20, -2, 50, 1)]))
  expect drops(course) == [(8, 9, :ledge(2), false), (0, 1, :ledge(0), false)]
}

test "running off an edge needs timing if part of the last stride misses" {
  course = Course(level_of([solid(0, -1, 10, 1), solid(13, -2, 1, 1), solid(-4, -2, 1, 1)]))
  expect drops(course) == [(9, 9, :ledge(2), true), (0, 0, :ledge(0), true)]
}

test "what the hero can walk to takes no jump" {
  course = Course(level_of([solid(0, -1, 50, 1)], [prize("coin", 20, 0)]))
  expect course.prizes_on(0) == [0]
  expect course.jumps_from(0) == []
}

test "a ledge is named after a solid that holds it up" {
  bridge = Solid { ..solid(10, -1, 10, 1), name: "bridge" }
  course = Course(level_of([solid(0, -1, 10, 1), bridge, solid(30, -1, 10, 1)]))
  expect course.ledge_names[0] == "bridge"
  expect course.ledge_names[1] is none
}

test "the first solid in the level gives the name, wherever it is under the ledge" {
  (west, east) =
    (Solid { ..solid(0, -1, 10, 1), name: "west" }, Solid { ..solid(10, -1, 10, 1), name: "east" })
  buried = Solid { ..solid(0, -2, 20, 1), name: "buried" }
  expect Course(level_of([buried, west, east])).ledge_names[0] == "west"
  expect Course(level_of([buried, east, west])).ledge_names[0] == "east"
}

test "a one-way solid only names a ledge that's at the height of its top" {
  hill = Solid { ..one_way(0, -3, 5, each(4, 9)), name: "hill" }
  course = Course(level_of([hill, Solid { ..solid(0, -1, 10, 1), name: "floor" }]))
  expect course.ledge_names.map(name => name else "") == ["floor", "hill"]
}

test "the hero may start on a one-way solid, or inside one on some other top" {
  expect Course(level_of([one_way(0, -1, 10, 1), one_way(0, -5, 10, 9)])).start == 0
  expect Course(level_of([one_way(0, -5, 10, 9)])) fails :in_the_air
}
