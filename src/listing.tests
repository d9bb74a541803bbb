import ./level { Solid }
import ./samples { level_of, solid }

// This runs out of time if each row looks through the floor's tiles for its name.
test "many jumps that land on a floor of many tiles are listed quickly" {
  floor = List.filled_by(200_000, x => Solid { ..solid(x, -1, 1, 1), name: "grass" })
  platforms = List.filled_by(15_000, id => solid(20 + 13 * id, 2, 2, 1))
  course = Course(level_of(floor + platforms))
  texts = of_ledges(course, course.ledge_ids().filter(id => id != course.start))
  expect texts.size == 15_000
  expect texts.all(text => text.count("lands on ledge 1 (grass)") == 4)
}
