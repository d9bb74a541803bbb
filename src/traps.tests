import ./model { Spot }
import ./samples { level_of, prize, random_level, solid }

test "a drop is a trap once it's deeper than the hero can jump" {
  shallow = level_of([solid(0, -9, 10, 9), solid(10, -7, 30, 1)], [prize("key", 5, 0)])
  expect find_all(Survey(Course(shallow))) == []

  deep = level_of([solid(0, -9, 10, 9), solid(10, -8, 30, 1)], [prize("key", 5, 0)])
  expect find_all(Survey(Course(deep))) == [Trap { ledges: [1], lost_prizes: [0] }]
}

test "the traps are the model's" (seed: u64) {
  level = random_level(seed)
  course = Course(level)
  spots = course.ledges.areas.map(area => Spot.ledge(area.left, area.top))
  ways = model.ways(level)
  reach = spots.map(spot => model.best_margins(ways, spot))
  start = model.ledge_at(level, 0, 0)
  from_start = model.best_margins(ways, start)

  var expected = List<Trap>()
  for id, spot in spots {
    if not from_start.has(spot) or reach[id].has(start) { continue }
    ledges =
      course.ledge_ids().filter(other => reach[id].has(spots[other]) and reach[other].has(spot))
    lost_prizes = course.prize_ids().filter(prize_id => {
      from_start.has(:prize(prize_id)) and not reach[id].has(:prize(prize_id))
    })

    expected.push_unique(Trap { ledges, lost_prizes })
  }

  expect find_all(Survey(course)) == expected
}
