import ./level { Hero, Level }
import ./model { Spot }
import ./samples { level_of, prize, random_level, solid }

fn spot_of(course: Course, goal: Goal) -> Spot {
  match goal {
    :ledge(id) => :ledge(course.ledges.areas[id].left, course.ledges.areas[id].top)
    :prize(id) => :prize(id)
    :fatal_prize(id) => :fatal_prize(id)
  }
}

// A prize that can be had safely is never reported as fatal, so that goal is left out.
fn goals_to_report(survey: Survey) -> List<Goal> {
  prizes = List.filled_by(survey.course.level.prizes.size, id => id)
  List.filled_by(survey.course.ledges.areas.size, id => Goal.ledge(id))
    + prizes.map(id => Goal.prize(id))
    + prizes.filter(id => not survey.reaches(:prize(id))).map(id => Goal.fatal_prize(id))
}

test "a stepping stone is used if it makes the hardest jump easier" {
  survey =
    Survey(Course(level_of([solid(0, -1, 10, 1), solid(14, -1, 4, 1), solid(25, -1, 10, 1)])))
  expect survey.route_to(:ledge(2)).map(move => (move.from(), move.margin())) == [(0, 4), (1, 4)]
}

test "a survey reaches what the model does, with the same hardest jump" (seed: u64) {
  level = random_level(seed)
  survey = Survey(Course(level))
  expected = model.best_margins(model.ways(level), model.ledge_at(level, 0, 0))
  for goal in goals_to_report(survey) {
    best = expected.get(spot_of(survey.course, goal))
    expect survey.reaches(goal) == (best is not none)
    if best is some(margin) {
      hardest = survey.route_to(goal).map(move => move.margin()).min() else no_timing
      expect survey.margin_to(goal) == hardest
      expect min(hardest, model.no_timing) == margin
    }
  }
}

test "every route can be played in the model, from any of its takeoffs" (seed: u64) {
  level = random_level(seed)
  survey = Survey(Course(level))
  for goal in goals_to_report(survey).filter(goal => survey.reaches(goal)) {
    var at = model.ledge_at(level, 0, 0)
    for move in survey.route_to(goal) {
      expect spot_of(survey.course, :ledge(move.from())) == at
      next = spot_of(survey.course, move.goal())
      if move is :jump(jump) {
        y = survey.course.ledges.areas[jump.from].top
        for x in jump.first..=jump.last {
          expect model.can_stand(level, x, y) and model.ledge_at(level, x, y) == at
          expect model.spots_hit(level, x, y, jump.style.run, jump.style.strength).has(next)
        }
      }

      at = next
    }

    expect at == spot_of(survey.course, goal)
  }
}

fn styles_to(level: Level, goal: Goal) -> List<Text> {
  Survey(Course(level)).route_to(goal).map(move => match move {
    :jump(jump) => "{jump.style}"
    :walk(_, _) => "walk"
  })
}

test "a tie goes to the slower style, though it leaves from another ledge" {
  solids = [solid(36, -6, 4, 4), solid(-4, -2, 20, 2), solid(40, 20, 8, 1), solid(16, 8, 4, 11)]
  level = Level {
    ..level_of(solids),
    hero: Hero { width: 1, height: 7 },
    run_speeds: [9, 4],
    jump_strengths: [6],
  }

  route = styles_to(level, :ledge(1))
  expect route.size == 2 and route[1] == "run -4, jump 6"
}

test "a tie goes to the weaker style, though it runs the other way" {
  banner = prize("banner", -4, 3, 7, 1)
  level = Level { ..level_of([solid(0, -1, 1, 1)], [banner]), jump_strengths: [2, 3] }
  expect styles_to(level, :fatal_prize(0)) == ["run -2, jump 2"]
}

// How NOTES.md ranks a route that ends with this way. The larger is the better.
fn rank(hardest_before: Int, moves_before: Int, way: model.Way) -> (Int, Int, Int, Int, Int) {
  (min(hardest_before, way.margin), -moves_before - 1, way.margin, -way.speed, -way.strength)
}

fn way_of(course: Course, move: Move) -> model.Way {
  (speed, strength) = match move {
    :jump(jump) => (jump.style.run.abs(), jump.style.strength)
    :walk(_, _) => (0, 0)
  }

  from = spot_of(course, :ledge(move.from()))
  margin = min(move.margin(), model.no_timing)
  model.Way { from, to: spot_of(course, move.goal()), margin, speed, strength }
}

test "a route extends a best route, by the move that wins all of the model's ties" (seed: u64) {
  level = random_level(seed)
  survey = Survey(Course(level))
  course = survey.course
  ways = model.ways(level)
  var arrivals = Map<Spot, (Int, Int)>()
  for id in survey.reached_ledges() {
    hardest = min(survey.margin_to(:ledge(id)), model.no_timing)
    arrivals[spot_of(course, :ledge(id))] = (hardest, survey.route_to(:ledge(id)).size)
  }

  for goal in goals_to_report(survey).filter(goal => survey.reaches(goal)) {
    route = survey.route_to(goal)
    last = route.last() else continue
    expect route == survey.route_to(:ledge(last.from())) + [last]

    chosen = way_of(course, last)
    (hardest, moves) = arrivals[chosen.from]
    rivals = ways.filter(way => way.to == chosen.to).filter_map(way => {
      (rival_hardest, rival_moves) = try arrivals.get(way.from)
      rank(rival_hardest, rival_moves, way)
    })

    expect rivals.max() == rank(hardest, moves, chosen)
  }
}
