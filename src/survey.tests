import ./model { Spot }
import ./samples { level_of, random_level, solid }

fn spot_of(course: Course, goal: Goal) -> Spot {
  match goal {
    :ledge(id) => :ledge(course.ledges.areas[id].left, course.ledges.areas[id].top)
    :prize(id) => :prize(id)
    :fatal_prize(id) => :fatal_prize(id)
  }
}

// A prize that can be had safely is never reported as fatal, so that goal is left out.
fn goals_to_report(survey: Survey) -> List<Goal> {
  prizes = List.filled_by(survey.course.level.prizes.size, id => id)
  List.filled_by(survey.course.ledges.areas.size, id => Goal.ledge(id))
    + prizes.map(id => Goal.prize(id))
    + prizes.filter(id => not survey.reaches(:prize(id))).map(id => Goal.fatal_prize(id))
}

test "a stepping stone is used if it makes the hardest jump easier" {
  survey =
    Survey(Course(level_of([solid(0, -1, 10, 1), solid(14, -1, 4, 1), solid(25, -1, 10, 1)])))
  expect survey.route_to(:ledge(2)).map(move => (move.from(), move.margin())) == [(0, 4), (1, 4)]
}

test "reaches what the model does, with the same hardest jump" (seed: u64) {
  level = random_level(seed)
  survey = Survey(Course(level))
  expected = model.best_margins(model.ways(level), model.ledge_at(level, 0, 0))
  for goal in goals_to_report(survey) {
    best = expected.get(spot_of(survey.course, goal))
    expect survey.reaches(goal) == (best is not none)
    if best is some(margin) {
      hardest = survey.route_to(goal).map(move => move.margin()).min() else no_risk
      expect survey.margin_to(goal) == hardest
      expect min(hardest, model.no_timing) == margin
    }
  }
}

test "every route can be played in the model, from any of its takeoffs" (seed: u64) {
  level = random_level(seed)
  survey = Survey(Course(level))
  for goal in goals_to_report(survey).filter(goal => survey.reaches(goal)) {
    var at = model.ledge_at(level, 0, 0)
    for move in survey.route_to(goal) {
      expect spot_of(survey.course, :ledge(move.from())) == at
      next = spot_of(survey.course, move.goal())
      if move is :jump(jump) {
        y = survey.course.ledges.areas[jump.from].top
        for x in jump.first..=jump.last {
          expect model.can_stand(level, x, y) and model.ledge_at(level, x, y) == at
          expect model.spots_hit(level, x, y, jump.style.run, jump.style.strength).has(next)
        }
      }

      at = next
    }

    expect at == spot_of(survey.course, goal)
  }
}
