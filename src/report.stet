// What the check and route commands print.
import ./chain { Move, can_reach }
import ./course { Course }
import ./routes { no_timing }
import ./survey { Survey, is_best }
import ./takeoffs { Goal }
import ./traps
import ./verdict { Verdict }
import ./wording

// Passes the report to `print` a section at a time, since a long level's routes add up.
pub fn whole<E>(survey: Survey, print: fn(Str) fails E) {
  verdicts = verdict.of_prizes(survey)
  print(summary(survey, verdicts))
  denials = [unreachable_prizes(survey, verdicts), unreachable_ledges(survey), no_way_back(survey)]
  for found in denials {
    if found is some(text) { print("\n{text}") }
  }

  print("\n{reachable_ledges(survey)}")
  for id, prize in survey.course.level.prizes {
    if verdicts[id].is_reached() { print("\n{route(survey, :prize(id), prize.name)}") }
  }
}

// A count and a line for each prize. It builds no route, so it stays short and quick.
pub fn brief(survey: Survey) -> Text {
  claim Survey.route_to never called

  course = survey.course
  verdicts = verdict.of_prizes(survey)
  heading = "The hero can reach {prize_count(verdicts)}."
  rows: List<List<Text>> =
    worst_first(course, verdicts).map(id => [wording.prize(course, id), verdicts[id].words()])
  text = section(heading, rows)
  if verdicts.all(prize => prize.is_reached()) { text } else { with_styles(course, text) }
}

// The prizes that can't be reached, and then the rest by their hardest jumps. The sort is stable.
fn worst_first(course: Course, verdicts: [Verdict]) -> List<Size> {
  proved require verdict.are_true(course, verdicts)

  // No prize is left out or listed twice.
  claim result.size == course.level.prizes.size
  claim every id in 0..course.level.prizes.size { result.has(id) }

  claim every later in 0..result.size {
    every earlier in 0..later { goes_above(course, result[earlier], result[later]) }
  }

  course.prize_ids().sorted_by(id => {
    if verdicts[id] is :reached(margin) { (true, margin) } else { (false, 0) }
  })
}

// Whether one prize is in more trouble than another, or in as much and earlier in the level.
spec fn goes_above(course: Course, id: Size, other: Size) -> Bool {
  has_other = can_reach(course, course.start, :prize(other))
  if not can_reach(course, course.start, :prize(id)) { return has_other or id < other }
  has_other and any margin: Int {
    any other_margin: Int {
      is_best(course, :prize(id), margin)
        and is_best(course, :prize(other), other_margin)
        and (margin < other_margin or margin == other_margin and id < other)
    }
  }
}

pub fn route_to_ledge(survey: Survey, id: Size) -> Text {
  name = wording.ledge(survey.course, id)
  if survey.reaches(:ledge(id)) { return route(survey, :ledge(id), name) }
  with_styles(survey.course, "There's no route to {name}.\n")
}

fn section(heading: Str, rows: [List<Text>]) -> Text { "{heading}\n{wording.indented(rows)}" }

// Whatever says that something can't be reached has to end with the styles that were considered.
fn with_styles(course: Course, text: Str) -> Text {
  "{text}  {wording.styles_considered(course)}\n"
}

// A section on what can't be reached, or none if there's nothing to put in it.
fn denial(course: Course, heading: Str, rows: [List<Text>]) -> Text? {
  if rows.is_empty() { none } else { with_styles(course, section(heading, rows)) }
}

// The full report names the styles at its top, even if everything can be reached.
fn summary(survey: Survey, verdicts: [Verdict]) -> Text {
  course = survey.course
  ledges = "{survey.reached_ledges().size.with_commas()} of {course.ledges.areas.size.with_noun("ledge", "ledges")}"
  start = wording.ledge(course, course.start)
  with_styles(course, "From {start}, the hero can reach {ledges} and {prize_count(verdicts)}.\n")
}

fn prize_count(verdicts: [Verdict]) -> Text {
  reached = verdicts.count(prize => prize.is_reached())
  "{reached.with_commas()} of {verdicts.size.with_noun("prize", "prizes")}"
}

fn unreachable_prizes(survey: Survey, verdicts: [Verdict]) -> Text? {
  var rows = List<List<Text>>()
  for id, prize in survey.course.level.prizes {
    if verdicts[id].is_reached() { continue }
    var why = verdicts[id].words()
    if verdicts[id] is :only_by_dying
        and survey.route_to(:fatal_prize(id)).last() is some(:jump(jump)) {
      why.add(", as with {jump.style} {wording.takeoff_range(survey.course, jump)}")
    }

    rows.push([prize.name, why])
  }

  denial(survey.course, "Unreachable prizes:", rows)
}

fn unreachable_ledges(survey: Survey) -> Text? {
  course = survey.course
  rows =
    course.ledge_ids().filter(id => not survey.reaches(:ledge(id))).map(id => ledge_row(course, id))
  denial(course, "Unreachable ledges:", rows)
}

fn no_way_back(survey: Survey) -> Text? {
  course = survey.course
  var rows = List<List<Text>>()
  for trap in traps.find_all(survey) {
    rows.push([trap.ledges.map(id => wording.ledge(course, id)).join(", ")])
    lost = trap.lost_prizes.map(id => wording.prize(course, id)).join(", ")
    rows.push([
      if lost.is_empty() {
        "  no prize is lost by going there"
      } else {
        "  out of reach from there: {lost}"
      },
    ])
  }

  denial(course, "Places with no way back to the start:", rows)
}

fn reachable_ledges(survey: Survey) -> Text {
  course = survey.course
  rows = survey.reached_ledges().map(id => {
    hardest = if id == course.start {
      "start"
    } else {
      wording.margin(survey.margin_to(:ledge(id)))
    }

    ledge_row(course, id) + [hardest]
  })

  section("Reachable ledges, with the hardest jump on the best route to each:", rows)
}

fn ledge_row(course: Course, id: Size) -> List<Text> {
  [wording.ledge(course, id), wording.extent(course, id)]
}

fn route(survey: Survey, goal: Goal, name: Str) -> Text {
  moves = survey.route_to(goal)
  if moves.is_empty() { return "The hero starts on {name}.\n" }

  hardest = survey.margin_to(goal)
  rows = moves.map(move => {
    row = move_row(survey.course, move)
    if move.margin() == hardest and hardest != no_timing { row + ["<- hardest"] } else { row }
  })

  difficulty = if hardest == no_timing {
    "which needs no timing"
  } else {
    "whose hardest jump works from {wording.margin(hardest)}"
  }

  section("Route to {name}, {difficulty}:", rows)
}

fn move_row(course: Course, move: Move) -> List<Text> {
  match move {
    :jump(jump) => wording.jump_row(course, jump)
    :walk(_, prize) => ["walk", "", "", "touches {wording.prize(course, prize)}"]
  }
}
