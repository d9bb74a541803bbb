// What becomes of each prize. Both reports take it from here, so that they agree.
import ./chain { can_reach }
import ./course { Course }
import ./survey { Survey, is_best }
import ./wording

pub type Verdict =
  | reached(margin: Int)  // This is the margin of the hardest jump on the best route.
  | only_by_dying
  | never_touched

pub fn Verdict.is_reached(self) -> Bool { self is :reached(_) }

pub fn Verdict.words(self) -> Text {
  match self {
    :reached(margin) => wording.margin(margin)
    :only_by_dying => "only by dying"
    :never_touched => "never touched"
  }
}

pub spec fn Verdict.is_true_of(self, course: Course, id: Size) -> Bool {
  can_have = can_reach(course, course.start, :prize(id))
  can_die_for = can_reach(course, course.start, :fatal_prize(id))
  match self {
    :reached(margin) => can_have and is_best(course, :prize(id), margin)
    :only_by_dying => not can_have and can_die_for
    :never_touched => not can_have and not can_die_for
  }
}

// Whether these are the verdicts of a level's prizes, in its order.
pub spec fn are_true(course: Course, verdicts: [Verdict]) -> Bool {
  verdicts.size == course.level.prizes.size
    and every id, verdict in verdicts { verdict.is_true_of(course, id) }
}

pub fn of_prizes(survey: Survey) -> List<Verdict> {
  claim are_true(survey.course, result)

  List.filled_by(survey.course.level.prizes.size, id => of_prize(survey, id))
}

fn of_prize(survey: Survey, id: Size) -> Verdict {
  proved require id < survey.course.level.prizes.size
  claim result.is_true_of(survey.course, id)

  // A prize that the hero can't have is given the right reason in words, too.
  claim if not can_reach(survey.course, survey.course.start, :prize(id)) {
    result.words()
      == if can_reach(survey.course, survey.course.start, :fatal_prize(id)) {
        "only by dying"
      } else {
        "never touched"
      }
  }

  if survey.reaches(:prize(id)) { return :reached(survey.margin_to(:prize(id))) }
  if survey.reaches(:fatal_prize(id)) { :only_by_dying } else { :never_touched }
}
