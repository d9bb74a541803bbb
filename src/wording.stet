// How ledges and jumps are put in words. Ledges are numbered from 1.
//
// A ledge may be in thousands of rows and rest on thousands of tiles, so no row searches the level.
import unicode
import ./course { Course, Jump }
import ./index { Index }
import ./routes { no_timing }
import ./style
import ./takeoffs { Goal }

pub fn styles_considered(course: Course) -> Text {
  "Jump styles considered: {style.describe(course.styles)}."
}

pub fn ledge(course: Course, id: Size) -> Text {
  claim Index.overlapping never called

  if course.ledge_names[id] is some(name) { "ledge {id + 1} ({name})" } else { "ledge {id + 1}" }
}

pub fn extent(course: Course, id: Size) -> Text {
  area = course.ledges.areas[id]
  "x {span(area.left, area.right)}, y {area.top}"
}

pub fn prize(course: Course, id: Size) -> Text { course.level.prizes[id].name }

pub fn hazard(course: Course, id: Size) -> Text { course.level.hazards[id].name }

pub fn margin(positions: Int) -> Text {
  if positions == no_timing { "no timing" } else { positions.with_noun("position", "positions") }
}

pub fn takeoff_range(course: Course, jump: Jump) -> Text {
  "from x {span(jump.first, jump.last)}, y {course.ledges.areas[jump.from].top}"
}

// A jump as a row of a table. It has all that the replay command asks for.
pub fn jump_row(course: Course, jump: Jump) -> List<Text> {
  claim Index.overlapping never called

  ["{jump.style}", takeoff_range(course, jump), margin(jump.margin()), outcome(course, jump.goal)]
}

fn outcome(course: Course, goal: Goal) -> Text {
  match goal {
    :ledge(id) => "lands on {ledge(course, id)}"
    :prize(id) => "touches {prize(course, id)}, and lands"
    :fatal_prize(id) => "touches {prize(course, id)}, and dies"
  }
}

fn span(first: Int, last: Int) -> Text {
  if first == last { "{first}" } else { "{first}..{last}" }
}

// Lines up rows under a heading.
pub fn indented(rows: [List<Text>]) -> Text {
  unicode.format_table(rows, []).lines().map(line => "  {line}\n").join("")
}
