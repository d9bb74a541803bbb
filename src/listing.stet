// What the list command prints.
import ./course { Course }
import ./takeoffs { Goal }
import ./wording

pub fn of_ledges(course: Course, ledges: [Size]) -> List<Text> {
  var texts = List.filled(ledges.size, Text())
  texts.parallel_each((at, edit text) => text = of_ledge(course, ledges[at]))
  texts
}

// A ledge and all of its jumps, by goal and then with the most forgiving first.
fn of_ledge(course: Course, ledge: Size) -> Text {
  var text = "From {wording.ledge(course, ledge)}, {wording.extent(course, ledge)}:\n"
  prizes = course.prizes_on(ledge)
  for id in prizes { text.add("  walk to {wording.prize(course, id)}\n") }

  jumps = course.jumps_from(ledge).sorted_by(jump => (rank(jump.goal), -jump.margin()))
  if jumps.is_empty() { text.add("  no jump in these styles leads anywhere else\n") }
  text + wording.indented(jumps.map(jump => wording.jump_row(course, jump)))
}

table rank(goal: Goal) -> (Int, Int) {
  :ledge(id)       => (0, id)
  :prize(id)       => (1, id)
  :fatal_prize(id) => (2, id)
}
