// Finds the places that the hero can get to, but can't return to the start from.
import ./survey { Survey }

// A place is a group of ledges that can all be reached from each other.
pub data Trap {
  ledges: List<Size>,
  lost_prizes: List<Size>,  // These can be reached from the start, but not from here.
}

// Returns the traps in order of their first ledges.
pub fn find_all(survey: Survey) -> List<Trap> {
  map = survey.as_graph()
  places = map.strongly_connected_components()
  home = places.labels[survey.course.start]
  prizes = survey.reached_prizes()
  var by_place = Map<u32, List<Size>>()
  for ledge in survey.reached_ledges() {
    place = places.labels[ledge]
    if place != home { by_place.get_or_insert(place, []).push(ledge) }
  }

  by_place.values().map(ledges => {
    // allow(slow-guard): it only loops over the one starting node.
    is_reached = map.reached([ledges[0]])
    Trap { ledges, lost_prizes: prizes.filter(id => not is_reached[survey.node(:prize(id))]) }
  })
}
