// Finds the places that the hero can get to, but can't return to the start from.
import ./chain { can_reach }
import ./course { Course }
import ./survey { Survey, is_same_place }
import ./takeoffs { Goal }

// A place is a group of ledges that can all be reached from each other.
pub data Trap {
  ledges: List<Size>,
  lost_prizes: List<Size>,  // These can be reached from the start, but not from here.
}

spec fn has_no_way_back(course: Course, ledge: Size) -> Bool {
  can_reach(course, course.start, :ledge(ledge))
    and not can_reach(course, ledge, :ledge(course.start))
}

// Whether a trap has just the ledges of this ledge's place, and just the prizes that are lost on
// it.
spec fn Trap.is_around(self, course: Course, ledge: Size) -> Bool {
  (every other: Size { @ledges.has(other) == is_same_place(course, ledge, other) })
    and every id: Size {
      @lost_prizes.has(id)
        == (id < course.level.prizes.size
          and can_reach(course, course.start, :prize(id))
          and not can_reach(course, ledge, :prize(id)))
    }
}

spec fn Trap.is_true(self, course: Course) -> Bool {
  @ledges.size > 0
    and every ledge in @ledges { has_no_way_back(course, ledge) and @is_around(course, ledge) }
}

// Returns the traps in order of their first ledges.
pub fn find_all(survey: Survey) -> List<Trap> {
  claim every trap in result { trap.is_true(survey.course) }
  claim every ledge in 0..survey.course.ledges.areas.size {
    if has_no_way_back(survey.course, ledge) {
      any trap in result { trap.ledges.has(ledge) }
    }
  }

  spec course = survey.course
  prizes = survey.reached_prizes()
  home = survey.place_of(survey.course.start).ledges
  var traps = List<Trap>(), placed = Set.of(home)
  reached = survey.reached_ledges()
  for at, ledge in reached {
    invariant every trap in traps { trap.is_true(course) }
    invariant every id: Size {
      placed.has(id) == (home.has(id) or any trap in traps { trap.ledges.has(id) })
    }

    invariant every done in reached[..at] { placed.has(done) }

    if placed.has(ledge) { continue }
    place = survey.place_of(ledge)
    placed.extend(place.ledges)
    trap = Trap { ledges: place.ledges, lost_prizes: prizes.filter(id => not place.has_prize[id]) }
    prove trap.is_around(course, ledge)
    proof holds_for_its_place(course, trap, ledge)
    traps.push(trap)
  }

  traps
}

// What's true of one ledge of a place is true of the rest.
proof fn holds_for_its_place(course: Course, trap: Trap, ledge: Size) {
  require ledge < course.ledges.areas.size
    and has_no_way_back(course, ledge)
    and trap.is_around(course, ledge)
  claim trap.ledges.has(ledge) and trap.is_true(course)

  chain.is_a_witness(course, [], ledge, :ledge(ledge))
  prove every other in trap.ledges {
    has_no_way_back(course, other) and trap.is_around(course, other)
  } by {
    // A chain can go round by either ledge, so they lead to the same goals.
    prove every goal: Goal {
      can_reach(course, ledge, goal) == can_reach(course, other, goal)
    } by {
      chain.joins_up(course, other, ledge, goal)
    }

    // For the same reason, the same ledges lead to both.
    prove every from: Size {
      can_reach(course, from, :ledge(ledge)) == can_reach(course, from, :ledge(other))
    }
  }
}
