// Why joining bundles gives exact intervals.
part of takeoffs

spec fn is_goal_of(bundle: Bundle, ledges: [Area], goal: Goal) -> Bool {
  match goal {
    :ledge(id) =>
      id < ledges.size and bundle.landing is some(landing) and ledges[id].contains(landing)
    :prize(id) => bundle.prizes.has(id) and bundle.landing is not none
    :fatal_prize(id) => bundle.prizes.has(id) and bundle.landing is none
  }
}

proof fn achieves_what_its_bundle_does(
  world: World,
  ledges: [Area],
  style: Style,
  x: Int,
  y: Int,
  bundle: Bundle,
) {
  require bundle.describes(world, style, x, y)
  require if bundle.landing is some(landing) {
    every ledge in ledges { ledge.overlaps(landing) == ledge.contains(landing) }
  }

  claim every goal: Goal {
    achieves(world, ledges, style, x, y, goal) == is_goal_of(bundle, ledges, goal)
  }

  rules.has_one_length(world, style, x, y, bundle.frames)
}

// Whether each stretch begins where the one before it ends.
spec fn is_row(stretches: [Stretch]) -> Bool {
  stretches.size > 0
    and (every stretch in stretches { stretch.first <= stretch.last })
    and every at in 1..stretches.size { stretches[at].first == stretches[at - 1].last + 1 }
}

spec fn works(stretches: [Stretch], x: Int, goal: Goal) -> Bool {
  any stretch in stretches {
    stretch.first <= x <= stretch.last and stretch.goals.has(goal)
  }
}

spec fn is_exact(stretches: [Stretch], interval: Takeoffs) -> Bool {
  stretches.size > 0
    and stretches[0].first <= interval.first <= interval.last <= stretches[stretches.size - 1].last
    and (every x in interval.first..=interval.last { works(stretches, x, interval.goal) })
    and not works(stretches, interval.first - 1, interval.goal)
    and not works(stretches, interval.last + 1, interval.goal)
}

spec fn is_covered(intervals: [Takeoffs], x: Int, goal: Goal) -> Bool {
  any interval in intervals {
    interval.goal == goal and interval.first <= x <= interval.last
  }
}

// Whether each goal's intervals go from left to right, with gaps between them.
spec fn have_gaps(intervals: [Takeoffs]) -> Bool {
  every late in 0..intervals.size {
    intervals[late].first <= intervals[late].last and every early in 0..late {
      intervals[early].goal != intervals[late].goal
        or intervals[early].last + 1 < intervals[late].first
    }
  }
}

// Whether a map has the id of each goal's last interval.
spec fn is_latest(intervals: [Takeoffs], latest: Map<Goal, Size>) -> Bool {
  (every goal, id in latest { id < intervals.size and intervals[id].goal == goal })
    and every id, interval in intervals { latest.get(interval.goal) is some(last) and id <= last }
}

proof fn is_in_order(stretches: [Stretch]) {
  require is_row(stretches)
  claim every late in 0..stretches.size {
    every early in 0..late { stretches[early].last < stretches[late].first }
  }
}

proof fn is_in_a_stretch(stretches: [Stretch], x: Int) {
  require is_row(stretches) and stretches[0].first <= x <= stretches[stretches.size - 1].last
  claim any stretch in stretches { stretch.first <= x <= stretch.last }

  last = stretches.size - 1
  if x < stretches[last].first { is_in_a_stretch(stretches[..last], x) }
}
