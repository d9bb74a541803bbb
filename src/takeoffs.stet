// Derives the intervals of takeoff positions from which a jump style achieves each goal.
part takeoffs_proof

import ./area { Area }
import ./index { Index }
import ./rules
import ./style { Style }
import ./sweep { Bundle }
import ./world { World }

pub type Goal =
  | ledge(Size)        // Land on this ledge.
  | prize(Size)        // Touch this prize, and land somewhere.
  | fatal_prize(Size)  // Touch this prize, and die, on a hazard or by falling out of the level.

pub data Takeoffs { first: Int, last: Int, goal: Goal }

// Whether the flight from (x, y) achieves a goal, by the rules of motion.
pub spec fn achieves(
  world: World,
  ledges: [Area],
  style: Style,
  x: Int,
  y: Int,
  goal: Goal,
) -> Bool {
  any frames: Int {
    rules.lasts(world, style, x, y, frames)
      and is_achieved_in(world, ledges, style, x, y, frames, goal)
  }
}

pub spec fn is_achieved_in(
  world: World,
  ledges: [Area],
  style: Style,
  x: Int,
  y: Int,
  frames: Int,
  goal: Goal,
) -> Bool {
  end = rules.state_after(world, style, x, y, frames)
  has_landed = rules.has_landed(world, end)
  prizes = world.prizes.areas
  match goal {
    :ledge(id) => has_landed
      and id < ledges.size
      and ledges[id].left <= end.x <= ledges[id].right
      and ledges[id].bottom <= end.y <= ledges[id].top
    :prize(id) =>
      has_landed and id < prizes.size and rules.touches(world, style, x, y, frames, prizes[id])
    :fatal_prize(id) =>
      not has_landed and id < prizes.size and rules.touches(world, style, x, y, frames, prizes[id])
  }
}

// Returns the intervals of one ledge and one style, in order of their first positions.
pub fn find_all(world: World, ledges: Index, from: Area, style: Style) -> List<Takeoffs> {
  require world.walls.overlapping(from).is_empty()

  // Every position of an interval works, and the positions beside it don't.
  claim every interval in result {
    from.left <= interval.first <= interval.last <= from.right
      and every x in max(from.left, interval.first - 1)..=min(from.right, interval.last + 1) {
        achieves(world, ledges.areas, style, x, from.top, interval.goal)
          == (interval.first <= x <= interval.last)
      }
  }

  // No position that works is left out.
  claim every x in from.left..=from.right {
    every goal: Goal {
      if achieves(world, ledges.areas, style, x, from.top, goal) {
        any interval in result {
          interval.goal == goal and interval.first <= x <= interval.last
        }
      }
    }
  }

  stretches = stretches_of(world, ledges, from, style)
  prove every x in from.left..=from.right {
    every goal: Goal {
      works(stretches, x, goal) == achieves(world, ledges.areas, style, x, from.top, goal)
    }
  } by {
    // The stretches leave no takeoff out.
    is_in_a_stretch(stretches, x)
  }

  join(stretches)
}

// Neighboring takeoffs that all achieve just these goals.
data Stretch { first: Int, last: Int, goals: List<Goal> }

fn stretches_of(world: World, ledges: Index, from: Area, style: Style) -> List<Stretch> {
  require world.walls.overlapping(from).is_empty()
  claim is_row(result)
    and result[0].first == from.left
    and result[result.size - 1].last == from.right
  claim every stretch in result {
    every x in stretch.first..=stretch.last {
      every goal: Goal {
        stretch.goals.has(goal) == achieves(world, ledges.areas, style, x, from.top, goal)
      }
    }
  }

  sweep.sweep(world, style, from).map(bundle => {
    goals = goals_of(bundle, ledges)
    prove every x in bundle.first..=bundle.last {
      every goal: Goal {
        goals.has(goal) == achieves(world, ledges.areas, style, x, from.top, goal)
      }
    } by {
      achieves_what_its_bundle_does(world, ledges.areas, style, x, from.top, bundle)
    }

    Stretch { first: bundle.first, last: bundle.last, goals }
  })
}

fn goals_of(bundle: Bundle, ledges: Index) -> List<Goal> {
  claim if bundle.landing is some(landing) {
    every ledge in ledges.areas { ledge.overlaps(landing) == ledge.contains(landing) }
  }

  claim every goal: Goal { result.has(goal) == is_goal_of(bundle, ledges.areas, goal) }

  var goals = List<Goal>()
  if bundle.landing is some(landing) {
    [id] = ledges.overlapping(landing) else panic("a landing isn't on exactly one ledge")
    if not ledges.areas[id].contains(landing) { panic("a landing reaches past its ledge") }
    goals.push(:ledge(id))
  }

  goals + bundle.prizes.keys()
    .map(id => if bundle.landing is none { Goal.fatal_prize(id) } else { Goal.prize(id) })
}

// Joins neighboring stretches into one interval for each goal that they share.
fn join(stretches: [Stretch]) -> List<Takeoffs> {
  proved require is_row(stretches)
  claim every interval in result { is_exact(stretches, interval) }
  claim every x: Int, goal: Goal { is_covered(result, x, goal) == works(stretches, x, goal) }

  proof is_in_order(stretches)
  var intervals = List<Takeoffs>(), latest = Map<Goal, Size>()
  for at, stretch in stretches {
    invariant have_gaps(intervals) and is_latest(intervals, latest)
    invariant every interval in intervals {
      at > 0
        and stretches[0].first <= interval.first <= stretches[at - 1].first
        and interval.last <= stretches[at - 1].last
    }

    invariant every x: Int, goal: Goal {
      is_covered(intervals, x, goal) == works(stretches[..at], x, goal)
    }

    for done, goal in stretch.goals {
      // The intervals cover just the earlier stretches, and this one for the goals so far.
      invariant have_gaps(intervals) and is_latest(intervals, latest)
      invariant every interval in intervals {
        stretches[0].first <= interval.first <= stretch.first and interval.last <= stretch.last
      }

      invariant every x: Int, other: Goal {
        is_covered(intervals, x, other)
          == (works(stretches[..at], x, other)
            or stretch.first <= x <= stretch.last and stretch.goals[..done].has(other))
      }

      add(edit intervals, edit latest, Takeoffs { first: stretch.first, last: stretch.last, goal })
    }
  }

  intervals
}

// Extends a goal's latest interval, or begins another if there's a gap. A fall may pass thousands
// of prizes, so `latest` has the id of that interval for each goal, to save a search.
fn add(edit intervals: List<Takeoffs>, edit latest: Map<Goal, Size>, next: Takeoffs) {
  proved require have_gaps(intervals) and is_latest(intervals, latest) and next.first <= next.last
  proved require every interval in intervals {
    interval.first <= next.first and interval.last <= next.last
  }

  claim have_gaps(intervals) and is_latest(intervals, latest)
  claim every interval in intervals { interval.first <= next.first and interval.last <= next.last }
  claim every x: Int, goal: Goal {
    is_covered(intervals, x, goal)
      == (is_covered(old intervals, x, goal) or goal == next.goal and next.first <= x <= next.last)
  }

  if latest.get(next.goal) is some(id) and next.first <= intervals[id].last + 1 {
    intervals[id].last = next.last
  } else {
    latest[next.goal] = intervals.size
    intervals.push(next)
  }
}
