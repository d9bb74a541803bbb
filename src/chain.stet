// The moves that a player can make, and where chains of them lead. The claims about what can be
// reached are worded by these definitions, which know nothing of how the program searches.
part chain_proof

import ./course { Course, Jump, cannot_miss }
import ./routes { no_timing }
import ./rules
import ./style { Style, is_allowed }
import ./takeoffs { Goal }
import ./world { World }

pub type Move = jump(Jump) | walk(from: Size, prize: Size)

pub fn Move.margin(self) -> Int {
  claim result == @rating()

  match self {
    :jump(jump) => jump.margin()
    :walk(_, _) => no_timing
  }
}

pub fn Move.from(self) -> Size {
  match self {
    :jump(jump) => jump.from
    :walk(from, _) => from
  }
}

pub fn Move.goal(self) -> Goal {
  match self {
    :jump(jump) => jump.goal
    :walk(_, prize) => :prize(prize)
  }
}

// The margin, for claims.
pub spec fn Move.rating(self) -> Int {
  if self is :jump(jump) { jump.rating() } else { no_timing }
}

pub spec fn is_playable(course: Course, move: Move) -> Bool {
  match move {
    :jump(jump) => course.allows(jump)
    :walk(from, prize) => course.can_walk(from, prize)
  }
}

// Whether the hero can make these moves one after another, and so get from a ledge to a goal.
pub spec fn leads(course: Course, moves: [Move], from: Size, to: Goal) -> Bool {
  last = moves.last() else return to == :ledge(from)
  is_playable(course, last)
    and last.goal() == to
    and leads(course, moves[..moves.size - 1], from, :ledge(last.from()))
}

// The margin of the least forgiving of these moves.
pub spec fn hardest(moves: [Move]) -> Int {
  claim result <= no_timing

  last = moves.last() else return no_timing
  min(hardest(moves[..moves.size - 1]), last.rating())
}

// Moves of any number, which a List couldn't hold.
pub spec data Chain { moves: List<Move> }

pub spec fn can_reach(course: Course, from: Size, to: Goal) -> Bool {
  any chain: Chain { leads(course, chain.moves, from, to) }
}

// Whether a position is on a ledge that some chain leads to from the start.
spec fn can_get_to(course: Course, x: Int, y: Int) -> Bool {
  any id, ledge in course.ledges.areas {
    ledge.has(x, y) and can_reach(course, course.start, :ledge(id))
  }
}

// No player can get anywhere that the chains don't. This and the next two claims are about single
// positions and the rules of motion, so they'd fail if the definitions above left out a move.
pub proof fn covers_the_start(course: Course) {
  claim can_get_to(course, course.level.start.x, course.level.start.y)

  is_a_witness(course, [], course.start, :ledge(course.start))
}

pub proof fn covers_each_step(course: Course, x: Int, y: Int) {
  require can_get_to(course, x, y)
  claim every next in x - 1..=x + 1 {
    if rules.can_stand(course.world, next, y) { can_get_to(course, next, y) }
  }

  claim every id, prize in course.world.prizes.areas {
    if prize.has(x, y) { can_reach(course, course.start, :prize(id)) }
  }

  prove every from, ledge in course.ledges.areas {
    every id, prize in course.world.prizes.areas {
      if ledge.has(x, y) and can_reach(course, course.start, :ledge(from)) and prize.has(x, y) {
        can_reach(course, course.start, :prize(id))
      }
    }
  } by {
    can_go_on(course, course.start, :walk(from, id))
  }
}

pub proof fn covers_each_flight(course: Course, style: Style, x: Int, y: Int, frames: Int) {
  require can_get_to(course, x, y) and rules.lasts(course.world, style, x, y, frames)
  require is_allowed(course.level.run_speeds, course.level.jump_strengths, style)
  require frames <= Int.max_value()

  spec end = rules.state_after(course.world, style, x, y, frames)
  spec has_landed = rules.has_landed(course.world, end)
  claim if has_landed { can_get_to(course, end.x, end.y) }
  claim every id, prize in course.world.prizes.areas {
    if rules.touches(course.world, style, x, y, frames, prize) {
      can_reach(course, course.start, if has_landed { :prize(id) } else { :fatal_prize(id) })
    }
  }

  prove every from, ledge in course.ledges.areas {
    every goal: Goal {
      if ledge.has(x, y)
          and can_reach(course, course.start, :ledge(from))
          and course.works(from, style, x, goal) {
        can_reach(course, course.start, goal)
      }
    }
  } by {
    can_go_on(course, course.start, :jump(Jump {
      from,
      style,
      first: x,
      last: x,
      goal,
      needs_timing: not cannot_miss(ledge, style, x, x),
    }))
  }

  prove every goal: Goal {
    if takeoffs.is_achieved_in(course.world, course.ledges.areas, style, x, y, frames, goal) {
      can_reach(course, course.start, goal)
    }
  }

  if has_landed { is_on_a_ledge(course, end.x, end.y) }
}

// No ledge, and so no walk, has the hero overlap a hazard.
pub proof fn ledges_are_safe(course: Course) {
  claim every ledge in course.ledges.areas {
    every hazard in course.world.hazards.areas { not hazard.overlaps(ledge) }
  }

  prove every ledge in course.ledges.areas {
    every hazard in course.world.hazards.areas { not hazard.overlaps(ledge) }
  } by {
    if hazard.overlaps(ledge) {
      prove rules.can_stand(course.world, max(hazard.left, ledge.left), ledge.top)
    }
  }
}

// Nor does a jump that's said to land, from any of its takeoffs, on either leg of any frame.
pub proof fn jumps_are_safe(course: Course, jump: Jump, x: Int, frames: Int) {
  require course.allows(jump) and jump.goal is not :fatal_prize(_) and jump.first <= x <= jump.last

  spec y = course.ledges.areas[jump.from].top
  claim if rules.lasts(course.world, jump.style, x, y, frames) {
    every hazard in course.world.hazards.areas {
      not rules.touches(course.world, jump.style, x, y, frames, hazard)
    }
  }

  rules.has_one_length(course.world, jump.style, x, y, frames)
  survivors_touch_no_hazard(course.world, jump.style, x, y, frames)
}
