// Why chains cover all that a player can do, and why their moves are safe.
part of chain

pub proof fn is_a_witness(course: Course, moves: [Move], from: Size, to: Goal) {
  require leads(course, moves, from, to)
  claim can_reach(course, from, to)
}

pub proof fn can_go_on(course: Course, from: Size, move: Move) {
  require can_reach(course, from, :ledge(move.from())) and is_playable(course, move)
  claim can_reach(course, from, move.goal())

  prove every chain: Chain {
    if leads(course, chain.moves, from, :ledge(move.from())) {
      can_reach(course, from, move.goal())
    }
  } by {
    is_a_witness(course, chain.moves + [move], from, move.goal())
  }
}

pub proof fn joins_up(course: Course, from: Size, via: Size, to: Goal) {
  claim if can_reach(course, from, :ledge(via)) and can_reach(course, via, to) {
    can_reach(course, from, to)
  }

  prove every chain: Chain {
    if can_reach(course, from, :ledge(via)) and leads(course, chain.moves, via, to) {
      can_reach(course, from, to)
    }
  } by {
    can_follow(course, from, chain.moves, via, to)
  }
}

proof fn can_follow(course: Course, from: Size, moves: [Move], via: Size, to: Goal) {
  require can_reach(course, from, :ledge(via)) and leads(course, moves, via, to)
  claim can_reach(course, from, to)

  if moves.last() is some(last) {
    can_follow(course, from, moves[..moves.size - 1], via, :ledge(last.from()))
    can_go_on(course, from, last)
  }
}

proof fn is_on_a_ledge(course: Course, x: Int, y: Int) {
  require rules.can_stand(course.world, x, y)
  claim any ledge in course.ledges.areas { ledge.has(x, y) }

  prove every wall in course.world.walls.areas { wall.top < Int.max_value() } by {
    prove wall.has(wall.left, wall.top)
  }
}

proof fn survivors_touch_no_hazard(world: World, style: Style, x: Int, y: Int, frames: Int) {
  decreases frames

  spec end = rules.state_after(world, style, x, y, frames)
  claim if not rules.is_deadly(world, end.x, end.y) {
    every hazard in world.hazards.areas { not rules.touches(world, style, x, y, frames, hazard) }
  }

  if frames > 0 {
    survivors_touch_no_hazard(world, style, x, y, frames - 1)
    stops_at_hazards(world, style.run, rules.state_after(world, style, x, y, frames - 1))
  }
}

proof fn stops_at_hazards(world: World, run: Int, state: rules.State) {
  spec next = rules.next_state(world, run, state)
  claim if not rules.is_deadly(world, next.x, next.y) {
    not rules.is_deadly(world, state.x, state.y)
      and every hazard in world.hazards.areas { not rules.frame_touches(hazard, state, next) }
  }

  prove every hazard in world.hazards.areas {
    if rules.frame_touches(hazard, state, next) {
      rules.is_deadly(world, max(hazard.left, min(state.x, next.x)), state.y)
        or rules.is_deadly(world, next.x, max(hazard.bottom, min(state.y, next.y)))
    }
  }
}
