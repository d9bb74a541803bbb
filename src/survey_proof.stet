// Why the routes over a survey's links are as good as any chain of moves.
part of survey

spec fn is_a_goal(course: Course, goal: Goal) -> Bool {
  match goal {
    :ledge(id) => id < course.ledges.areas.size
    :prize(id) | :fatal_prize(id) => id < course.level.prizes.size
  }
}

spec fn node_for(course: Course, goal: Goal) -> Int {
  match goal {
    :ledge(id) => id
    :prize(id) => course.ledges.areas.size + 2 * id
    :fatal_prize(id) => course.ledges.areas.size + 2 * id + 1
  }
}

spec fn are_links_of(course: Course, moves: [Move], links: [Link]) -> Bool {
  links.size == moves.size and every id, move in moves {
    links[id].from == move.from()
      and links[id].to == node_for(course, move.goal())
      and links[id].margin == move.rating()
  }
}

spec fn stands_in_for(kept: Move, move: Move) -> Bool {
  kept.from() == move.from() and kept.goal() == move.goal() and kept.rating() >= move.rating()
}

// Whether a move ends where it began, or dies for a prize that's a walk away.
spec fn is_pointless(course: Course, move: Move) -> Bool {
  move.goal() == :ledge(move.from())
    or move.goal() is :fatal_prize(id) and course.can_walk(move.from(), id)
}

// Whether these moves can all be played, and one of them does as well as any other that can.
spec fn are_enough(course: Course, moves: [Move]) -> Bool {
  (every move in moves { is_playable(course, move) }) and every move: Move {
    if is_playable(course, move) and not is_pointless(course, move) {
      any kept in moves { stands_in_for(kept, move) }
    }
  }
}

spec fn are_enough_from(course: Course, from: Int, moves: [Move]) -> Bool {
  (every move in moves { move.from() == from and is_playable(course, move) }) and every move: Move {
    if move.from() == from and is_playable(course, move) and not is_pointless(course, move) {
      any kept in moves { stands_in_for(kept, move) }
    }
  }
}

spec fn moves_along(moves: [Move], ids: [Size]) -> [Move] {
  ids.map(id => moves.get(id) else :walk(0, 0))
}

proof fn route_is_a_chain(
  course: Course,
  moves: [Move],
  links: [Link],
  ids: [Size],
  from: Size,
  goal: Goal,
) {
  require are_links_of(course, moves, links) and every move in moves { is_playable(course, move) }
  require from < course.ledges.areas.size and is_route(links, ids, from, node_for(course, goal))
  claim every id in ids { id < moves.size }
  claim if is_a_goal(course, goal) { leads(course, moves_along(moves, ids), from, goal) }
  claim hardest(moves_along(moves, ids)) == smallest_margin(links, ids)

  if ids.last() is some(id) {
    route_is_a_chain(course, moves, links, ids[..ids.size - 1], from, :ledge(moves[id].from()))
  }
}

// The ids of the moves that stand in for those of a chain.
spec fn stand_ins(moves: [Move], chain: [Move]) -> [Size] {
  last = chain.last() else return []
  before = stand_ins(moves, chain[..chain.size - 1])
  id = moves.find_where(kept => stands_in_for(kept, last)) else return before
  if id <= 1 << 48 { before + [id] } else { before }
}

proof fn chain_is_a_route(
  course: Course,
  moves: [Move],
  links: [Link],
  chain: [Move],
  from: Size,
  goal: Goal,
) {
  require are_links_of(course, moves, links) and are_enough(course, moves) and moves.size <= 1 << 48
  require leads(course, chain, from, goal)
  require goal is not :fatal_prize(_) or is_reported(course, from, goal)
  claim is_route(links, stand_ins(moves, chain), from, node_for(course, goal))
  claim smallest_margin(links, stand_ins(moves, chain)) >= hardest(chain)

  if chain.last() is some(last) {
    before = chain[..chain.size - 1]
    chain_is_a_route(course, moves, links, before, from, :ledge(last.from()))
    if goal is :fatal_prize(id) and course.can_walk(last.from(), id) {
      can_go_on(course, from, :walk(last.from(), id))
    }
  }
}

proof fn joins_what_chains_do(
  course: Course,
  moves: [Move],
  links: [Link],
  from: Size,
  goal: Goal,
) {
  require are_links_of(course, moves, links) and are_enough(course, moves) and moves.size <= 1 << 48
  require from < course.ledges.areas.size
  claim if is_reported(course, from, goal) {
    is_joined(links, from, node_for(course, goal)) == can_reach(course, from, goal)
  }

  if is_reported(course, from, goal) {
    prove every trail: Trail {
      if is_route(links, trail.ids, from, node_for(course, goal)) { can_reach(course, from, goal) }
    } by {
      route_is_a_chain(course, moves, links, trail.ids, from, goal)
    }

    prove every chain: Chain {
      if leads(course, chain.moves, from, goal) { is_joined(links, from, node_for(course, goal)) }
    } by {
      chain_is_a_route(course, moves, links, chain.moves, from, goal)
    }
  }
}

proof fn is_best_of_all(survey: Survey, goal: Goal, margin: Int) {
  spec course = survey.course

  require survey.routes.is_best(node_for(course, goal), margin)

  claim if is_reported(course, course.start, goal) { is_best(course, goal, margin) }

  spec links = survey.routes.links
  if is_reported(course, course.start, goal) {
    prove every chain: Chain {
      if leads(course, chain.moves, course.start, goal) { hardest(chain.moves) <= margin }
    } by {
      chain_is_a_route(course, survey.moves, links, chain.moves, course.start, goal)
    }

    prove every trail: Trail {
      if is_route(links, trail.ids, course.start, node_for(course, goal))
          and smallest_margin(links, trail.ids) == margin {
        any chain: Chain {
          leads(course, chain.moves, course.start, goal) and hardest(chain.moves) == margin
        }
      }
    } by {
      route_is_a_chain(course, survey.moves, links, trail.ids, course.start, goal)
    }
  }
}

proof fn has_a_stand_in(course: Course, jumps: [Jump], moves: [Move], move: Move) {
  require is_playable(course, move) and not is_pointless(course, move)
  require every jump in jumps { course.allows(jump) and moves.has(:jump(jump)) }
  require every prize: Size {
    if course.can_walk(move.from(), prize) { moves.has(:walk(move.from(), prize)) }
  }

  require if move is :jump(jump) and not course.needs_no_jump(jump.from, jump.goal) {
    is_listed(jump, jumps)
  }

  claim any kept in moves { stands_in_for(kept, move) }

  if move is :jump(jump) {
    prove jump.rating() <= no_timing by { fits_its_ledge(course, jump) }
  }
}

proof fn fits_its_ledge(course: Course, jump: Jump) {
  require course.allows(jump)
  claim jump.rating() <= no_timing

  prove course.works(jump.from, jump.style, jump.last, jump.goal)

  spec ledge = course.ledges.areas[jump.from]
  prove rules.can_stand(course.world, jump.first, ledge.top)
  prove rules.can_stand(course.world, jump.last, ledge.top)
  prove every wall in course.world.walls.areas {
    -(1 << 32) < wall.left and wall.right < 1 << 32
  } by {
    prove wall.has(wall.left, wall.top) and wall.has(wall.right, wall.top)
  }

  prove every row in course.world.one_way_tops.areas {
    -(1 << 32) < row.left and row.right < 1 << 32
  } by {
    prove row.has(row.left, row.top) and row.has(row.right, row.top)
  }
}
