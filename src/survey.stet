// Where the hero can get to from the start, and by which jumps.
part survey_proof

import ./chain { Chain, Move, can_go_on, can_reach, hardest, is_playable, leads }
import ./course { Course, Jump, is_listed }
import ./reach { Reach }
import ./routes { Link, Routes, Trail, is_joined, is_route, no_timing, smallest_margin }
import ./rules
import ./takeoffs { Goal }

// Each goal is a node of the routes' graph, where a ledge keeps its id. Each move is a link.
pub type Survey { pub readonly course: Course, moves: List<Move>, routes: Routes, reach: Reach }
  claim @routes.start == @course.start and are_links_of(@course, @moves, @routes.links)
  claim are_enough(@course, @moves)
  claim @reach.links == @routes.links
    and @reach.node_count == @course.ledges.areas.size + 2 * @course.level.prizes.size

// Whether a goal is the level's, and isn't to die for a prize that can be had safely.
pub spec fn is_reported(course: Course, from: Size, goal: Goal) -> Bool {
  match goal {
    :ledge(id) => id < course.ledges.areas.size
    :prize(id) => id < course.level.prizes.size
    :fatal_prize(id) => id < course.level.prizes.size and not can_reach(course, from, :prize(id))
  }
}

// Whether some chain from the start to a goal has a hardest move of this margin, and none has a
// more forgiving one.
pub spec fn is_best(course: Course, goal: Goal, margin: Int) -> Bool {
  (any chain: Chain {
    leads(course, chain.moves, course.start, goal) and hardest(chain.moves) == margin
  })
    and every chain: Chain {
      if leads(course, chain.moves, course.start, goal) { hardest(chain.moves) <= margin }
    }
}

pub fn Survey.new(take course: Course) -> Survey {
  claim identical(result.course, old course)

  moves = all_best_moves(course)
  links = moves.map(move => Link {
    from: move.from(),
    to: node_of(course, move.goal()),
    margin: move.margin(),
  })

  reach = Reach(node_count(course), links)
  routes = Routes(node_count(course), links, course.start)
  Survey { course, moves, routes, reach }
}

pub fn Survey.reaches(self, goal: Goal) -> Bool {
  claim if is_reported(@course, @course.start, goal) {
    result == can_reach(@course, @course.start, goal)
  }

  proof joins_what_chains_do(@course, @moves, @routes.links, @course.start, goal)
  @routes.reaches(@node(goal))
}

pub fn Survey.reached_ledges(self) -> List<Size> {
  claim every id: Size {
    result.has(id)
      == (id < @course.ledges.areas.size and can_reach(@course, @course.start, :ledge(id)))
  }

  @course.ledge_ids().filter(id => @reaches(:ledge(id)))
}

pub fn Survey.reached_prizes(self) -> List<Size> {
  claim every id: Size {
    result.has(id)
      == (id < @course.level.prizes.size and can_reach(@course, @course.start, :prize(id)))
  }

  @course.prize_ids().filter(id => @reaches(:prize(id)))
}

pub fn Survey.reaches_every_prize(self) -> Bool {
  claim result
    == every id in 0..@course.level.prizes.size { can_reach(@course, @course.start, :prize(id)) }

  @course.prize_ids().all(id => @reaches(:prize(id)))
}

// The margin of the hardest jump on the best route.
pub fn Survey.margin_to(self, goal: Goal) -> Int {
  require @reaches(goal)
  claim if is_reported(@course, @course.start, goal) { is_best(@course, goal, result) }

  margin = @routes.margin_to(@node(goal))
  proof is_best_of_all(self, goal, margin)
  margin
}

// The route from the start whose hardest jump is the most forgiving.
pub fn Survey.route_to(self, goal: Goal) -> List<Move> {
  require @reaches(goal)
  claim if is_reported(@course, @course.start, goal) {
    leads(@course, result, @course.start, goal) and is_best(@course, goal, hardest(result))
  }

  ids = @routes.to(@node(goal))
  proof is_best_of_all(self, goal, smallest_margin(@routes.links, ids))
  proof route_is_a_chain(@course, @moves, @routes.links, ids, @course.start, goal)
  ids.map(id => @moves[id])
}

// A place is a group of ledges that can all be reached from each other.
pub data Place {
  ledges: List<Size>,
  has_prize: List<Bool>,  // For each prize, whether it can be reached from here.
}

pub spec fn is_same_place(course: Course, ledge: Size, other: Size) -> Bool {
  other < course.ledges.areas.size
    and can_reach(course, ledge, :ledge(other))
    and can_reach(course, other, :ledge(ledge))
}

pub fn Survey.place_of(self, ledge: Size) -> Place {
  require ledge < @course.ledges.areas.size
  claim every other: Size {
    result.ledges.has(other) == is_same_place(@course, ledge, other)
  }

  claim result.has_prize.size == @course.level.prizes.size
  claim every id, has_it in result.has_prize { has_it == can_reach(@course, ledge, :prize(id)) }

  outlook = @reach.from(ledge)
  prove every other in 0..@course.ledges.areas.size {
    outlook.is_near[other] == is_same_place(@course, ledge, other)
  } by {
    joins_what_chains_do(@course, @moves, @routes.links, ledge, :ledge(other))
  }

  prove every id in 0..@course.level.prizes.size {
    outlook.is_ahead[node_for(@course, :prize(id))] == can_reach(@course, ledge, :prize(id))
  }

  var ledges = List<Size>()
  for other in 0..@course.ledges.areas.size {
    if outlook.is_near[other] { ledges.push(other) }
  }

  has_prize = List.filled_by(@course.level.prizes.size, id => outlook.is_ahead[@node(:prize(id))])
  Place { ledges, has_prize }
}

fn Survey.node(self, goal: Goal) -> Size { node_of(@course, goal) }

// They're in order of effort, since the search gives a tie to the link that's listed first.
fn all_best_moves(course: Course) -> List<Move> {
  claim are_enough(course, result)

  var by_ledge = List.filled(course.ledges.areas.size, List<Move>())
  by_ledge.parallel_each((ledge, edit from_one) => {
    invariant every done in 0..ledge { are_enough_from(course, done, by_ledge[done]) }

    from_one = best_moves(course, ledge)
  })

  var moves = by_ledge.flat_map(from_one => from_one)
  prove every from, from_one in by_ledge { are_enough_from(course, from, from_one) }
  prove every from_one in by_ledge {
    every move in from_one { moves.has(move) }
  }

  prove every move in moves { is_playable(course, move) }
  prove are_enough(course, moves)
  moves.sort_by(move => effort(move))
  moves
}

// The most forgiving move from a ledge to each goal. A tie goes to the slower, weaker jump.
fn best_moves(course: Course, from: Size) -> List<Move> {
  claim are_enough_from(course, from, result)

  walks = course.prizes_on(from).map(prize => Move.walk(from, prize))
  jumps = course.jumps_from(from)
  moves = walks + jumps.map(jump => Move.jump(jump))
  prove every jump in jumps { moves.has(:jump(jump)) }
  prove every prize: Size {
    if course.can_walk(from, prize) { moves.has(:walk(from, prize)) }
  }

  prove every move: Move {
    if move.from() == from and is_playable(course, move) and not is_pointless(course, move) {
      any kept in moves { stands_in_for(kept, move) }
    }
  } by {
    has_a_stand_in(course, jumps, moves, move)
  }

  prove are_enough_from(course, from, moves)
  best_for_each_goal(moves)
}

fn best_for_each_goal(moves: [Move]) -> List<Move> {
  claim every kept in result { moves.has(kept) }
  claim every move in moves {
    any kept in result {
      kept.goal() == move.goal() and kept.rating() >= move.rating()
    }
  }

  var best = Map<Goal, Move>()
  for at, move in moves {
    invariant every goal, kept in best { kept.goal() == goal and moves.has(kept) }
    invariant every done in moves[..at] {
      best.get(done.goal()) is some(kept) and kept.rating() >= done.rating()
    }

    edit kept = best.get_or_insert(move.goal(), move)
    if move.margin() > kept.margin()
        or move.margin() == kept.margin() and effort(move) < effort(kept) {
      kept = move
    }
  }

  best.values()
}

// Of two moves that tie, the one with less effort is shown: the slower, and then the weaker.
fn effort(move: Move) -> (Int, Int) {
  match move {
    :jump(jump) => (jump.style.run.abs(), jump.style.strength)
    :walk(_, _) => (0, 0)
  }
}

fn node_count(course: Course) -> Size { course.ledges.areas.size + 2 * course.level.prizes.size }

fn node_of(course: Course, goal: Goal) -> Size {
  match goal {
    :ledge(id) => id
    :prize(id) => course.ledges.areas.size + 2 * id
    :fatal_prize(id) => course.ledges.areas.size + 2 * id + 1
  }
}
