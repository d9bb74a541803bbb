// Where the hero can get to from the start, and by which jumps.
import graph
import ./chain { Move }
import ./course { Course }
import ./routes { Link, Routes }
import ./takeoffs { Goal }

// Each goal is a node of the routes' graph, where a ledge keeps its id. Each move is a link.
pub type Survey { pub readonly course: Course, moves: List<Move>, routes: Routes }

// Of two moves that tie, the one with less effort is shown: the slower, and then the weaker.
fn effort(move: Move) -> (Int, Int) {
  match move {
    :jump(jump) => (jump.style.run.abs(), jump.style.strength)
    :walk(_, _) => (0, 0)
  }
}

pub fn Survey.new(take course: Course) -> Survey {
  var by_ledge = List.filled(course.ledges.areas.size, List<Move>())
  by_ledge.parallel_each((ledge, edit from_one) => from_one = best_moves(course, ledge))

  // The search gives a tie to the link that's listed first.
  var moves = by_ledge.flat_map(from_one => from_one)
  moves.sort_by(move => effort(move))
  links = moves.map(move => Link {
    from: move.from(),
    to: node_of(course, move.goal()),
    margin: move.margin(),
  })

  routes = Routes(node_count(course), links, course.start)
  Survey { course, moves, routes }
}

pub fn Survey.reaches(self, goal: Goal) -> Bool { @routes.reaches(@node(goal)) }

pub fn Survey.reached_ledges(self) -> List<Size> {
  @course.ledge_ids().filter(id => @reaches(:ledge(id)))
}

pub fn Survey.reached_prizes(self) -> List<Size> {
  @course.prize_ids().filter(id => @reaches(:prize(id)))
}

// The margin of the hardest jump on the best route.
pub fn Survey.margin_to(self, goal: Goal) -> Int {
  require @reaches(goal)

  @routes.margin_to(@node(goal))
}

// The route from the start whose hardest jump is the most forgiving.
pub fn Survey.route_to(self, goal: Goal) -> List<Move> {
  require @reaches(goal)

  @routes.to(@node(goal)).map(id => @moves[id])
}

// Which nodes lead to which, whether or not the hero can get to them.
pub fn Survey.as_graph(self) -> graph.Graph {
  edges = @routes.links.map(link => (Int(link.from), Int(link.to)))
  graph.Graph.from_edges(node_count(@course), edges) else panic("every link joins two nodes")
}

pub fn Survey.node(self, goal: Goal) -> Size { node_of(@course, goal) }

// The most forgiving move from a ledge to each goal. A tie goes to the slower, weaker jump.
fn best_moves(course: Course, from: Size) -> List<Move> {
  var best = Map<Goal, Move>()
  for prize in course.prizes_on(from) { best[:prize(prize)] = :walk(from, prize) }

  for jump in course.jumps_from(from) {
    move = Move.jump(jump)
    edit kept = best.get_or_insert(jump.goal, move)
    if move.margin() > kept.margin()
        or move.margin() == kept.margin() and effort(move) < effort(kept) {
      kept = move
    }
  }

  best.values()
}

fn node_count(course: Course) -> Size { course.ledges.areas.size + 2 * course.level.prizes.size }

fn node_of(course: Course, goal: Goal) -> Size {
  match goal {
    :ledge(id) => id
    :prize(id) => course.ledges.areas.size + 2 * id
    :fatal_prize(id) => course.ledges.areas.size + 2 * id + 1
  }
}
