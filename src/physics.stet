// Moves the hero through one frame.
import ./area { Area }
import ./index { Index }
import ./rules { State }
import ./world { World }

// `rise` is how far the hero will try to move up in the next frame, and is negative in a fall.
pub data Body { x: Int, y: Int, rise: Int }

pub spec fn Body.state(self) -> State { State { x: @x, y: @y, rise: @rise } }

// How a flight ends.
pub type Fate = landed | killed(hazard: Size) | fallen_out

pub spec fn Fate.is_true_of(self, world: World, state: State) -> Bool {
  match self {
    :landed => rules.has_landed(world, state)
    :killed(hazard) => rules.is_first_hazard(world, state.x, state.y, hazard)
    :fallen_out => state.y < world.lowest
  }
}

pub fn is_blocked(world: World, x: Int, y: Int) -> Bool {
  claim result == rules.is_inside(world.walls.areas, x, y)

  not world.walls.overlapping(Area.at(x, y)).is_empty()
}

fn is_on_one_way(world: World, x: Int, y: Int) -> Bool {
  claim result == rules.is_on_one_way(world, x, y)

  not world.one_way_tops.overlapping(Area.at(x, y)).is_empty()
}

// The id of the first hazard that the hero overlaps here.
pub fn hazard_at(world: World, x: Int, y: Int) -> Size? {
  claim (result is not none) == rules.is_deadly(world, x, y)
  claim if result is some(id) { rules.is_first_hazard(world, x, y, id) }

  world.hazards.overlapping(Area.at(x, y)).min()
}

pub fn can_stand(world: World, x: Int, y: Int) -> Bool {
  claim result == rules.can_stand(world, x, y)

  not is_blocked(world, x, y)
    and hazard_at(world, x, y) is none
    and (is_blocked(world, x, y - 1) or is_on_one_way(world, x, y))
}

pub fn advance(world: World, body: Body, run: Int) -> Body {
  proved require not rules.is_inside(world.walls.areas, body.x, body.y)
  claim result.state() == rules.next_state(world, run, body.state())

  // The hero passes through no ordinary solid, on either leg of the frame.
  claim every x in min(body.x, result.x)..=max(body.x, result.x) {
    not rules.is_inside(world.walls.areas, x, body.y)
  }

  claim every y in min(body.y, result.y)..=max(body.y, result.y) {
    not rules.is_inside(world.walls.areas, result.x, y)
  }

  // Nor does it go down from anywhere on the top of a one-way solid.
  claim every y in result.y + 1..=body.y { not rules.is_on_one_way(world, result.x, y) }

  // Nor does it get past a hazard: if it overlaps one on the way, that's where the frame ends.
  claim every x in min(body.x, result.x)..=max(body.x, result.x) {
    if rules.is_deadly(world, x, body.y) { result.x == x and result.y == body.y }
  }

  claim every y in min(body.y, result.y)..=max(body.y, result.y) {
    if rules.is_deadly(world, result.x, y) { result.y == y }
  }

  x = slide(world, body.x, body.y, run)
  y = climb(world, x, body.y, body.rise)
  is_bumped = y != body.y + body.rise
  Body { x, y, rise: (if is_bumped { 0 } else { body.rise }) - world.gravity }
}

// How a flight ends if a frame leaves the hero like this, or none if it goes on.
pub fn fate_of(world: World, body: Body) -> Fate? {
  claim (result is none) == rules.flies_on(world, body.state())
  claim (result is some(:landed)) == rules.has_landed(world, body.state())
  claim if result is some(fate) { fate.is_true_of(world, body.state()) }

  if hazard_at(world, body.x, body.y) is some(hazard) { return :killed(hazard) }
  if is_blocked(world, body.x, body.y - 1) { return :landed }
  if body.rise <= 0 and is_on_one_way(world, body.x, body.y) { return :landed }
  if body.y < world.lowest { :fallen_out } else { none }
}

// Returns the ids of the prizes that the hero touches in a frame. One may be listed twice.
pub fn prizes_touched(world: World, from: Body, to: Body) -> List<Size> {
  claim every id in result { id < world.prizes.areas.size }
  claim every id, prize in world.prizes.areas {
    result.has(id) == rules.frame_touches(prize, from.state(), to.state())
  }

  world.prizes.overlapping(Area.between(from.x, from.y, to.x, from.y))
    + world.prizes.overlapping(Area.between(to.x, from.y, to.x, to.y))
}

fn slide(world: World, x: Int, y: Int, distance: Int) -> Int {
  proved require not rules.is_inside(world.walls.areas, x, y)
  claim result == rules.slide(world, x, y, distance)

  var stop = x + distance
  if first_x_inside(world.walls, x, stop, y) is some(wall) { stop = wall - distance.sign() }
  first_x_inside(world.hazards, x, stop, y) else stop
}

fn climb(world: World, x: Int, y: Int, distance: Int) -> Int {
  proved require not rules.is_inside(world.walls.areas, x, y)
  claim result == rules.climb(world, x, y, distance)

  var stop = y + distance
  if first_y_inside(world.walls, x, y, stop) is some(wall) { stop = wall - distance.sign() }
  if distance < 0 and first_y_inside(world.one_way_tops, x, y, stop) is some(top) { stop = top }
  first_y_inside(world.hazards, x, y, stop) else stop
}

// The first position that's inside one of the areas, on the way along a row.
inline fn first_x_inside(index: Index, from: Int, to: Int, y: Int) -> Int? {
  claim if result is some(x) {
    min(from, to) <= x <= max(from, to) and rules.is_inside(index.areas, x, y)
  }

  claim every x in min(from, to)..=max(from, to) {
    if rules.is_inside(index.areas, x, y) {
      result is some(first) and min(from, x) <= first <= max(from, x)
    }
  }

  ids = index.overlapping(Area.between(from, y, to, y))
  if from <= to {
    max(from, index.areas[try ids.min_by(id => index.areas[id].left)].left)
  } else {
    min(from, index.areas[try ids.max_by(id => index.areas[id].right)].right)
  }
}

// The same, on the way up or down a column.
inline fn first_y_inside(index: Index, x: Int, from: Int, to: Int) -> Int? {
  claim if result is some(y) {
    min(from, to) <= y <= max(from, to) and rules.is_inside(index.areas, x, y)
  }

  claim every y in min(from, to)..=max(from, to) {
    if rules.is_inside(index.areas, x, y) {
      result is some(first) and min(from, y) <= first <= max(from, y)
    }
  }

  ids = index.overlapping(Area.between(x, from, x, to))
  if from <= to {
    max(from, index.areas[try ids.min_by(id => index.areas[id].bottom)].bottom)
  } else {
    min(from, index.areas[try ids.max_by(id => index.areas[id].top)].top)
  }
}
