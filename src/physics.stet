// Moves the hero through one frame.
import ./area { Area }
import ./rules { State }
import ./world { World }

// `rise` is how far the hero will try to move up in the next frame, and is negative in a fall.
pub data Body { x: Int, y: Int, rise: Int }

pub spec fn Body.state(self) -> State { State { x: @x, y: @y, rise: @rise } }

pub fn is_blocked(world: World, x: Int, y: Int) -> Bool {
  claim result == rules.is_inside(world.walls.areas, x, y)

  not world.walls.overlapping(Area.at(x, y)).is_empty()
}

pub fn can_stand(world: World, x: Int, y: Int) -> Bool {
  claim result == rules.can_stand(world, x, y)

  not is_blocked(world, x, y) and is_blocked(world, x, y - 1)
}

pub fn advance(world: World, body: Body, run: Int) -> Body {
  proved require not rules.is_inside(world.walls.areas, body.x, body.y)
  claim result.state() == rules.next_state(world, run, body.state())

  // The hero passes through nothing, on either leg of the frame.
  claim every x in min(body.x, result.x)..=max(body.x, result.x) {
    not rules.is_inside(world.walls.areas, x, body.y)
  }

  claim every y in min(body.y, result.y)..=max(body.y, result.y) {
    not rules.is_inside(world.walls.areas, result.x, y)
  }

  x = slide(world, body.x, body.y, run)
  y = climb(world, x, body.y, body.rise)
  is_bumped = y != body.y + body.rise
  Body { x, y, rise: (if is_bumped { 0 } else { body.rise }) - world.gravity }
}

// Returns the ids of the prizes that the hero touches in a frame. One may be listed twice.
pub fn prizes_touched(world: World, from: Body, to: Body) -> List<Size> {
  claim every id in result { id < world.prizes.areas.size }
  claim every id, prize in world.prizes.areas {
    result.has(id) == rules.frame_touches(prize, from.state(), to.state())
  }

  world.prizes.overlapping(Area.between(from.x, from.y, to.x, from.y))
    + world.prizes.overlapping(Area.between(to.x, from.y, to.x, to.y))
}

fn slide(world: World, x: Int, y: Int, distance: Int) -> Int {
  proved require not rules.is_inside(world.walls.areas, x, y)
  claim result == rules.slide(world, x, y, distance)

  var stop = x + distance
  ids = world.walls.overlapping(Area.between(x, y, x + distance, y))
  for at, id in ids {
    invariant min(x, x + distance) <= stop <= max(x, x + distance)
    invariant stop == x + distance or rules.is_inside(world.walls.areas, stop + distance.sign(), y)
    invariant every seen in ids[..at] {
      if distance > 0 {
        stop < world.walls.areas[seen].left
      } else {
        stop > world.walls.areas[seen].right
      }
    }

    wall = world.walls.areas[id]
    stop = if distance > 0 { min(stop, wall.left - 1) } else { max(stop, wall.right + 1) }
  }

  stop
}

fn climb(world: World, x: Int, y: Int, distance: Int) -> Int {
  proved require not rules.is_inside(world.walls.areas, x, y)
  claim result == rules.climb(world, x, y, distance)

  var stop = y + distance
  ids = world.walls.overlapping(Area.between(x, y, x, y + distance))
  for at, id in ids {
    invariant min(y, y + distance) <= stop <= max(y, y + distance)
    invariant stop == y + distance or rules.is_inside(world.walls.areas, x, stop + distance.sign())
    invariant every seen in ids[..at] {
      if distance > 0 {
        stop < world.walls.areas[seen].bottom
      } else {
        stop > world.walls.areas[seen].top
      }
    }

    wall = world.walls.areas[id]
    stop = if distance > 0 { min(stop, wall.bottom - 1) } else { max(stop, wall.top + 1) }
  }

  stop
}
