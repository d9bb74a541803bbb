// The rules of motion, one unit at a time. Nothing here runs: the code is proved to agree with it.
import ./area { Area }
import ./style { Style }
import ./world { World }

// Where the hero is, and how far it will try to rise in the next frame.
pub spec data State { x: Int, y: Int, rise: Int }

pub spec fn is_blocked(walls: [Area], x: Int, y: Int) -> Bool {
  any wall in walls {
    wall.left <= x <= wall.right and wall.bottom <= y <= wall.top
  }
}

pub spec fn can_stand(walls: [Area], x: Int, y: Int) -> Bool {
  not is_blocked(walls, x, y) and is_blocked(walls, x, y - 1)
}

// Whether an area is a row of places to stand that couldn't be any longer.
pub spec fn is_ledge(walls: [Area], area: Area) -> Bool {
  area.bottom == area.top
    and (every x in area.left..=area.right { can_stand(walls, x, area.top) })
    and not can_stand(walls, area.left - 1, area.top)
    and not can_stand(walls, area.right + 1, area.top)
}

// The x at which the hero stops when it tries to move sideways.
pub spec fn slide(walls: [Area], x: Int, y: Int, distance: Int) -> Int {
  decreases max(distance, -distance)
  claim min(x, x + distance) <= result <= max(x, x + distance)
  claim every passed in min(x, result)..=max(x, result) {
    passed == x or not is_blocked(walls, passed, y)
  }

  claim result == x + distance or is_blocked(walls, result + unit(distance), y)

  step = unit(distance)
  if step == 0 or is_blocked(walls, x + step, y) { return x }
  slide(walls, x + step, y, distance - step)
}

// The y at which the hero stops when it tries to move up or down.
pub spec fn climb(walls: [Area], x: Int, y: Int, distance: Int) -> Int {
  decreases max(distance, -distance)
  claim min(y, y + distance) <= result <= max(y, y + distance)
  claim every passed in min(y, result)..=max(y, result) {
    passed == y or not is_blocked(walls, x, passed)
  }

  claim result == y + distance or is_blocked(walls, x, result + unit(distance))

  step = unit(distance)
  if step == 0 or is_blocked(walls, x, y + step) { return y }
  climb(walls, x, y + step, distance - step)
}

spec fn unit(distance: Int) -> Int {
  if distance > 0 { 1 } else if distance < 0 { -1 } else { 0 }
}

// One frame: sideways, then up or down, then gravity. A bump ends a rise, but not a run.
pub spec fn next_state(world: World, run: Int, state: State) -> State {
  x = slide(world.walls.areas, state.x, state.y, run)
  y = climb(world.walls.areas, x, state.y, state.rise)
  rise = if y == state.y + state.rise { state.rise } else { 0 }
  State { x, y, rise: rise - world.gravity }
}

// Whether the hero touches a prize on either leg of a frame.
pub spec fn frame_touches(prize: Area, from: State, to: State) -> Bool {
  spans(from.x, to.x, prize.left, prize.right) and prize.bottom <= from.y <= prize.top
    or prize.left <= to.x <= prize.right and spans(from.y, to.y, prize.bottom, prize.top)
}

spec fn spans(from: Int, to: Int, low: Int, high: Int) -> Bool {
  min(from, to) <= high and low <= max(from, to)
}

pub spec fn is_standing(world: World, state: State) -> Bool {
  is_blocked(world.walls.areas, state.x, state.y - 1)
}

// The state after some frames of a flight that takes off from (x, y).
pub spec fn state_after(world: World, style: Style, x: Int, y: Int, frames: Int) -> State {
  if frames <= 0 { return State { x, y, rise: style.strength } }
  next_state(world, style.run, state_after(world, style, x, y, frames - 1))
}

// Whether the hero has neither landed nor fallen out of the level in a flight's first frames.
pub spec fn is_airborne(world: World, style: Style, x: Int, y: Int, frames: Int) -> Bool {
  if frames <= 0 { return true }
  state = state_after(world, style, x, y, frames)
  is_airborne(world, style, x, y, frames - 1)
    and not is_standing(world, state)
    and state.y >= world.lowest
}

// Whether a flight ends in exactly this frame.
pub spec fn lasts(world: World, style: Style, x: Int, y: Int, frames: Int) -> Bool {
  is_airborne(world, style, x, y, frames - 1) and not is_airborne(world, style, x, y, frames)
}

// Whether the hero touches a prize in a flight's first frames.
pub spec fn touches(world: World, style: Style, x: Int, y: Int, frames: Int, prize: Area) -> Bool {
  if frames <= 0 { return false }
  from = state_after(world, style, x, y, frames - 1)
  to = state_after(world, style, x, y, frames)
  touches(world, style, x, y, frames - 1, prize) or frame_touches(prize, from, to)
}
