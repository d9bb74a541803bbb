// The rules of motion, one unit at a time. Nothing here runs: the code is proved to agree with it.
part rules_proof

import ./area { Area }
import ./style { Style }
import ./world { World }

// Where the hero is, and how far it will try to rise in the next frame.
pub spec data State { x: Int, y: Int, rise: Int }

pub spec fn is_inside(areas: [Area], x: Int, y: Int) -> Bool {
  any area in areas {
    area.left <= x <= area.right and area.bottom <= y <= area.top
  }
}

pub spec fn is_deadly(world: World, x: Int, y: Int) -> Bool { is_inside(world.hazards.areas, x, y) }

// Whether this is the first hazard, in the level's order, that the hero overlaps.
pub spec fn is_first_hazard(world: World, x: Int, y: Int, id: Int) -> Bool {
  world.hazards.areas.get(id) is some(hazard)
    and hazard.has(x, y)
    and every earlier in 0..id { not world.hazards.areas[earlier].has(x, y) }
}

pub spec fn is_clear(world: World, x: Int, y: Int) -> Bool {
  not is_inside(world.walls.areas, x, y) and not is_deadly(world, x, y)
}

pub spec fn is_on_one_way(world: World, x: Int, y: Int) -> Bool {
  is_inside(world.one_way_tops.areas, x, y)
}

pub spec fn can_stand(world: World, x: Int, y: Int) -> Bool {
  is_clear(world, x, y) and (is_inside(world.walls.areas, x, y - 1) or is_on_one_way(world, x, y))
}

// Whether an area is a row of places to stand that couldn't be any longer.
pub spec fn is_ledge(world: World, area: Area) -> Bool {
  area.bottom == area.top
    and (every x in area.left..=area.right { can_stand(world, x, area.top) })
    and not can_stand(world, area.left - 1, area.top)
    and not can_stand(world, area.right + 1, area.top)
}

// The x at which the hero stops when it tries to move sideways. A dead hero goes no further.
pub spec fn slide(world: World, x: Int, y: Int, distance: Int) -> Int {
  decreases max(distance, -distance)
  claim min(x, x + distance) <= result <= max(x, x + distance)
  claim every passed in min(x, result)..=max(x, result) {
    passed == x or not is_inside(world.walls.areas, passed, y)
  }

  claim every passed in min(x, result)..=max(x, result) {
    passed == result or not is_deadly(world, passed, y)
  }

  claim result == x + distance
    or is_deadly(world, result, y)
    or is_inside(world.walls.areas, result + unit(distance), y)

  step = unit(distance)
  if step == 0 or is_deadly(world, x, y) or is_inside(world.walls.areas, x + step, y) { return x }
  slide(world, x + step, y, distance - step)
}

// The y at which the hero stops when it tries to move up or down.
pub spec fn climb(world: World, x: Int, y: Int, distance: Int) -> Int {
  decreases max(distance, -distance)
  claim min(y, y + distance) <= result <= max(y, y + distance)
  claim every passed in min(y, result)..=max(y, result) {
    passed == y or not is_inside(world.walls.areas, x, passed)
  }

  claim every passed in min(y, result)..=max(y, result) {
    passed == result or not is_deadly(world, x, passed)
  }

  claim every passed in result + 1..=y { not is_on_one_way(world, x, passed) }
  claim result == y + distance
    or distance < 0 and is_on_one_way(world, x, result)
    or is_deadly(world, x, result)
    or is_inside(world.walls.areas, x, result + unit(distance))

  step = unit(distance)
  if step == 0 or is_deadly(world, x, y) or is_inside(world.walls.areas, x, y + step) { return y }
  if step < 0 and is_on_one_way(world, x, y) { return y }
  climb(world, x, y + step, distance - step)
}

spec fn unit(distance: Int) -> Int {
  if distance > 0 { 1 } else if distance < 0 { -1 } else { 0 }
}

// One frame: sideways, then up or down, then gravity. A bump ends a rise, but not a run.
pub spec fn next_state(world: World, run: Int, state: State) -> State {
  x = slide(world, state.x, state.y, run)
  y = climb(world, x, state.y, state.rise)
  rise = if y == state.y + state.rise { state.rise } else { 0 }
  State { x, y, rise: rise - world.gravity }
}

// Whether the hero touches a prize on either leg of a frame.
pub spec fn frame_touches(prize: Area, from: State, to: State) -> Bool {
  spans(from.x, to.x, prize.left, prize.right) and prize.bottom <= from.y <= prize.top
    or prize.left <= to.x <= prize.right and spans(from.y, to.y, prize.bottom, prize.top)
}

spec fn spans(from: Int, to: Int, low: Int, high: Int) -> Bool {
  min(from, to) <= high and low <= max(from, to)
}

// A hero who's still rising doesn't land on a one-way solid.
pub spec fn has_landed(world: World, state: State) -> Bool {
  not is_deadly(world, state.x, state.y)
    and (is_inside(world.walls.areas, state.x, state.y - 1)
      or state.rise <= 0 and is_on_one_way(world, state.x, state.y))
}

// Whether a frame has left the hero neither landed, nor dead, nor fallen out of the level.
pub spec fn flies_on(world: World, state: State) -> Bool {
  not has_landed(world, state)
    and not is_deadly(world, state.x, state.y)
    and state.y >= world.lowest
}

// The state after some frames of a flight that takes off from (x, y).
pub spec fn state_after(world: World, style: Style, x: Int, y: Int, frames: Int) -> State {
  if frames <= 0 { return State { x, y, rise: style.strength } }
  next_state(world, style.run, state_after(world, style, x, y, frames - 1))
}

// Whether a flight goes on after each of its first frames.
pub spec fn is_airborne(world: World, style: Style, x: Int, y: Int, frames: Int) -> Bool {
  if frames <= 0 { return true }
  is_airborne(world, style, x, y, frames - 1)
    and flies_on(world, state_after(world, style, x, y, frames))
}

// Whether a flight ends in exactly this frame.
pub spec fn lasts(world: World, style: Style, x: Int, y: Int, frames: Int) -> Bool {
  is_airborne(world, style, x, y, frames - 1) and not is_airborne(world, style, x, y, frames)
}

// Whether the hero touches a prize in a flight's first frames.
pub spec fn touches(world: World, style: Style, x: Int, y: Int, frames: Int, prize: Area) -> Bool {
  if frames <= 0 { return false }
  from = state_after(world, style, x, y, frames - 1)
  to = state_after(world, style, x, y, frames)
  touches(world, style, x, y, frames - 1, prize) or frame_touches(prize, from, to)
}
