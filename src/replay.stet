// Plays one jump, frame by frame.
import ./physics { Body }
import ./rules
import ./style { Style }
import ./world { World }

pub data Ending { frames: Int, body: Body, has_landed: Bool }

// Calls `on_frame` after each frame with its number, the hero, and the prizes that it touched.
pub fn replay<E>(
  world: World,
  style: Style,
  x: Int,
  y: Int,
  on_frame: fn(Int, Body, [Size]) fails E,
) -> Ending {
  require not physics.is_blocked(world, x, y)
  claim if succeeds {
    rules.lasts(world, style, x, y, result.frames)
      and result.body.state() == rules.state_after(world, style, x, y, result.frames)
      and result.has_landed == rules.is_standing(world, result.body.state())
  }

  var body = Body { x, y, rise: style.strength }, frames = 0
  loop {
    invariant frames >= 0 and body.state() == rules.state_after(world, style, x, y, frames)

    next = physics.advance(world, body, style.run)
    frames += 1
    on_frame(frames, next, physics.prizes_touched(world, body, next))
    has_landed = physics.is_blocked(world, next.x, next.y - 1)
    if has_landed or next.y < world.lowest { return Ending { frames, body: next, has_landed } }
    body = next
  }
}
