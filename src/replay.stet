// Plays one jump, frame by frame.
import ./physics { Body, Fate }
import ./rules
import ./style { Style }
import ./world { World }

pub data Ending { frames: Int, body: Body, fate: Fate }

// Whether a flight has this frame, the hero is there after it, and just these prizes are first
// touched in it.
pub spec fn is_frame(
  world: World,
  style: Style,
  x: Int,
  y: Int,
  frame: Int,
  body: Body,
  prizes: [Size],
) -> Bool {
  rules.is_airborne(world, style, x, y, frame - 1)
    and body.state() == rules.state_after(world, style, x, y, frame)
    and (every id in prizes { id < world.prizes.areas.size })
    and every id, prize in world.prizes.areas {
      prizes.has(id)
        == (rules.touches(world, style, x, y, frame, prize)
          and not rules.touches(world, style, x, y, frame - 1, prize))
    }
}

// Calls `on_frame` after each frame with its number, the hero, and the prizes that it was the first
// to touch, in the level's order.
pub fn replay<E>(
  world: World,
  style: Style,
  x: Int,
  y: Int,
  on_frame: fn(Int, Body, [Size]) fails E,
) -> Ending {
  proved require not rules.is_inside(world.walls.areas, x, y)
  claim if succeeds {
    rules.lasts(world, style, x, y, result.frames)
      and result.body.state() == rules.state_after(world, style, x, y, result.frames)
      and result.fate.is_true_of(world, result.body.state())
      and (result.fate is :landed) == rules.has_landed(world, result.body.state())
  }

  // Every frame is handed out once, in order, and as the rules give it.
  claim before hand_out(frame, body, prizes, _) {
    frame == hand_out.calls.size + 1 and is_frame(world, style, x, y, frame, body, prizes)
  }

  claim if succeeds { hand_out.calls.size == result.frames }

  var body = Body { x, y, rise: style.strength }, frames = 0, touched = Set<Size>()
  loop {
    invariant frames >= 0 and body.state() == rules.state_after(world, style, x, y, frames)
    invariant hand_out.calls.size == frames and rules.is_airborne(world, style, x, y, frames)
    invariant every id, prize in world.prizes.areas {
      touched.has(id) == rules.touches(world, style, x, y, frames, prize)
    }

    next = physics.advance(world, body, style.run)
    frames += 1
    prizes = add_new(edit touched, physics.prizes_touched(world, body, next))
    hand_out(frames, next, prizes, on_frame)
    if physics.fate_of(world, next) is some(fate) { return Ending { frames, body: next, fate } }
    body = next
  }
}

// Adds the ids to a set, and returns those that weren't in it, in order.
fn add_new(edit seen: Set<Size>, ids: [Size]) -> List<Size> {
  claim every id: Size { result.has(id) == (ids.has(id) and not (old seen).has(id)) }
  claim every id: Size { seen.has(id) == (ids.has(id) or (old seen).has(id)) }

  var added = List<Size>()
  for at, id in ids {
    invariant every other: Size {
      seen.has(other) == (ids[..at].has(other) or (old seen).has(other))
    }

    if not seen.has(id) { added.push(id) }
    seen.add(id)
  }

  added.sorted()
}

// A claim can't name the calls of `on_frame`, so they all go through here.
fn hand_out<E>(frame: Int, body: Body, prizes: [Size], on_frame: fn(Int, Body, [Size]) fails E) {
  on_frame(frame, body, prizes)
}
