// Traces a jump from every position of a ledge, without trying each one.
//
// Flights from neighboring positions are copies of each other, a unit apart, until the edge of a
// solid, a prize or a hazard comes between them. So one flight is traced, and each frame narrows
// its slack: how much further right the takeoff could be with no such edge in between. A wall that
// stops the flight stops all its copies at the same position, and from then on they're one flight.
// A hazard that kills it kills them all in the same frame.
//
// Takeoffs that meet a wall in different frames are in different bundles, so a wall makes many.
// They share the frames before it: a trace is saved as a checkpoint just before it's narrowed, and
// the takeoffs that it then leaves out go on from there. Their frames down the wall are played in a
// lane, where they cost next to nothing.
part sweep_proof

import ./area { Area }
import ./index { Index }
import ./physics { Body, Fate }
import ./rules { State }
import ./style { Style }
import ./world { World }

// Neighboring takeoffs, whose flights all last as long, land side by side and touch the same
// prizes.
pub data Bundle {
  first: Int,
  last: Int,
  frames: Int,
  landing: Area?,  // This is none if they die, on a hazard or by falling out of the level.
  prizes: Set<Size>,
}

// Whether a bundle says truly what becomes of the flight from (x, y).
pub spec fn Bundle.describes(self, world: World, style: Style, x: Int, y: Int) -> Bool {
  end = rules.state_after(world, style, x, y, @frames)
  rules.lasts(world, style, x, y, @frames)
    and rules.has_landed(world, end) == (@landing is not none)
    and (if @landing is some(area) {
      area.left <= end.x <= area.right and area.bottom == end.y == area.top
    } else {
      true
    })
    and (every id in @prizes { id < world.prizes.areas.size })
    and every id, prize in world.prizes.areas {
      @prizes.has(id) == rules.touches(world, style, x, y, @frames, prize)
    }
}

// Divides the takeoffs of a ledge into bundles, from left to right.
pub fn sweep(world: World, style: Style, ledge: Area) -> List<Bundle> {
  require world.walls.overlapping(ledge).is_empty()
  claim result.size > 0 and result[0].first == ledge.left
  claim result[result.size - 1].last == ledge.right
  claim every at in 1..result.size { result[at].first == result[at - 1].last + 1 }
  claim every bundle in result {
    bundle.first <= bundle.last
      and every x in bundle.first..=bundle.last { bundle.describes(world, style, x, ledge.top) }
  }

  start = Trace.at_takeoff(ledge, style)
  var bundles = List<Bundle>(), checkpoints = List<Trace>(), x = ledge.left, slack = start.slack()
  while x <= ledge.right {
    // The bundles so far go from the ledge's left end to just before x.
    invariant (bundles.first()?.first else x) == ledge.left and ledge.left <= x <= ledge.right + 1
    invariant if bundles.last() is some(previous) { previous.last == x - 1 }
    invariant every checkpoint in checkpoints {
      checkpoint.can_resume(world, style, x, ledge.right, ledge.top)
    }

    drop_passed(edit checkpoints, x)
    latest = checkpoints.last() else start
    trace = latest.part_from(x, slack)
    proof holds_for_a_part(world, style, latest, trace)
    bundle = trace_bundle(world, style, trace, edit checkpoints)
    slack = next_slack(slack, bundle)
    x = bundle.last + 1
    bundles.push(bundle)
  }

  bundles
}

// Each checkpoint is part of the one before it, so those that end before x are the last ones.
fn drop_passed(edit checkpoints: List<Trace>, x: Int) {
  claim every checkpoint in checkpoints { (old checkpoints).has(checkpoint) }
  claim if checkpoints.last() is some(latest) { x <= latest.last }

  while checkpoints.last() is some(latest) and latest.last < x { _ = checkpoints.pop() }
}

// The slack that the next bundle starts with, which only changes how fast the search is.
//
// A frame looks at every wall within the slack, so with all the rest of the ledge, a floor of tiles
// would take quadratic time. But a checkpoint only serves the takeoffs within it, so it's made wide
// enough for 16 bundles like the last. Enough for 4 costs up to a quarter more work. It shrinks by
// half at most, so that one narrow bundle among wide ones doesn't cut the next ones short.
fn next_slack(slack: Int, bundle: Bundle) -> Int {
  max(16 * (bundle.last - bundle.first + 1), slack / 2)
}

// The flights from first..=last, at height y, after some frames in which they've been copies.
data Trace {
  first: Int,
  last: Int,
  y: Int,
  frames: Int,
  body: Body,  // This is the first flight's, and everyone's if they have merged.
  has_merged: Bool,
  prizes: Set<Size>,
}

fn Trace.at_takeoff(ledge: Area, style: Style) -> Trace {
  Trace {
    first: ledge.left,
    last: ledge.right,
    y: ledge.top,
    frames: 0,
    body: Body { x: ledge.left, y: ledge.top, rise: style.strength },
    has_merged: false,
    prizes: Set(),
  }
}

fn Trace.slack(self) -> Int { @last - @first }

// The same trace, for just the takeoff at x and at most `slack` more.
fn Trace.part_from(self, x: Int, slack: Int) -> Trace {
  body = Body { ..@body, x: @body.x + (x - @first) }
  Trace { ..self, first: x, last: min(@last, x + slack), body }
}

// Traces the first flight to its end, with those that stay copies of it.
fn trace_bundle(
  world: World,
  style: Style,
  take start: Trace,
  edit checkpoints: List<Trace>,
) -> Bundle {
  proved require start.is_true(world, style)
  claim result.first == (old start).first and result.first <= result.last <= (old start).last
  claim every takeoff in result.first..=result.last {
    result.describes(world, style, takeoff, (old start).y)
  }

  claim every checkpoint in checkpoints {
    (old checkpoints).has(checkpoint)
      or checkpoint.can_resume(world, style, result.first, (old start).last, (old start).y)
  }

  var trace = start
  loop {
    // The trace only loses takeoffs on its right, and stays true of the rest.
    invariant trace.first == (old start).first and trace.last <= (old start).last
    invariant trace.y == (old start).y and trace.is_true(world, style)

    trace.narrow(world, style, edit checkpoints)
    is_stopped = trace.play_frame(world, style)
    if physics.fate_of(world, trace.body) is some(fate) { return trace.into_bundle(fate) }
    if is_stopped and trace.body.rise < 0 { trace.fall_down_lane(world, style) }
  }
}

// Keeps just the flights that are still copies of the first after the next frame. If that leaves
// some out, it saves a checkpoint for them.
inline fn Trace.narrow(edit self, world: World, style: Style, edit checkpoints: List<Trace>) {
  proved require @is_true(world, style)
  claim identical(self, Trace { ..old self, last: @last }) and @first <= @last <= old @last
  claim @is_narrow_enough(world, style)
  claim every checkpoint in checkpoints {
    (old checkpoints).has(checkpoint) or checkpoint.can_resume(world, style, @first, old @last, @y)
  }

  if @has_merged or @slack() == 0 { return }
  var slack = slack_among(world.walls, @body, style.run, @slack())
  slack = slack_among(world.one_way_tops, @body, style.run, slack)
  slack = slack_among(world.prizes, @body, style.run, slack)
  slack = slack_among(world.hazards, @body, style.run, slack)
  if slack < @slack() { checkpoints.push(self) }
  @last = @first + slack
  prove every takeoff in @first..=@last {
    moves_alike(world, style.run, @body.state(), takeoff - @first)
  } by {
    copies_move_alike(world, style.run, @body.state(), slack, takeoff - @first)
  }
}

// Returns whether the hero was stopped on its way sideways, which merges the flights.
inline fn Trace.play_frame(edit self, world: World, style: Style) -> Bool {
  proved require @is_true(world, style) and @is_narrow_enough(world, style)
  claim @is_true_to_last_frame(world, style)
  claim (@first, @last, @y) == (old @first, old @last, old @y)
  claim if result { @has_merged and style.run != 0 }

  next = physics.advance(world, @body, style.run)
  is_stopped = next.x != @body.x + style.run
  @prizes.extend(physics.prizes_touched(world, @body, next))
  @frames += 1
  @body = next
  @has_merged = @has_merged or is_stopped
  is_stopped
}

// The bundle of a trace whose flights have just ended.
fn Trace.into_bundle(take self, fate: Fate) -> Bundle {
  right = if @has_merged { @body.x } else { @body.x + @slack() }
  landing = if fate is :landed {
    some(Area.between(@body.x, @body.y, right, @body.y))
  } else {
    none
  }

  Bundle { first: @first, last: @last, frames: @frames, landing, prizes: take @prizes }
}

// If the hero is in a lane, and running at its wall, plays the frames that end above its bottom.
fn Trace.fall_down_lane(edit self, world: World, style: Style) {
  proved require @is_true(world, style) and @has_merged and @body.rise < 0 and style.run != 0
  claim @is_true(world, style) and (@first, @last, @y) == (old @first, old @last, old @y)

  start = @body
  lanes = if style.run < 0 { world.left_lanes } else { world.right_lanes }
  lane = lanes.areas[lanes.overlapping(Area.at(start.x, start.y)).first() else return]
  while @body.y + @body.rise > lane.bottom {
    invariant @body.x == start.x and lane.bottom <= @body.y <= start.y and @body.rise < 0
    invariant every takeoff in @first..=@last {
      rules.is_airborne(world, style, takeoff, @y, @frames)
        and rules.state_after(world, style, takeoff, @y, @frames) == @body.state()
    }

    // The prizes on the way are only added at the end.
    invariant every takeoff in @first..=@last {
      every id, prize in world.prizes.areas {
        rules.touches(world, style, takeoff, @y, @frames, prize)
          == (@prizes.has(id) or @body.y < start.y and is_passed(prize, start.x, start.y, @body.y))
      }
    }

    proof falls_freely(world, lane, style.run, @body.state())
    @body = Body { x: start.x, y: @body.y + @body.rise, rise: @body.rise - world.gravity }
    @frames += 1
  }

  if @body.y < start.y {
    @prizes.extend(world.prizes.overlapping(Area.between(start.x, start.y, start.x, @body.y)))
  }
}

// How much of the slack is left if none of these areas may have an edge between the copies in the
// next frame.
inline fn slack_among(index: Index, body: Body, run: Int, slack: Int) -> Int {
  proved require slack >= 0
  claim 0 <= result <= slack
  claim all_treat_alike(index.areas, body.state(), run, result)

  // The row below the move counts too, since it decides whether the hero lands.
  move = Area.between(body.x, body.y, body.x + run, body.y + body.rise)
  ids = index.overlapping(Area { ..move, right: move.right + slack, bottom: move.bottom - 1 })
  var narrowed = slack
  for id in ids {
    narrowed = before_edge(index.areas[id], body.x, narrowed)
    narrowed = before_edge(index.areas[id], body.x + run, narrowed)
  }

  narrowed
}

// How far x can grow, up to `limit`, without entering or leaving an area's columns.
fn before_edge(area: Area, x: Int, limit: Int) -> Int {
  if x < area.left {
    min(limit, area.left - 1 - x)
  } else if x <= area.right {
    min(limit, area.right - x)
  } else {
    limit
  }
}
