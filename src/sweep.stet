// Traces a jump from every position of a ledge, without trying each one.
//
// Flights from neighboring positions are copies of each other, a unit apart, until the edge of a
// solid, a prize or a hazard comes between them. So one flight is traced, and each frame narrows
// its slack: how much further right the takeoff could be with no such edge in between. A wall that
// stops the flight stops all its copies at the same position, and from then on they're one flight.
// A hazard that kills it kills them all in the same frame.
part sweep_proof

import ./area { Area }
import ./index { Index }
import ./physics { Body }
import ./rules { State }
import ./style { Style }
import ./world { World }

// Neighboring takeoffs, whose flights all last as long, land side by side and touch the same
// prizes.
pub data Bundle {
  first: Int,
  last: Int,
  frames: Int,
  landing: Area?,  // This is none if they die, on a hazard or by falling out of the level.
  prizes: Set<Size>,
}

// Whether a bundle says truly what becomes of the flight from (x, y).
pub spec fn Bundle.describes(self, world: World, style: Style, x: Int, y: Int) -> Bool {
  end = rules.state_after(world, style, x, y, @frames)
  rules.lasts(world, style, x, y, @frames)
    and rules.has_landed(world, end) == (@landing is not none)
    and (if @landing is some(area) {
      area.left <= end.x <= area.right and area.bottom == end.y == area.top
    } else {
      true
    })
    and (every id in @prizes { id < world.prizes.areas.size })
    and every id, prize in world.prizes.areas {
      @prizes.has(id) == rules.touches(world, style, x, y, @frames, prize)
    }
}

// Divides the takeoffs of a ledge into bundles, from left to right.
pub fn sweep(world: World, style: Style, ledge: Area) -> List<Bundle> {
  require world.walls.overlapping(ledge).is_empty()
  claim result.size > 0 and result[0].first == ledge.left
  claim result[result.size - 1].last == ledge.right
  claim every at in 1..result.size { result[at].first == result[at - 1].last + 1 }
  claim every bundle in result {
    bundle.first <= bundle.last
      and every x in bundle.first..=bundle.last { bundle.describes(world, style, x, ledge.top) }
  }

  // A bundle looks at every wall within its slack, so it starts with little more slack than recent
  // ones had. With all the rest of the ledge, a floor made of tiles would take quadratic time.
  var bundles = List<Bundle>(), x = ledge.left, lookahead = ledge.right - ledge.left
  while x <= ledge.right {
    bundle = trace_bundle(world, style, x, ledge.top, min(lookahead, ledge.right - x))
    lookahead = max(4 * (bundle.last - x + 1), lookahead / 2)
    x = bundle.last + 1
    bundles.push(bundle)
  }

  bundles
}

fn trace_bundle(world: World, style: Style, x: Int, y: Int, max_slack: Int) -> Bundle {
  proved require max_slack >= 0 and not rules.is_inside(world.walls.areas, x, y)
  claim result.first == x and x <= result.last <= x + max_slack
  claim every takeoff in x..=result.last { result.describes(world, style, takeoff, y) }

  var body = Body { x, y, rise: style.strength }, frames = 0, prizes = Set<Size>()
  var slack = max_slack, has_merged = false
  loop {
    invariant frames >= 0 and 0 <= slack <= max_slack
    invariant every id in prizes { id < world.prizes.areas.size }
    invariant every takeoff in x..=x + slack {
      rules.is_airborne(world, style, takeoff, y, frames)
        and rules.state_after(world, style, takeoff, y, frames)
          == shifted(body.state(), if has_merged { 0 } else { takeoff - x })
    }

    invariant every takeoff in x..=x + slack {
      every id, prize in world.prizes.areas {
        prizes.has(id) == rules.touches(world, style, takeoff, y, frames, prize)
      }
    }

    if not has_merged {
      slack = narrow(world.walls, body, style.run, slack)
      slack = narrow(world.one_way_tops, body, style.run, slack)
      slack = narrow(world.prizes, body, style.run, slack)
      slack = narrow(world.hazards, body, style.run, slack)
      prove every takeoff in x..=x + slack {
        moves_alike(world, style.run, body.state(), takeoff - x)
      } by {
        copies_move_alike(world, style.run, body.state(), slack, takeoff - x)
      }
    }

    next = physics.advance(world, body, style.run)
    frames += 1
    has_merged = has_merged or next.x != body.x + style.run
    prizes.extend(physics.prizes_touched(world, body, next))
    if physics.fate_of(world, next) is some(fate) {
      right = if has_merged { next.x } else { next.x + slack }
      landing = if fate is :landed {
        some(Area.between(next.x, next.y, right, next.y))
      } else {
        none
      }

      return Bundle { first: x, last: x + slack, frames, landing, prizes }
    }

    body = next
  }
}

// Narrows the slack until none of these areas has an edge between the copies in the next frame.
fn narrow(index: Index, body: Body, run: Int, slack: Int) -> Int {
  proved require slack >= 0
  claim 0 <= result <= slack
  claim all_treat_alike(index.areas, body.state(), run, result)

  // The row below the move counts too, since it decides whether the hero lands.
  move = Area.between(body.x, body.y, body.x + run, body.y + body.rise)
  ids = index.overlapping(Area { ..move, right: move.right + slack, bottom: move.bottom - 1 })
  var narrowed = slack
  for id in ids {
    narrowed = before_edge(index.areas[id], body.x, narrowed)
    narrowed = before_edge(index.areas[id], body.x + run, narrowed)
  }

  narrowed
}

// How far x can grow, up to `limit`, without entering or leaving an area's columns.
fn before_edge(area: Area, x: Int, limit: Int) -> Int {
  if x < area.left {
    min(limit, area.left - 1 - x)
  } else if x <= area.right {
    min(limit, area.right - x)
  } else {
    limit
  }
}
