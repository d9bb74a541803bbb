import ./level { Hero, Level }
import ./samples { hazard, level_of, one_way, prize, solid }

test "a frame moves sideways, then up, and then gravity pulls" {
  open = World(level_of([]))
  expect advance(open, Body { x: 0, y: 0, rise: 3 }, -2) == Body { x: -2, y: 3, rise: 2 }

  // The wall is in the way at the old height, though it wouldn't be at the new one.
  walled = World(level_of([solid(2, 0, 1, 1)]))
  expect advance(walled, Body { x: 0, y: 0, rise: 3 }, 5) == Body { x: 1, y: 3, rise: 2 }
}

test "the thinnest solids stop the fastest hero" {
  room = [solid(-9, -9, 1, 19), solid(9, -9, 1, 19), solid(-9, -9, 19, 1), solid(-9, 9, 19, 1)]
  world = World(Level { ..level_of(room), hero: Hero { width: 2, height: 3 } })
  fast = 1_000_000_000
  expect advance(world, Body { x: 0, y: 0, rise: fast }, fast) == Body { x: 7, y: 6, rise: -1 }
  expect advance(world, Body { x: 0, y: 0, rise: -fast }, -fast) == Body { x: -8, y: -8, rise: -1 }
}

test "a prize is touched on the way, and not across the corner" {
  world = World(level_of([], [prize("along", 2, 0), prize("up", 4, 2), prize("across", 2, 2)]))
  expect prizes_touched(world, Body { x: 0, y: 0, rise: 4 }, Body { x: 4, y: 4, rise: 3 }) == [0, 1]
}

test "the thinnest hazards kill the fastest hero, at the first position that overlaps them" {
  cage = [
    hazard("west", -9, -9, 1, 19),
    hazard("east", 9, -9, 1, 19),
    hazard("low", -9, -9, 19, 1),
    hazard("high", -9, 9, 19, 1),
  ]
  world = World(Level { ..level_of([], hazards: cage), hero: Hero { width: 2, height: 3 } })
  fast = 1_000_000_000
  (run, rise, x, y, killer) =
    each((-fast, fast, -9, 0, 0), (fast, fast, 8, 0, 1), (0, -fast, 0, -9, 2), (0, fast, 0, 7, 3))
  end = advance(world, Body { x: 0, y: 0, rise }, run)
  expect (end.x, end.y) == (x, y)
  expect fate_of(world, end) == :killed(killer)
}

test "sharing an edge with a hazard is safe, and so is a wall in front of one" {
  hazards = [
    hazard("below", 0, -1, 9, 1),
    hazard("above", 0, 1, 4, 1),
    hazard("behind", 5, 0, 1, 9),
  ]
  world = World(level_of([solid(5, 0, 1, 9)], hazards: hazards))
  end = advance(world, Body { x: 0, y: 0, rise: 3 }, 9)
  expect end == Body { x: 4, y: 3, rise: 2 } and fate_of(world, end) is none
}

test "a hero who comes down on spikes dies, though there's a floor under them" {
  world = World(level_of([solid(0, -1, 9, 1)], hazards: [hazard("spikes", 4, 0, 1, 1)]))
  expect fate_of(world, advance(world, Body { x: 3, y: 2, rise: -5 }, 1)) == :killed(0)
  expect fate_of(world, advance(world, Body { x: 3, y: 2, rise: -5 }, 2)) == :landed
}

test "a one-way solid only stops a hero that comes down on its top, however fast" {
  world = World(level_of([one_way(0, 0, 5, 5)]))
  fast = 1_000_000_000
  expect advance(world, Body { x: -1, y: 2, rise: 0 }, 9) == Body { x: 8, y: 2, rise: -1 }
  expect advance(world, Body { x: 2, y: -1, rise: 9 }, 0) == Body { x: 2, y: 8, rise: 8 }
  expect advance(world, Body { x: 2, y: 4, rise: -9 }, 0) == Body { x: 2, y: -5, rise: -10 }
  expect advance(world, Body { x: 2, y: each(5, 6, fast), rise: -fast }, 2)
    == Body { x: 4, y: 5, rise: -1 }
}

test "a hero who bumps a ceiling with its feet on a one-way top has landed" {
  world = World(level_of([one_way(0, 4, 5, 1), solid(0, 6, 5, 1)]))
  expect fate_of(world, advance(world, Body { x: 2, y: 0, rise: 9 }, 0)) == :landed
}

test "the hero hasn't fallen out until it's below the whole of a one-way solid" {
  world = World(level_of([one_way(0, -9, 5, 9)]))
  expect fate_of(world, Body { x: 7, y: -9, rise: -1 }) is none
  expect fate_of(world, Body { x: 7, y: -10, rise: -1 }) == :fallen_out
}
