// Levels for the tests.
import random
import ./level { Hazard, Hero, Level, Point, Prize, Solid, Speed }

pub fn solid(x: Int, y: Int, width: Int, height: Int) -> Solid {
  Solid { name: none, x, y, width, height }
}

pub fn one_way(x: Int, y: Int, width: Int, height: Int) -> Solid {
  Solid { ..solid(x, y, width, height), one_way: true }
}

pub fn prize(name: Str, x: Int, y: Int, width: Int = 1, height: Int = 1) -> Prize {
  Prize { name, x, y, width, height }
}

pub fn hazard(name: Str, x: Int, y: Int, width: Int, height: Int) -> Hazard {
  Hazard { name, x, y, width, height }
}

// A hero of one unit, who starts at (0, 0), and whose jump rises 3 + 2 + 1 units.
pub fn level_of(solids: [Solid], prizes: [Prize] = [], hazards: [Hazard] = []) -> Level {
  Level {
    hero: Hero { width: 1, height: 1 },
    gravity: 1,
    run_speeds: [2],
    jump_strengths: [3],
    start: Point { x: 0, y: 0 },
    solids,
    prizes,
    hazards,
  }
}

// The same level for a hero who is 2 wide and 3 high, and whose jump rises 4 + 3 + 2 + 1 units.
pub fn for_tall_hero(level: Level, run_speeds: [Speed] = [2]) -> Level {
  Level { ..level, hero: Hero { width: 2, height: 3 }, run_speeds, jump_strengths: [4] }
}

// The same level for a hero who is 8 wide and 12 high, with 5 jump styles.
pub fn for_sprite_hero(level: Level) -> Level {
  Level { ..level, hero: Hero { width: 8, height: 12 }, run_speeds: [0, 3], jump_strengths: [5] }
}

pub const floor = solid(0, -2, 40, 2)

// The gap to the island is easier than the one from there to the rock.
pub fn islands(prizes: [Prize], hazards: [Hazard] = []) -> Level {
  solids = [solid(0, -2, 20, 2), solid(32, -2, 10, 2), solid(58, -2, 6, 2)]
  for_tall_hero(level_of(solids, prizes, hazards), run_speeds: [0, 2])
}

// A ledge that faces a tall wall of tiles. Down the wall are a coin, a plank, a gem and thorns.
pub fn cliff_face() -> Level {
  solids = [Solid { ..solid(0, -10, 40, 10), name: "top" }]
    + List.filled_by(7, at => solid(90, -600 + 100 * at, 16, 100))
    + [Solid { ..one_way(80, -400, 10, 4), name: "plank" }]
    + [Solid { ..solid(0, -610, 106, 10), name: "bottom" }]
  prizes = [prize("coin", 86, -200, 4, 4), prize("gem", 86, -550, 4, 4)]
  for_sprite_hero(level_of(solids, prizes, [hazard("thorns", 86, -580, 4, 4)]))
}

// A small, crowded level that fits in x -30..30 and y -15..25, with a floor under its start.
// About half have hazards, and half have one-way solids. A third have a canopy.
pub fn random_level(seed: u64) -> Level {
  var rng = random.new(seed)
  hero = Hero { width: 1 + rng.below(3), height: 1 + rng.below(3) }
  var solids: List<Solid> = [solid(-rng.below(4), -1, 4 + rng.below(6), 1)]
  for _ in 0..rng.below(16) {
    (long, short) = (1 + rng.below(10), 1 + rng.below(2))
    (width, height) = if rng.below(3) == 0 { (short, long) } else { (long, short) }
    (x, y) = (rng.below(40) - 22, rng.below(22) - 10)
    if not covers_start(hero, x, y, width, height) { solids.push(solid(x, y, width, height)) }
  }

  if rng.below(2) == 0 {
    for edit each_solid in solids { each_solid.one_way = rng.below(3) == 0 }
    for _ in 0..rng.below(4) {
      (x, y) = (rng.below(30) - 17, rng.below(14) - 8)
      solids.push(one_way(x, y, 1 + rng.below(10), 1 + rng.below(8)))
    }
  }

  var prizes = List<Prize>()
  for number in 0..rng.below(5) {
    (x, y) = (rng.below(50) - 25, rng.below(34) - 14)
    prizes.push(prize("p{number}", x, y, 1 + rng.below(3), 1 + rng.below(3)))
  }

  var hazards = List<Hazard>()
  for number in 0..rng.below(3) * rng.below(6) {
    (width, height) = (1 + rng.below(if rng.below(4) == 0 { 30 } else { 3 }), 1 + rng.below(3))
    (x, y) = (rng.below(44) - 26, rng.below(30) - 18)
    if not covers_start(hero, x, y, width, height) {
      hazards.push(hazard("h{number}", x, y, width, height))
    }
  }

  var level = Level {
    ..level_of(solids, prizes, hazards),
    hero,
    gravity: 1 + rng.below(2),
    run_speeds: [rng.below(3), 1 + rng.below(5)],
    jump_strengths: [1 + rng.below(4), 1 + rng.below(6)],
  }

  if rng.below(3) == 0 { add_canopy(edit level, edit rng) }
  level
}

// Allows standing jumps, and puts a plank, a prize and perhaps a hazard over the first floor. Each
// covers all of it, or falls one unit short.
fn add_canopy(edit level: Level, edit rng: random.Rng) {
  Solid { x, width, .. } = level.solids[0]
  y = level.hero.height
  level.run_speeds.push(0)
  level.solids.push(one_way(x, y - 1, width - rng.below(2), 1))
  level.prizes.push(prize("banner", x, y + 1, width - rng.below(2), 1))
  if rng.below(2) == 0 {
    level.hazards.push(hazard("wire", x, y + 3, width - rng.below(2), 1))
  }
}

// A floor at the top of a shaft that's deep enough for lanes. Its walls are stacks of tiles, with
// a few gaps and steps, and it has solids, hazards and prizes on and near them.
pub fn random_shaft(seed: u64) -> Level {
  var rng = random.new(seed)
  var level = level_of([solid(-2, -1, 6, 1)])
  level.hero = Hero { width: 1 + rng.below(3), height: 1 + rng.below(3) }
  level.gravity = 1 + rng.below(2)
  for side in [-10, 10] {
    var x = side, top = 20
    while top > -700 {
      height = 1 + rng.below(100)
      level.solids.push(solid(x, top - height, 1, height))
      top -= height + if rng.below(8) == 0 { rng.below(5) } else { 0 }
      if rng.below(12) == 0 { x += rng.below(3) - 1 }
    }
  }

  for number in 0..rng.below(24) {
    (x, y) = (rng.below(2) * 16 + rng.below(5) - 11, -10 - rng.below(700))
    match rng.below(8) {
      0 => level.solids.push(solid(x, y, 2, 2))
      1 => level.solids.push(one_way(x, y, 2, 2))
      2 => level.hazards.push(hazard("h{number}", x, y, 2, 2))
      else => level.prizes.push(prize("p{number}", x, y, 2, 1))
    }
  }

  level
}

fn covers_start(hero: Hero, x: Int, y: Int, width: Int, height: Int) -> Bool {
  x < hero.width and 0 < x + width and y < hero.height and 0 < y + height
}
