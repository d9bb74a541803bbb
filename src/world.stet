// A level as the physics sees it. Each rectangle is grown by the hero's size, to the area of
// positions at which the hero would overlap it, so that the hero can be treated as a point.
import ./area { Area }
import ./index { Index }
import ./level { Hero, Level, Positive }

// Walls are all the solids, floors and ceilings included. Walls and prizes keep the level's order.
pub type World {
  pub readonly walls: Index,
  pub readonly prizes: Index,
  pub readonly gravity: Positive,
  pub readonly lowest: Int,  // A hero who is below this has fallen out of the level.
}
  claim every wall in @walls.areas { @lowest <= wall.bottom }
  claim every prize in @prizes.areas { @lowest <= prize.bottom }

pub fn World.new(level: Level) -> World {
  claim result.gravity == level.gravity
  claim result.walls.areas
    == level.solids.map(solid => grown(level.hero, solid.x, solid.y, solid.width, solid.height))
  claim result.prizes.areas
    == level.prizes.map(prize => grown(level.hero, prize.x, prize.y, prize.width, prize.height))

  hero = level.hero
  walls = level.solids.map(solid => grown(hero, solid.x, solid.y, solid.width, solid.height))
  prizes = level.prizes.map(prize => grown(hero, prize.x, prize.y, prize.width, prize.height))
  var lowest: Int = level.start.y
  for wall in walls { lowest = min(lowest, wall.bottom) }
  for prize in prizes { lowest = min(lowest, prize.bottom) }
  World { walls: Index(walls), prizes: Index(prizes), gravity: level.gravity, lowest }
}

// The positions at which the hero overlaps a rectangle. Sharing an edge with it doesn't count.
fn grown(hero: Hero, x: Int, y: Int, width: Positive, height: Positive) -> Area {
  claim every hero_x: Int, hero_y: Int {
    (result.left <= hero_x <= result.right and result.bottom <= hero_y <= result.top)
      == (hero_x < x + width
        and x < hero_x + hero.width
        and hero_y < y + height
        and y < hero_y + hero.height)
  }

  Area {
    left: x - hero.width + 1,
    right: x + width - 1,
    bottom: y - hero.height + 1,
    top: y + height - 1,
  }
}
