// A level as the physics sees it. Each rectangle is grown by the hero's size, to the area of
// positions at which the hero would overlap it, so that the hero can be treated as a point.
import ./area { Area }
import ./index { Index }
import ./level { Hero, Level, Positive }

// Walls are all the solids, floors and ceilings included. Each index keeps the level's order.
pub type World {
  pub readonly walls: Index,
  pub readonly prizes: Index,
  pub readonly hazards: Index,
  pub readonly gravity: Positive,
  pub readonly lowest: Int,  // A hero who is below this has fallen out of the level.
}
  claim every wall in @walls.areas { @lowest <= wall.bottom }
  claim every prize in @prizes.areas { @lowest <= prize.bottom }
  claim every hazard in @hazards.areas { @lowest <= hazard.bottom }

// Whether this is the world of that level.
pub spec fn World.is_of(self, level: Level) -> Bool {
  hero = level.hero
  @gravity == level.gravity
    and @walls.areas.size == level.solids.size
    and @prizes.areas.size == level.prizes.size
    and @hazards.areas.size == level.hazards.size
    and (every id, solid in level.solids {
      is_grown(@walls.areas[id], hero, solid.x, solid.y, solid.width, solid.height)
    })
    and (every id, prize in level.prizes {
      is_grown(@prizes.areas[id], hero, prize.x, prize.y, prize.width, prize.height)
    })
    and (every id, hazard in level.hazards {
      is_grown(@hazards.areas[id], hero, hazard.x, hazard.y, hazard.width, hazard.height)
    })
    and (@lowest == level.start.y
      or any area in @walls.areas + @prizes.areas + @hazards.areas { @lowest == area.bottom })
}

// Whether an area has just the positions at which the hero overlaps a rectangle. Sharing an edge
// with it doesn't count.
pub spec fn is_grown(area: Area, hero: Hero, x: Int, y: Int, width: Int, height: Int) -> Bool {
  every hero_x: Int, hero_y: Int {
    area.has(hero_x, hero_y)
      == (hero_x < x + width
        and x < hero_x + hero.width
        and hero_y < y + height
        and y < hero_y + hero.height)
  }
}

pub fn World.new(level: Level) -> World {
  claim result.is_of(level)

  hero = level.hero
  walls = level.solids.map(solid => grown(hero, solid.x, solid.y, solid.width, solid.height))
  prizes = level.prizes.map(prize => grown(hero, prize.x, prize.y, prize.width, prize.height))
  hazards =
    level.hazards.map(hazard => grown(hero, hazard.x, hazard.y, hazard.width, hazard.height))
  var lowest: Int = level.start.y
  for wall in walls { lowest = min(lowest, wall.bottom) }
  for prize in prizes { lowest = min(lowest, prize.bottom) }
  for hazard in hazards { lowest = min(lowest, hazard.bottom) }
  World {
    walls: Index(walls),
    prizes: Index(prizes),
    hazards: Index(hazards),
    gravity: level.gravity,
    lowest,
  }
}

fn grown(hero: Hero, x: Int, y: Int, width: Positive, height: Positive) -> Area {
  claim is_grown(result, hero, x, y, width, height)

  Area {
    left: x - hero.width + 1,
    right: x + width - 1,
    bottom: y - hero.height + 1,
    top: y + height - 1,
  }
}
