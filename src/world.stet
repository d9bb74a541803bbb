// A level as the physics sees it. Each rectangle is grown by the hero's size, to the area of
// positions at which the hero would overlap it, so that the hero can be treated as a point.
import ./area { Area }
import ./index { Index }
import ./lanes { Side }
import ./level { Hero, Level, Positive, Solid }

// Walls are the ordinary solids, floors and ceilings included. Of a one-way solid, all that matters
// is the row of positions on its top. Each index keeps the level's order.
pub type World {
  pub readonly walls: Index,
  pub readonly one_way_tops: Index,
  pub readonly prizes: Index,
  pub readonly hazards: Index,
  pub readonly left_lanes: Index,  // These have their walls on the left.
  pub readonly right_lanes: Index,
  pub readonly gravity: Positive,
  pub readonly lowest: Int,  // A hero who is below this has fallen out of the level.
}
  claim every wall in @walls.areas { @lowest <= wall.bottom }
  claim every row in @one_way_tops.areas { row.bottom == row.top }
  claim every prize in @prizes.areas { @lowest <= prize.bottom }
  claim every hazard in @hazards.areas { @lowest <= hazard.bottom }
  claim every lane in @left_lanes.areas { @is_lane(lane, :left) }
  claim every lane in @right_lanes.areas { @is_lane(lane, :right) }

pub spec fn World.is_lane(self, area: Area, side: Side) -> Bool {
  lanes.is_lane(area, side, @walls, @one_way_tops, @hazards)
}

// Whether this is the world of that level.
pub spec fn World.is_of(self, level: Level) -> Bool {
  hero = level.hero
  ordinary = level.solids.filter(solid => not solid.one_way)
  one_way = level.solids.filter(solid => solid.one_way)
  @gravity == level.gravity
    and @walls.areas.size == ordinary.size
    and @one_way_tops.areas.size == one_way.size
    and @prizes.areas.size == level.prizes.size
    and @hazards.areas.size == level.hazards.size
    and (every id, solid in ordinary {
      is_grown(@walls.areas[id], hero, solid.x, solid.y, solid.width, solid.height)
    })
    and (every id, solid in one_way { is_top(@one_way_tops.areas[id], hero, solid) })
    and (every id, prize in level.prizes {
      is_grown(@prizes.areas[id], hero, prize.x, prize.y, prize.width, prize.height)
    })
    and (every id, hazard in level.hazards {
      is_grown(@hazards.areas[id], hero, hazard.x, hazard.y, hazard.width, hazard.height)
    })
    and is_lowest(level, @lowest)
}

// Whether the hero is below every solid, prize and hazard just when it's below this y.
pub spec fn is_lowest(level: Level, y: Int) -> Bool {
  head = y + level.hero.height - 1
  (every solid in level.solids { head <= solid.y })
    and (every prize in level.prizes { head <= prize.y })
    and (every hazard in level.hazards { head <= hazard.y })
    and (y == level.start.y
      or (any solid in level.solids { head == solid.y })
      or (any prize in level.prizes { head == prize.y })
      or any hazard in level.hazards { head == hazard.y })
}

// Whether an area has just the positions at which the hero overlaps a rectangle. Sharing an edge
// with it doesn't count.
pub spec fn is_grown(area: Area, hero: Hero, x: Int, y: Int, width: Int, height: Int) -> Bool {
  every hero_x: Int, hero_y: Int {
    area.has(hero_x, hero_y)
      == (hero_x < x + width
        and x < hero_x + hero.width
        and hero_y < y + height
        and y < hero_y + hero.height)
  }
}

// Whether an area has just the positions at which the hero's feet are level with a solid's top, and
// some part of it is over the solid.
pub spec fn is_top(area: Area, hero: Hero, solid: Solid) -> Bool {
  every hero_x: Int, hero_y: Int {
    area.has(hero_x, hero_y)
      == (hero_x < solid.x + solid.width
        and solid.x < hero_x + hero.width
        and hero_y == solid.y + solid.height)
  }
}

pub fn World.new(level: Level) -> World {
  claim result.is_of(level)

  hero = level.hero
  ordinary = level.solids.filter(solid => not solid.one_way)
  one_way = level.solids.filter(solid => solid.one_way)
  walls = Index(ordinary.map(solid => grown(hero, solid.x, solid.y, solid.width, solid.height)))
  one_way_tops = Index(one_way.map(solid => top_of(hero, solid)))
  prizes =
    Index(level.prizes.map(prize => grown(hero, prize.x, prize.y, prize.width, prize.height)))
  hazards =
    Index(level.hazards.map(hazard => grown(hero, hazard.x, hazard.y, hazard.width, hazard.height)))
  left_lanes = lanes.find_all(:left, walls, one_way_tops, hazards, level.gravity)
  right_lanes = lanes.find_all(:right, walls, one_way_tops, hazards, level.gravity)
  World {
    walls,
    one_way_tops,
    prizes,
    hazards,
    left_lanes,
    right_lanes,
    gravity: level.gravity,
    lowest: lowest_of(level),
  }
}

fn lowest_of(level: Level) -> Int {
  claim is_lowest(level, result)

  bottoms = level.solids.map(solid => solid.y)
    + level.prizes.map(prize => prize.y)
    + level.hazards.map(hazard => hazard.y)
  bottom = bottoms.min() else return level.start.y
  min(level.start.y, bottom - level.hero.height + 1)
}

pub fn top_of(hero: Hero, solid: Solid) -> Area {
  claim is_top(result, hero, solid)

  grown(hero, solid.x, solid.y, solid.width, solid.height).row_above()
}

fn grown(hero: Hero, x: Int, y: Int, width: Positive, height: Positive) -> Area {
  claim is_grown(result, hero, x, y, width, height)

  Area {
    left: x - hero.width + 1,
    right: x + width - 1,
    bottom: y - hero.height + 1,
    top: y + height - 1,
  }
}
