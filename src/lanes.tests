import ./samples { hazard, level_of, one_way, solid }
import ./world { World }

test "a wall of tiles has one lane down each side, however thick the tiles are" {
  world = World(level_of(List.filled_by(100, at => solid(0, 4 * at, 4 + at / 50, 4))))
  expect world.right_lanes.areas == [Area.between(-1, 0, -1, 399)]
  expect world.left_lanes.areas == [Area.between(4, 0, 4, 199), Area.between(5, 200, 5, 399)]
}

test "a lane stops at a gap in its wall, a solid, the top of a one-way solid and a hazard" {
  walls = [solid(0, 0, 1, 199), solid(0, 200, 1, 800)]
  level = level_of(walls + [solid(1, 400, 9, 10), one_way(1, 590, 9, 10)], hazards: [
    hazard("spikes", 1, 800, 1, 10),
  ])

  expect World(level).left_lanes.areas.map(lane => (lane.bottom, lane.top))
    == [(0, 198), (200, 399), (410, 599), (601, 799), (810, 999)]
}

test "a floor of tiles has no lanes" {
  world = World(level_of(List.filled_by(100, at => solid(16 * at, -16, 16, 16))))
  expect world.left_lanes.areas == [] and world.right_lanes.areas == []
}
