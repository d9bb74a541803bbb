// Large levels of the kinds that could be slow. A test fails if it takes too many steps.
import random
import ./course { Course }
import ./level { Level, Solid }
import ./routes { no_timing }
import ./samples { hazard, level_of, one_way, prize, solid }
import ./survey { Survey }

// The hero runs off a ledge and touches every prize in one flight. They're piled on one spot or
// strung out down a wall, in any order, and the flight ends on a floor, in lava or nowhere.
test "a flight may touch any number of prizes, however they lie and however it ends" (seed: u64) {
  var rng = random.new(seed)
  (count, spacing) = (30_000, rng.below(3).pow(4))
  depth = count * spacing + 100
  var prizes = List.filled_by(count, id => prize("coin {id}", 11, -10 - id * spacing))
  rng.shuffle(edit prizes)

  var level = level_of([solid(0, -1, 10, 1), solid(12, -depth, 1, depth + 100)], prizes)
  ending = rng.below(3)
  if ending == 0 { level.solids.push(solid(11, -depth, 1, 1)) }
  if ending == 1 { level.hazards.push(hazard("lava", 11, -depth, 1, 1)) }

  survey = Survey(Course(level))
  for id in 0..count {
    expect survey.margin_to(if ending == 0 { :prize(id) } else { :fatal_prize(id) }) == no_timing
  }
}

const wall_top = 2000

// A wall that goes up from `bottom`, with its face toward the shaft at x. It's one solid, or tiles
// that meet or overlap, and differ in height.
fn random_wall(edit rng: random.Rng, x: Int, side: Int, bottom: Int) -> List<Solid> {
  tallest = if rng.below(3) == 0 { wall_top - bottom } else { 1_000_000 }
  width = 1 + rng.below(16)
  var tiles = List<Solid>(), y = bottom
  while y < wall_top {
    height = min(wall_top - y, tallest - rng.below(2) * rng.below(tallest))
    tiles.push(solid(if side > 0 { x } else { x - width }, y, width, height + rng.below(2)))
    y += height
  }

  tiles
}

// Nearly every takeoff from the platforms at the top meets a wall in a frame of its own, and then
// slides down it for thousands of frames, to a floor, a plank or lava.
test "a miss may slide any way down a wall, whatever it's made of and however it ends" (seed: u64) {
  var rng = random.new(seed)
  gravity = 1 + rng.below(3)
  (width, bottom) = (60 + rng.below(40), -gravity * 300_000_000)
  platforms = List.filled_by(20, at => solid(0, -1 - 400 * gravity * at, 50, 1))
  walls = random_wall(edit rng, -width, -1, bottom) + random_wall(edit rng, width, 1, bottom)
  gem = prize("gem", if rng.below(2) == 0 { -width } else { width - 1 }, bottom / 2)
  var level = level_of(platforms + walls, [gem])
  level = Level { ..level, gravity, run_speeds: [1, 2], jump_strengths: [25 * gravity] }

  ending = rng.below(3)
  match ending {
    0 => level.solids.push(solid(-width, bottom, 2 * width, 1))
    1 => level.solids.push(one_way(-width, bottom, 2 * width, 1))
    else => level.hazards.push(hazard("lava", -width, bottom, 2 * width, 1))
  }

  survey = Survey(Course(level))
  expect survey.margin_to(if ending < 2 { :prize(0) } else { :fatal_prize(0) }) == no_timing
}
