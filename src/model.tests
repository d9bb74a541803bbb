// A slow, plain version of the game, written from README.md. It works on the level's own
// rectangles, one unit at a time, and calls none of the program's code.
import ./level { Level }

pub data Flight { path: List<(Int, Int)>, has_landed: Bool, prizes: Set<Int> }

fn overlaps(from: Int, size: Int, other_from: Int, other_size: Int) -> Bool {
  max(from, other_from) < min(from + size, other_from + other_size)
}

fn hits_solid(level: Level, x: Int, y: Int) -> Bool {
  level.solids.any(solid => {
    overlaps(x, level.hero.width, solid.x, solid.width)
      and overlaps(y, level.hero.height, solid.y, solid.height)
  })
}

pub fn can_stand(level: Level, x: Int, y: Int) -> Bool {
  not hits_solid(level, x, y) and hits_solid(level, x, y - 1)
}

pub fn add_prizes_at(level: Level, x: Int, y: Int, edit prizes: Set<Int>) {
  for id, prize in level.prizes {
    if overlaps(x, level.hero.width, prize.x, prize.width)
        and overlaps(y, level.hero.height, prize.y, prize.height) {
      prizes.add(id)
    }
  }
}

// Every position at which the hero can stand in a random level, by x and then y.
pub fn footholds(level: Level) -> List<(Int, Int)> {
  var found = List<(Int, Int)>()
  for x in -30..30 {
    for y in -15..25 {
      if can_stand(level, x, y) { found.push((x, y)) }
    }
  }

  found
}

pub fn fly(level: Level, from_x: Int, from_y: Int, run: Int, strength: Int) -> Flight {
  var x = from_x, y = from_y, rise = strength
  var flight = Flight { path: [], has_landed: false, prizes: Set() }
  add_prizes_at(level, x, y, edit flight.prizes)
  while not flight.has_landed and y > -30 {
    for _ in 0..run.abs() {
      if not hits_solid(level, x + run.sign(), y) { x += run.sign() }
      add_prizes_at(level, x, y, edit flight.prizes)
    }

    var is_bumped = false
    for _ in 0..rise.abs() {
      if hits_solid(level, x, y + rise.sign()) { is_bumped = true } else { y += rise.sign() }
      add_prizes_at(level, x, y, edit flight.prizes)
    }

    rise = (if is_bumped { 0 } else { rise }) - level.gravity
    flight.path.push((x, y))
    flight.has_landed = can_stand(level, x, y)
  }

  flight
}
