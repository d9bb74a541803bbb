// A slow, plain version of the game, written from README.md. It works on the level's own
// rectangles, one unit at a time, and calls none of the program's code.
import ./level { Level }

// `path` has the position after each frame, and `first_touches` the frame in which each prize is
// first touched. `killer` is the id of the hazard that the hero dies on.
pub data Flight {
  path: List<(Int, Int)>,
  has_landed: Bool,
  killer: Int?,
  prizes: Set<Int>,
  first_touches: Map<Int, Int>,
}

fn overlaps(from: Int, size: Int, other_from: Int, other_size: Int) -> Bool {
  max(from, other_from) < min(from + size, other_from + other_size)
}

fn hits_solid(level: Level, x: Int, y: Int) -> Bool {
  level.solids.any(solid => {
    not solid.one_way
      and overlaps(x, level.hero.width, solid.x, solid.width)
      and overlaps(y, level.hero.height, solid.y, solid.height)
  })
}

fn is_on_one_way(level: Level, x: Int, y: Int) -> Bool {
  level.solids.any(solid => {
    solid.one_way
      and y == solid.y + solid.height
      and overlaps(x, level.hero.width, solid.x, solid.width)
  })
}

fn hazard_at(level: Level, x: Int, y: Int) -> Int? {
  level.hazards.find_where(hazard => {
    overlaps(x, level.hero.width, hazard.x, hazard.width)
      and overlaps(y, level.hero.height, hazard.y, hazard.height)
  })
}

pub fn can_stand(level: Level, x: Int, y: Int) -> Bool {
  not hits_solid(level, x, y)
    and hazard_at(level, x, y) is none
    and (hits_solid(level, x, y - 1) or is_on_one_way(level, x, y))
}

pub fn add_prizes_at(level: Level, x: Int, y: Int, edit prizes: Set<Int>) {
  for id, prize in level.prizes {
    if overlaps(x, level.hero.width, prize.x, prize.width)
        and overlaps(y, level.hero.height, prize.y, prize.height) {
      prizes.add(id)
    }
  }
}

// Every position at which the hero can stand in a random level, by x and then y.
pub fn footholds(level: Level) -> List<(Int, Int)> {
  var found = List<(Int, Int)>()
  for x in -30..30 {
    for y in -15..25 {
      if can_stand(level, x, y) { found.push((x, y)) }
    }
  }

  found
}

fn has_fallen_out(level: Level, y: Int) -> Bool {
  head = y + level.hero.height
  level.solids.all(solid => head <= solid.y)
    and level.prizes.all(prize => head <= prize.y)
    and level.hazards.all(hazard => head <= hazard.y)
}

pub fn fly(level: Level, from_x: Int, from_y: Int, run: Int, strength: Int) -> Flight {
  var x = from_x, y = from_y, rise = strength
  var flight = Flight {
    path: [],
    has_landed: false,
    killer: none,
    prizes: Set(),
    first_touches: Map(),
  }

  add_prizes_at(level, x, y, edit flight.prizes)
  while not flight.has_landed and flight.killer is none and not has_fallen_out(level, y) {
    for _ in 0..run.abs() {
      if hazard_at(level, x, y) is not none { break }
      if not hits_solid(level, x + run.sign(), y) { x += run.sign() }
      add_prizes_at(level, x, y, edit flight.prizes)
    }

    var is_bumped = false
    for _ in 0..rise.abs() {
      if hazard_at(level, x, y) is not none { break }
      is_stopped = hits_solid(level, x, y + rise.sign()) or rise < 0 and is_on_one_way(level, x, y)
      if is_stopped { is_bumped = true } else { y += rise.sign() }
      add_prizes_at(level, x, y, edit flight.prizes)
    }

    rise = (if is_bumped { 0 } else { rise }) - level.gravity
    flight.path.push((x, y))
    for id in flight.prizes { _ = flight.first_touches.get_or_insert(id, flight.path.size) }
    flight.killer = hazard_at(level, x, y)
    flight.has_landed = can_stand(level, x, y) and (hits_solid(level, x, y - 1) or rise <= 0)
  }

  flight
}

// A ledge is known by its leftmost position.
pub type Spot = ledge(Int, Int) | prize(Int) | fatal_prize(Int)

// A walk has a speed and a strength of 0.
pub data Way { from: Spot, to: Spot, margin: Int, speed: Int, strength: Int }

pub const no_timing = 1000

pub fn ledge_at(level: Level, x: Int, y: Int) -> Spot {
  var left = x
  while can_stand(level, left - 1, y) { left -= 1 }
  :ledge(left, y)
}

pub fn spots_hit(level: Level, x: Int, y: Int, run: Int, strength: Int) -> List<Spot> {
  flight = fly(level, x, y, run, strength)
  if not flight.has_landed { return flight.prizes.map(id => Spot.fatal_prize(id)) }
  (end_x, end_y) = flight.path[flight.path.size - 1]
  flight.prizes.map(id => Spot.prize(id)) + [ledge_at(level, end_x, end_y)]
}

// Every walk and jump from every foothold.
pub fn ways(level: Level) -> Set<Way> {
  var found = Set<Way>()
  for (x, y) in footholds(level) {
    from = ledge_at(level, x, y)
    var walked = Set<Int>()
    add_prizes_at(level, x, y, edit walked)
    for id in walked {
      found.add(Way { from, to: :prize(id), margin: no_timing, speed: 0, strength: 0 })
    }

    for speed in level.run_speeds {
      for run in [Int(speed), -speed] {
        for strength in level.jump_strengths.map(strength => Int(strength)) + [0] {
          for to in spots_hit(level, x, y, run, strength) {
            margin = margin_from(level, x, y, run, strength, to)
            found.add(Way { from, to, margin, speed, strength })
          }
        }
      }
    }
  }

  found
}

// How many positions in a row work, counting from x to the right.
pub fn margin_from(level: Level, x: Int, y: Int, run: Int, strength: Int, to: Spot) -> Int {
  if strength == 0 and run != 0 and always_drops_to(level, x, y, run, to) { return no_timing }
  if run == 0 and always_jumps_to(level, x, y, strength, to) { return no_timing }
  var count = 0
  while can_stand(level, x + count, y) and spots_hit(level, x + count, y, run, strength).has(to) {
    count += 1
  }

  count
}

// Whether a hero who keeps running gets there, from wherever on the ledge it sets out.
fn always_drops_to(level: Level, x: Int, y: Int, run: Int, to: Spot) -> Bool {
  ledge = ledge_at(level, x, y)
  for start in -30..30 {
    if not can_stand(level, start, y) or ledge_at(level, start, y) != ledge { continue }
    var at = start
    while can_stand(level, at + run, y) and ledge_at(level, at + run, y) == ledge { at += run }
    if not spots_hit(level, at, y, run, 0).has(to) { return false }
  }

  true
}

// Whether a hero who jumps straight up gets there, wherever on the ledge it stands.
fn always_jumps_to(level: Level, x: Int, y: Int, strength: Int, to: Spot) -> Bool {
  ledge = ledge_at(level, x, y)
  for at in -30..30 {
    if not can_stand(level, at, y) or ledge_at(level, at, y) != ledge { continue }
    if not spots_hit(level, at, y, 0, strength).has(to) { return false }
  }

  true
}

// The margin of the hardest jump on the best route to each spot that can be reached.
pub fn best_margins(all_ways: Set<Way>, start: Spot) -> Map<Spot, Int> {
  var best = Map.of_pairs([(start, no_timing)]), has_improved = true
  while has_improved {
    has_improved = false
    for way in all_ways {
      margin = min(best.get(way.from) else 0, way.margin)
      if margin > (best.get(way.to) else 0) {
        best[way.to] = margin
        has_improved = true
      }
    }
  }

  best
}
