// Levels for the tests.
import ./level { Hero, Level, Point, Prize, Solid }

pub fn solid(x: Int, y: Int, width: Int, height: Int) -> Solid {
  Solid { name: none, x, y, width, height }
}

pub fn prize(name: Str, x: Int, y: Int) -> Prize { Prize { name, x, y, width: 1, height: 1 } }

// A hero of one unit, who starts at (0, 0), and whose jump rises 3 + 2 + 1 units.
pub fn level_of(solids: [Solid], prizes: [Prize] = []) -> Level {
  Level {
    hero: Hero { width: 1, height: 1 },
    gravity: 1,
    run_speeds: [2],
    jump_strengths: [3],
    start: Point { x: 0, y: 0 },
    solids,
    prizes,
  }
}
