// A level as its designer wrote it. x grows to the right and y grows upward, and everything is
// placed by its bottom left corner.
import json { Json }

// With numbers this large, the highest and longest flight still fits in an Int.
const max_number = 1_000_000_000

pub type Coordinate = Int where -max_number <= it <= max_number
pub type Positive = Int where 1 <= it <= max_number
pub type Speed = Int where 0 <= it <= max_number

// Anywhere that a hero could stand, which may be past the last Coordinate, on a large solid.
pub type Position = Int where -2 * max_number <= it <= 2 * max_number

// Names are printed in reports, where a line break or an escape code could forge a line.
pub type Name = Text where is_printable(it), "must be printable text, and not blank"

pub data Hero { width: Positive, height: Positive }
pub data Point { x: Position, y: Position }

pub data Solid {
  name: Name?,
  x: Coordinate,
  y: Coordinate,
  width: Positive,
  height: Positive,
  one_way: Bool = false,  // It only stops a hero that comes down on its top.
}

pub data Prize { name: Name, x: Coordinate, y: Coordinate, width: Positive, height: Positive }
pub data Hazard { name: Name, x: Coordinate, y: Coordinate, width: Positive, height: Positive }

type RunSpeeds = List<Speed> where it.size > 0, "must list at least one speed"
type JumpStrengths = List<Positive> where it.size > 0, "must list at least one strength"

pub data Level {
  hero: Hero,
  gravity: Positive,
  run_speeds: RunSpeeds,
  jump_strengths: JumpStrengths,
  start: Point,
  solids: List<Solid>,
  prizes: List<Prize> = [],
  hazards: List<Hazard> = [],
}

Level is Json

pub data RepeatedPrize { name: Text }

RepeatedPrize is Shown {
  fn text(self) -> LogLine { "two prizes are named {@name}" }
}

fn is_printable(name: Str) -> Bool {
  not name.is_blank() and not name.chars.any(c => c.is_unsafe_to_print())
}

// Unknown fields are refused, or a misspelled "prizes" would make any level look possible.
pub fn parse(source: [u8]) -> Level {
  level = json.decode_strict<Level>(source)
  var names = Set<Text>()
  for prize in level.prizes {
    if names.has(prize.name) { fail RepeatedPrize { name: prize.name } }
    names.add(prize.name)
  }

  level
}
