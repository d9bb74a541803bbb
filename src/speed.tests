// Large levels of the kinds that could be slow. A test fails if it takes too many steps.
import random
import ./course { Course }
import ./routes { no_risk }
import ./samples { hazard, level_of, prize, solid }
import ./survey { Survey }

// The hero runs off a ledge and touches every prize in one flight. They're piled on one spot or
// strung out down a wall, in any order, and the flight ends on a floor, in lava or nowhere.
test "a flight may touch any number of prizes, however they lie and however it ends" (seed: u64) {
  var rng = random.new(seed)
  (count, spacing) = (30_000, rng.below(3).pow(4))
  depth = count * spacing + 100
  var prizes = List.filled_by(count, id => prize("coin {id}", 11, -10 - id * spacing))
  rng.shuffle(edit prizes)

  var level = level_of([solid(0, -1, 10, 1), solid(12, -depth, 1, depth + 100)], prizes)
  ending = rng.below(3)
  if ending == 0 { level.solids.push(solid(11, -depth, 1, 1)) }
  if ending == 1 { level.hazards.push(hazard("lava", 11, -depth, 1, 1)) }

  survey = Survey(Course(level))
  for id in 0..count {
    expect survey.margin_to(if ending == 0 { :prize(id) } else { :fatal_prize(id) }) == no_risk
  }
}
