// A jump style is all that a player chooses at takeoff. It's held until the landing.

// A negative run goes left. A strength of 0 is no jump at all: the hero just runs off an edge.
pub data Style { run: Int, strength: Int }

pub Style is Shown {
  fn text(self) -> Text { "run {signed(@run)}, jump {@strength}" }
}

// Every style that the speeds and strengths allow, by speed, then right before left, then strength.
pub fn all_of(run_speeds: [Int], jump_strengths: [Int]) -> List<Style> {
  runs = sorted_once(run_speeds).flat_map(speed => if speed == 0 { [0] } else { [speed, -speed] })
  strengths = sorted_once([0] + jump_strengths)
  runs
    .flat_map(run => strengths.map(strength => Style { run, strength }))
    .filter(style => style.run != 0 or style.strength != 0)
}

// This reads the styles themselves, so that it can't name one that wasn't tried.
pub fn describe(styles: [Style]) -> Text {
  runs = sorted_once(styles.map(style => style.run)).map(run => signed(run))
  strengths = sorted_once(styles.map(style => style.strength)).map(strength => "{strength}")
  "run {runs.join(", ")} with jump {strengths.join(", ")}, and no steering in the air"
}

fn signed(run: Int) -> Text {
  if run > 0 { "+{run}" } else { "{run}" }
}

fn sorted_once(numbers: [Int]) -> List<Int> { Set.of(numbers).keys().sorted() }
