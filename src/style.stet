// A jump style is all that a player chooses at takeoff. It's held until the landing.
import ./level { Positive, Speed }

// A negative run goes left. A strength of 0 is no jump at all: the hero just runs off an edge.
pub data Style { run: Int, strength: Int }

pub Style is Shown {
  fn text(self) -> Text { "run {signed(@run)}, jump {@strength}" }
}

// Whether a style has a listed speed, either way, and a listed strength or none. Standing still
// isn't a style.
pub spec fn is_allowed(run_speeds: [Speed], jump_strengths: [Positive], style: Style) -> Bool {
  (any speed in run_speeds { style.run == speed or style.run == -speed })
    and (any strength in jump_strengths { style.strength == strength }
      or style.strength == 0 and style.run != 0)
}

// Every style that the speeds and strengths allow, by speed, then right before left, then strength.
pub fn all_of(run_speeds: [Speed], jump_strengths: [Positive]) -> List<Style> {
  claim every style: Style {
    result.has(style) == is_allowed(run_speeds, jump_strengths, style)
  }

  strengths = sorted_once([0] + jump_strengths.map(strength => Int(strength)))
  var styles = List<Style>()
  speeds = sorted_once(run_speeds.map(speed => Int(speed)))
  for at, speed in speeds {
    invariant every style: Style {
      styles.has(style)
        == (strengths.has(style.strength)
          and any done in speeds[..at] { style.run == done or style.run == -done })
    }

    styles.append(strengths.map(strength => Style { run: speed, strength }))
    if speed != 0 {
      styles.append(strengths.map(strength => Style { run: -speed, strength }))
    }
  }

  prove every style: Style {
    if is_allowed(run_speeds, jump_strengths, style) { styles.has(style) }
  }

  styles.filter(style => style.run != 0 or style.strength != 0)
}

// This reads the styles themselves, so that it can't name one that wasn't tried.
pub fn describe(styles: [Style]) -> Text {
  runs = sorted_once(styles.map(style => style.run)).map(run => signed(run))
  strengths = sorted_once(styles.map(style => style.strength)).map(strength => "{strength}")
  "run {runs.join(", ")} with jump {strengths.join(", ")}, and no steering in the air"
}

fn signed(run: Int) -> Text {
  if run > 0 { "+{run}" } else { "{run}" }
}

fn sorted_once(numbers: [Int]) -> List<Int> {
  claim every number: Int { result.has(number) == numbers.has(number) }

  Set.of(numbers).keys().sorted()
}
