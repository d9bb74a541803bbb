// A jump style is all that a player chooses at takeoff. It's held until the landing.

// A negative run goes left. A strength of 0 is no jump at all: the hero just runs off an edge.
pub data Style { run: Int, strength: Int }

pub Style is Shown {
  fn text(self) -> Text {
    run = if @run > 0 { "+{@run}" } else { "{@run}" }
    "run {run}, jump {@strength}"
  }
}
