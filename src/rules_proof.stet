// Why a flight has only one length.
part of rules

pub proof fn has_one_length(world: World, style: Style, x: Int, y: Int, frames: Int) {
  claim every other: Int {
    if lasts(world, style, x, y, frames) and lasts(world, style, x, y, other) { other == frames }
  } by {
    stays_over(world, style, x, y, other, frames - 1)
    stays_over(world, style, x, y, frames, other - 1)
  }
}

proof fn stays_over(world: World, style: Style, x: Int, y: Int, early: Int, late: Int) {
  claim if early <= late and is_airborne(world, style, x, y, late) {
    is_airborne(world, style, x, y, early)
  }
}
