import ./ledges
import ./level { Level }
import ./model
import ./samples { level_of, random_level, random_shaft, solid }

test "a billion takeoffs make a few bundles" {
  world = World(level_of([solid(0, -1, 1_000_000_000, 1)]))
  bundles = sweep(world, Style { run: 2, strength: 3 }, Area.between(0, 0, 999_999_999, 0))
  expect bundles.size < 50
  landed = bundles.filter(bundle => bundle.landing is not none)
  expect landed.last()?.last == 999_999_985
}

fn expect_the_models_flights(level: Level, style: Style) {
  world = World(level)
  for ledge in ledges.find_all(world).areas {
    for bundle in sweep(world, style, ledge) {
      for x in bundle.first..=bundle.last {
        flight = model.fly(level, x, ledge.top, style.run, style.strength)
        expect flight.path.size == bundle.frames
        expect flight.prizes == Set.of(bundle.prizes.map(id => Int(id)))
        expect flight.has_landed == (bundle.landing is not none)
        if bundle.landing is some(area) {
          (end_x, end_y) = flight.path[flight.path.size - 1]
          expect area.contains(Area.at(end_x, end_y))
        }
      }
    }
  }
}

test "each takeoff ends as it does in the model" (seed: u64, run: i8, strength: u8) {
  expect_the_models_flights(random_level(seed), Style { run: run % 7, strength: strength % 7 })
}

test "each takeoff in a deep shaft ends as it does in the model" (
  seed: u64,
  run: i8,
  strength: u8,
) {
  expect_the_models_flights(random_shaft(seed), Style { run: run % 7, strength: strength % 7 })
}
