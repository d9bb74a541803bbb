import ./level { Hazard, Hero, Level, Solid }
import ./model
import ./samples { hazard, level_of, one_way, random_level, solid }

// The left, right and y of each ledge, for a hero who is 3 wide and 2 high.
fn ledges_on(solids: [Solid], hazards: [Hazard] = []) -> List<(Int, Int, Int)> {
  world = World(Level { ..level_of(solids, hazards: hazards), hero: Hero { width: 3, height: 2 } })
  find_all(world).areas.map(ledge => (ledge.left, ledge.right, ledge.top))
}

test "the hero can stand on one unit of a solid" {
  expect ledges_on([solid(0, -1, 10, 1)]) == [(-2, 9, 0)]
}

test "a gap only counts if the hero fits through it" {
  expect ledges_on([solid(0, -1, 10, 1), solid(12, -1, 10, 1)]) == [(-2, 21, 0)]
  expect ledges_on([solid(0, -1, 10, 1), solid(13, -1, 10, 1)]) == [(-2, 9, 0), (11, 22, 0)]
}

test "a ceiling only counts if the hero doesn't fit under it" {
  expect ledges_on([solid(0, -1, 10, 1), solid(5, 2, 1, 1)]) == [(-2, 9, 0), (3, 5, 3)]
  expect ledges_on([solid(0, -1, 10, 1), solid(5, 1, 1, 1)]) == [(-2, 2, 0), (3, 5, 2), (6, 9, 0)]
}

test "a hazard cuts a ledge if the hero would overlap it, and is nothing to stand on" {
  floor = solid(0, -1, 10, 1)
  expect ledges_on([floor], [hazard("saw", 5, 1, 1, 1)]) == [(-2, 2, 0), (6, 9, 0)]
  expect ledges_on([floor], [hazard("saw", 5, each(-1, 2), 1, 1)]) == [(-2, 9, 0)]
  expect ledges_on([floor], [hazard("lava", 0, -5, 10, 6)]) == []
}

test "a one-way top joins the tops beside it, and the solid cuts no ledge" {
  expect ledges_on([solid(0, -1, 10, 1), one_way(12, -5, 10, 5)]) == [(-2, 21, 0)]
  expect ledges_on([solid(0, -1, 10, 1), one_way(5, 0, 1, 1)]) == [(-2, 9, 0), (3, 5, 1)]
}

test "ledges hold each of the model's footholds once, and can't be longer" (seed: u64) {
  level = random_level(seed)
  var covered = List<(Int, Int)>()
  for ledge in find_all(World(level)).areas {
    for x in ledge.left..=ledge.right { covered.push((x, ledge.top)) }
    expect not model.can_stand(level, ledge.left - 1, ledge.top)
    expect not model.can_stand(level, ledge.right + 1, ledge.top)
  }

  expect covered.sorted() == model.footholds(level)
}
