import ./samples { random_level }

fn numbers_in(list: Str) -> Set<Int> {
  Set.of(list.split(',').filter_map(item => item.trim().to_int()))
}

test "each section that says what can't be reached names the level's styles" (seed: u64) {
  level = random_level(seed)
  runs = Set.of(level.run_speeds.flat_map(speed => [Int(speed), -speed]))
  strengths = Set.of(level.jump_strengths.map(strength => Int(strength)) + [0])
  whole(Survey(Course(level)), section => {
    if section.starts_with("\nRoute to") or section.starts_with("\nReachable ledges") { return }
    styles = section.cut_text("Jump styles considered: run ").1 else panic("no styles are named")
    (named_runs, named_strengths) = styles.cut_text(" with jump ")
    expect numbers_in(named_runs) == runs
    expect numbers_in(named_strengths else "") == strengths
  })
}
