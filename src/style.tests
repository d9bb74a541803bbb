test "each speed goes both ways, with each strength and with none" {
  styles = all_of([3, 0, 3], [5, 5])
  expect styles.map(style => "{style}")
    == ["run 0, jump 5", "run +3, jump 0", "run +3, jump 5", "run -3, jump 0", "run -3, jump 5"]
  expect describe(styles) == "run -3, 0, +3 with jump 0, 5, and no steering in the air"
}

test "a hero who can't run has no edge to run off" {
  expect describe(all_of([0], [4])) == "run 0 with jump 4, and no steering in the air"
}
