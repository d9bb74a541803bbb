// The examples in README.md run as they're shown.
import server/scenarios { run_command }
import /src/main { cave, with_file }

const readme: [u8] = embed "../../README.md"
const gap: [u8] = embed "../../examples/gap.json"

fn is_shown(block: [u8], language: Str = "") -> Bool {
  readme.contains("```{language}\n{block.utf8_lossy()}```")
}

test "README.md shows its first level, and that level's report" with scenarios {
  expect is_shown(gap, "json")
  with_file("gap.json", gap, () => {
    checked = run_command("check gap.json")
    expect checked.exit_code == 0 and is_shown(checked.stdout)
  })
}

test "README.md shows the cave's short report" with scenarios {
  with_file("cave.json", cave, () => {
    expect is_shown(run_command("check cave.json --brief").stdout)
  })
}
