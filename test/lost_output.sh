#!/bin/sh
# Output that can't be written is an error, whatever the command's answer would have been.
set -eu

[ -w /dev/full ] || { echo 'this machine has no /dev/full' > "$SKIP_FILE"; exit 0; }

# The hero can't get to the second ledge, or to the key on it.
cat > level.json <<END
{
  "hero": {"width": 1, "height": 1}, "gravity": 1, "run_speeds": [1], "jump_strengths": [2],
  "start": {"x": 0, "y": 0},
  "solids": [{"x": 0, "y": -1, "width": 9, "height": 1}, {"x": 50, "y": -1, "width": 9, "height": 1}],
  "prizes": [{"name": "key", "x": 50, "y": 0, "width": 1, "height": 1}]
}
END

expect_loss() {
  code=0
  "$PROGRAM" "$@" > /dev/full 2> errors || code=$?
  [ "$code" = 101 ] && grep -q output errors && return
  echo "$*: expected exit code 101 and a message, but got $code and '$(cat errors)'"
  exit 1
}

expect_loss list level.json
expect_loss replay level.json --x 0 --y 0 --run 1 --jump 2
expect_loss route level.json 1
expect_loss route level.json 2
expect_loss check level.json
expect_loss check level.json --brief
