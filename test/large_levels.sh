#!/bin/bash
# Runs the built program on large levels, and on the largest numbers that a level can have. Every
# such case belongs here. Use `run` to check just its answer, or `run_within` to limit its time too.
set -eu

# Writes level.json, whose rectangles the awk statements in $1 list by the functions here.
write_level() {
  awk 'function add(list, fields, x, y, width, height) {
    items[list, counts[list]++] = sprintf("{%s\"x\": %d, \"y\": %d, \"width\": %d, \"height\": %d}",
      fields, x, y, width, height)
  }
  function print_list(list,  at) {
    printf ", \"%s\": [", list
    for (at = 0; at < counts[list]; at++) printf "%s%s", at ? "," : "", items[list, at]
    printf "]"
  }
  function named(name) { return "\"name\": \"" name "\", " }

  function solid(x, y, width, height) { add("solids", "", x, y, width, height) }
  function one_way(x, y, width, height) { add("solids", "\"one_way\": true, ", x, y, width, height) }
  function prize(name, x, y, width, height) { add("prizes", named(name), x, y, width, height) }
  function hazard(name, x, y, width, height) { add("hazards", named(name), x, y, width, height) }

  # Platforms from the start on, each dx to the right of the last and dy above it.
  function row(count, width, dx, dy,  n) {
    for (n = 0; n < count; n++) solid(n * dx, n * dy - 16, width, 16)
  }
  function row_to_a_door(count, width, dx, dy) {
    row(count, width, dx, dy)
    prize("door", (count - 1) * dx, (count - 1) * dy, 8, 16)
  }

  # A floor, and platforms that go up from it, to the left and the right in turn.
  function zigzag(count,  n) {
    solid(-16, -16, 352, 16)
    for (n = 0; n < count; n++) solid(100 + n % 2 * 80, 32 + n * 48, 40, 16)
  }

  BEGIN {
    '"$1"'
    printf "{\"hero\": {\"width\": 12, \"height\": 20}, \"start\": {\"x\": 0, \"y\": 0}, "
    printf "\"gravity\": 1, \"run_speeds\": [0, 2, 3, 4], \"jump_strengths\": [6, 9, 12]"
    print_list("solids"); print_list("prizes"); print_list("hazards")
    print "}"
  }' > level.json
}

# Runs the program with the rest of the arguments, and stops it after $1 seconds of processor time.
run_within() {
  local limit=$1 TIMEFORMAT=%0U
  shift
  { time (ulimit -t "$limit"; "$PROGRAM" "$@" > out 2> errors); } 2> seconds \
    || { echo "$* failed, or took over $limit s of processor time: $(head -5 errors out)"; exit 1; }
  echo "$* took $(cat seconds) s of processor time"
}

run() { run_within unlimited "$@"; }

expect_text() {
  grep -qF -- "$1" out || { echo "expected '$1', but got: $(head -5 out)"; exit 1; }
}

# Expects $1 lines that contain the text $2.
expect_lines() {
  local count
  count=$(grep -cF -- "$2" out) || true
  [ "$count" = "$1" ] || { echo "expected $1 lines with '$2', but got $count"; exit 1; }
}

## Long levels

echo 'A floor of 10,000 tiles'
write_level 'row_to_a_door(10000, 16, 16, 0)'
run check level.json
expect_text '1 of 1 ledge and 1 of 1 prize'

echo 'A slanting climb of 2,000 platforms'
write_level 'row_to_a_door(2000, 40, 80, 30)'
run check level.json
expect_text '2,000 of 2,000 ledges and 1 of 1 prize'
run route level.json 2000
expect_text 'lands on ledge 2000'
run list level.json
expect_text 'From ledge 2000,'

# The full report has each coin's whole route, which comes to hundreds of megabytes.
echo 'A slanting climb of 3,000 platforms with a coin on each, in brief'
write_level '
  row(3000, 40, 80, 30)
  for (n = 0; n < 3000; n++) prize("coin " n, n * 80, n * 30, 8, 16)'
run check level.json --brief
expect_text 'The hero can reach 3,000 of 3,000 prizes.'
expect_text '  coin 0     no timing'
expect_lines 3001 ''

echo 'A descent of 1,000 platforms, each with no way back'
write_level 'row_to_a_door(1000, 40, 80, -100)'
run check level.json
expect_text '1,000 of 1,000 ledges and 1 of 1 prize'
expect_lines 999 'no prize is lost by going there'

# Without the lava, each miss would fall a billion units.
echo 'A one-way bridge with 20,000 spikes, over lava'
write_level '
  one_way(0, -8, 1300000, 8); solid(0, -1e9, 1, 1); hazard("lava", -1e6, -100, 1e7, 1)
  for (n = 1; n <= 20000; n++) hazard("spike", n * 60, 0, 8, 8)'
run check level.json
expect_text '20,001 of 20,002 ledges'
run replay level.json --x 0 --y 0 --run -4 --jump 12
expect_text 'The hero dies on lava.'

## Tall levels
# Machines differ, so the limits are on processor time, and are set by a plain climb of 10,000
# platforms, which takes about 4 seconds on four cores.

door='prize("door", 100, 480000, 120, 16)'

echo 'A zigzag climb of 10,000 platforms'
write_level "zigzag(10000); $door"
run check level.json --brief
expect_text '  door  24 positions'
climb=$(( $(cat seconds) + 1 ))

# This has one ledge that matters, and so uses one core.
echo 'A chute with 20,000 coins'
write_level '
  solid(0, -16, 64, 16); solid(112, -320064, 16, 320200); solid(0, -320080, 128, 16)
  for (n = 0; n < 20000; n++) prize("coin " n, 102, -16 * n - 32, 8, 8)'
run_within $(( climb / 4 + 1 )) check level.json --brief
expect_text 'The hero can reach 20,000 of 20,000 prizes.'
run_within $(( climb / 4 + 1 )) route level.json 1
expect_text 'Route to ledge 1, which needs no timing:'

echo 'A tower of 1,000 platforms, with 6,000 coins down its walls'
write_level '
  zigzag(1000); solid(-16, 0, 16, 48160); solid(320, 0, 16, 48160)
  for (n = 0; n < 6000; n++) prize("coin " n, 4 + n % 2 * 304, 4 + int(n / 2) * 16, 8, 8)'
run_within $(( 4 * climb )) check level.json --brief
expect_text 'The hero can reach 6,000 of 6,000 prizes.'

echo 'The climb, between two walls'
write_level "zigzag(10000); $door; solid(-16, 0, 16, 480160); solid(320, 0, 16, 480160)"
run_within $(( 4 * climb )) check level.json --brief
expect_text '  door  24 positions'

tiles='for (n = 0; n < 30010; n++) { solid(west, n * 16, 16, 16); solid(east, n * 16, 16, 16) }'

echo 'The climb, between walls of tiles'
write_level "zigzag(10000); $door; west = -16; east = 320; $tiles"
run_within $(( 4 * climb )) check level.json --brief
expect_text '  door  24 positions'

# A miss flies for hundreds of frames before it meets one of these.
echo 'A route up the climb, between walls of tiles that are four times as far apart'
write_level "zigzag(10000); west = -496; east = 800; solid(west, -16, 1312, 16); $tiles"
run_within $(( 4 * climb )) route level.json 10002
expect_text 'Route to ledge 10002, whose hardest jump works from 24 positions:'

## Large numbers

echo 'The largest numbers'
max=1000000000
cat > level.json <<END
{
  "hero": {"width": $max, "height": $max}, "gravity": $max,
  "run_speeds": [1, $max], "jump_strengths": [$max], "start": {"x": -1999999999, "y": 0},
  "solids": [
    {"x": -$max, "y": -$max, "width": 1, "height": $max},
    {"x": $max, "y": -$max, "width": $max, "height": $max}
  ]
}
END
run list level.json 1
expect_text 'run +1000000000, jump 1000000000  from x -1999999999..-1000000001, y 0'
run replay level.json --x -1999999999 --y 0 --run $max --jump $max
expect_text 'frame 3: x 1000000001, y 0'

echo 'The largest numbers, with a one-way solid and a hazard'
cat > level.json <<END
{
  "hero": {"width": $max, "height": $max}, "gravity": $max,
  "run_speeds": [1, $max], "jump_strengths": [$max], "start": {"x": -1999999999, "y": 0},
  "solids": [{"x": -$max, "y": -$max, "width": 1, "height": $max, "one_way": true}],
  "hazards": [{"name": "wire", "x": $max, "y": $max, "width": 1, "height": 1}]
}
END
run check level.json
expect_text '1 of 1 ledge'
run replay level.json --x -1999999999 --y 0 --run $max --jump $max
expect_text 'frame 2: x 1, y 1000000000'
expect_text 'The hero dies on wire.'
