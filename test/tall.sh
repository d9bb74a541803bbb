#!/bin/bash
# Times the built program on tall levels. Machines differ, so the limits are on processor time, and
# are set by a plain climb of 10,000 platforms, which takes about 4 seconds on four cores.
set -eu

# Writes a level, whose rectangles the awk statements in $1 list by `solid` and `prize`.
write_level() {
  awk 'function box(x, y, width, height) {
    return sprintf("\"x\": %d, \"y\": %d, \"width\": %d, \"height\": %d}", x, y, width, height)
  }
  function solid(x, y, width, height) { solids[solid_count++] = "{" box(x, y, width, height) }
  function prize(name, x, y, width, height) {
    prizes[prize_count++] = "{\"name\": \"" name "\", " box(x, y, width, height)
  }
  function zigzag(count) {
    solid(-16, -16, 352, 16)
    for (n = 0; n < count; n++) solid(100 + n % 2 * 80, 32 + n * 48, 40, 16)
  }
  BEGIN {
    '"$1"'
    printf "{\"hero\": {\"width\": 12, \"height\": 20}, \"start\": {\"x\": 0, \"y\": 0}, "
    printf "\"gravity\": 1, \"run_speeds\": [0, 2, 3, 4], \"jump_strengths\": [6, 9, 12], "
    printf "\"solids\": ["
    for (n = 0; n < solid_count; n++) printf "%s%s", n ? "," : "", solids[n]
    printf "], \"prizes\": ["
    for (n = 0; n < prize_count; n++) printf "%s%s", n ? "," : "", prizes[n]
    print "]}"
  }' > level.json
}

# Runs the program with the rest of the arguments, and stops it after $1 seconds of processor time.
run_within() {
  local limit=$1 TIMEFORMAT=%0U
  shift
  { time (ulimit -t "$limit"; "$PROGRAM" "$@" > out 2>&1); } 2> seconds \
    || { echo "$* failed, or took over $limit s of processor time: $(head -5 out)"; exit 1; }
  echo "$* took $(cat seconds) s of processor time"
}

expect_text() {
  grep -qF -- "$1" out || { echo "expected '$1', but got: $(head -5 out)"; exit 1; }
}

door='prize("door", 100, 480000, 120, 16)'

echo 'A climb of 10,000 platforms'
write_level "zigzag(10000); $door"
run_within unlimited check level.json --brief
expect_text '  door  24 positions'
climb=$(( $(cat seconds) + 1 ))

# This has one ledge that matters, and so uses one core.
echo 'A chute with 20,000 coins'
write_level '
  solid(0, -16, 64, 16); solid(112, -320064, 16, 320200); solid(0, -320080, 128, 16)
  for (n = 0; n < 20000; n++) prize("coin " n, 102, -16 * n - 32, 8, 8)'
run_within $(( climb / 4 + 1 )) check level.json --brief
expect_text 'The hero can reach 20,000 of 20,000 prizes.'
run_within $(( climb / 4 + 1 )) route level.json 1
expect_text 'Route to ledge 1, which needs no timing:'

echo 'A tower of 1,000 platforms, with 6,000 coins down its walls'
write_level '
  zigzag(1000); solid(-16, 0, 16, 48160); solid(320, 0, 16, 48160)
  for (n = 0; n < 6000; n++) prize("coin " n, 4 + n % 2 * 304, 4 + int(n / 2) * 16, 8, 8)'
run_within $(( 4 * climb )) check level.json --brief
expect_text 'The hero can reach 6,000 of 6,000 prizes.'

echo 'The climb, between two walls'
write_level "zigzag(10000); $door; solid(-16, 0, 16, 480160); solid(320, 0, 16, 480160)"
run_within $(( 4 * climb )) check level.json --brief
expect_text '  door  24 positions'

tiles='for (n = 0; n < 30010; n++) { solid(west, n * 16, 16, 16); solid(east, n * 16, 16, 16) }'

echo 'The climb, between walls of tiles'
write_level "zigzag(10000); $door; west = -16; east = 320; $tiles"
run_within $(( 4 * climb )) check level.json --brief
expect_text '  door  24 positions'

# A miss flies for hundreds of frames before it meets one of these.
echo 'A route up the climb, between walls of tiles that are four times as far apart'
write_level "zigzag(10000); west = -496; east = 800; solid(west, -16, 1312, 16); $tiles"
run_within $(( 4 * climb )) route level.json 10002
expect_text 'Route to ledge 10002, whose hardest jump works from 24 positions:'
