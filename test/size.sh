#!/bin/sh
# Runs the built program on large levels, and on the largest numbers that a level can have.
set -eu

hero='"hero": {"width": 12, "height": 20}, "gravity": 1, "start": {"x": 0, "y": 0}'
styles='"run_speeds": [0, 2, 3, 4], "jump_strengths": [6, 9, 12]'

# Writes a level with COUNT solids that are WIDTH wide, each DX right of the last and DY above it,
# and a door on the last one.
row_of_solids() {
  awk -v count="$1" -v width="$2" -v dx="$3" -v dy="$4" -v top="$hero, $styles" 'BEGIN {
    box = "\"x\": %d, \"y\": %d, \"width\": %d, \"height\": 16}"
    printf "{%s, \"solids\": [", top
    for (n = 0; n < count; n++) printf "%s{" box, n ? "," : "", n * dx, n * dy - 16, width
    printf "], \"prizes\": [{\"name\": \"door\", " box "]}\n", (n - 1) * dx, (n - 1) * dy, 8
  }' > level.json
}

run() {
  start=$(date +%s)
  "$PROGRAM" "$@" > out
  echo "$* took $(( $(date +%s) - start )) s"
}

expect_text() {
  grep -qF -- "$1" out || { echo "expected '$1', but got: $(head -5 out)"; exit 1; }
}

echo 'A floor of 10,000 tiles'
row_of_solids 10000 16 16 0
run check level.json
expect_text '1 of 1 ledge and 1 of 1 prize'

echo 'A climb of 2,000 platforms'
row_of_solids 2000 40 80 30
run check level.json
expect_text '2,000 of 2,000 ledges and 1 of 1 prize'
run route level.json 2000
expect_text 'lands on ledge 2000'
run list level.json
expect_text 'From ledge 2000,'

# The full report has each coin's whole route, which comes to hundreds of megabytes.
echo 'A climb of 3,000 platforms with a coin on each, in brief'
awk -v top="$hero, $styles" 'BEGIN {
  box = "\"x\": %d, \"y\": %d, \"width\": %d, \"height\": 16}"
  printf "{%s, \"solids\": [", top
  for (n = 0; n < 3000; n++) printf "%s{" box, n ? "," : "", n * 80, n * 30 - 16, 40
  printf "], \"prizes\": ["
  for (n = 0; n < 3000; n++) printf "%s{\"name\": \"coin %d\", " box, n ? "," : "", n, n * 80, n * 30, 8
  print "]}"
}' > level.json
run check level.json --brief
expect_text 'The hero can reach 3,000 of 3,000 prizes.'
expect_text '  coin 0     no timing'
lines=$(grep -c '' out)
[ "$lines" = 3001 ] || { echo "expected 3,001 lines, but got $lines"; exit 1; }

echo 'A descent of 1,000 platforms, each with no way back'
row_of_solids 1000 40 80 -100
run check level.json
expect_text '1,000 of 1,000 ledges and 1 of 1 prize'
traps=$(grep -c 'no prize is lost by going there' out)
[ "$traps" = 999 ] || { echo "expected 999 places with no way back, but got $traps"; exit 1; }

# Without the lava, each miss would fall a billion units.
echo 'A one-way bridge with 20,000 spikes, over lava'
awk -v top="$hero, $styles" 'BEGIN {
  box = "\"x\": %d, \"y\": %d, \"width\": %d, \"height\": %d}"
  printf "{%s, \"solids\": [{\"one_way\": true, " box ", {" box, top, 0, -8, 1300000, 8, 0, -1e9, 1, 1
  printf "], \"hazards\": [{\"name\": \"lava\", " box, -1e6, -100, 1e7, 1
  for (n = 1; n <= 20000; n++) printf ", {\"name\": \"spike\", " box, n * 60, 0, 8, 8
  print "]}"
}' > level.json
run check level.json
expect_text '20,001 of 20,002 ledges'
run replay level.json --x 0 --y 0 --run -4 --jump 12
expect_text 'The hero dies on lava.'

echo 'The largest numbers'
max=1000000000
cat > level.json <<END
{
  "hero": {"width": $max, "height": $max}, "gravity": $max,
  "run_speeds": [1, $max], "jump_strengths": [$max], "start": {"x": -1999999999, "y": 0},
  "solids": [
    {"x": -$max, "y": -$max, "width": 1, "height": $max},
    {"x": $max, "y": -$max, "width": $max, "height": $max}
  ]
}
END
run list level.json 1
expect_text 'run +1000000000, jump 1000000000  from x -1999999999..-1000000001, y 0'
run replay level.json --x -1999999999 --y 0 --run $max --jump $max
expect_text 'frame 3: x 1000000001, y 0'

echo 'The largest numbers, with a one-way solid and a hazard'
cat > level.json <<END
{
  "hero": {"width": $max, "height": $max}, "gravity": $max,
  "run_speeds": [1, $max], "jump_strengths": [$max], "start": {"x": -1999999999, "y": 0},
  "solids": [{"x": -$max, "y": -$max, "width": 1, "height": $max, "one_way": true}],
  "hazards": [{"name": "wire", "x": $max, "y": $max, "width": 1, "height": 1}]
}
END
run check level.json
expect_text '1 of 1 ledge'
run replay level.json --x -1999999999 --y 0 --run $max --jump $max
expect_text 'frame 2: x 1, y 1000000000'
expect_text 'The hero dies on wire.'
