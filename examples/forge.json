{
  "hero": {"width": 2, "height": 3},
  "gravity": 1,
  "run_speeds": [0, 2],
  "jump_strengths": [4],
  "start": {"x": 0, "y": 0},
  "solids": [
    {"name": "ground", "x": 0, "y": -2, "width": 14, "height": 2},
    {"name": "plank", "x": 4, "y": 7, "width": 10, "height": 1, "one_way": true},
    {"name": "bridge", "x": 22, "y": 11, "width": 20, "height": 1, "one_way": true},
    {"name": "cellar", "x": 30, "y": -2, "width": 20, "height": 2}
  ],
  "prizes": [
    {"name": "key", "x": 38, "y": 13, "width": 2, "height": 2},
    {"name": "gem", "x": 20, "y": -8, "width": 2, "height": 2},
    {"name": "door", "x": 46, "y": 0, "width": 2, "height": 4}
  ],
  "hazards": [
    {"name": "lava", "x": -20, "y": -14, "width": 90, "height": 2},
    {"name": "saw", "x": 30, "y": 12, "width": 2, "height": 2}
  ]
}
