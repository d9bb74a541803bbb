{
  "hero": {"width": 8, "height": 12},
  "gravity": 1,
  "run_speeds": [0, 3],
  "jump_strengths": [5, 8],
  "start": {"x": 10, "y": 0},
  "solids": [
    {"name": "west wall", "x": -10, "y": -10, "width": 10, "height": 130},
    {"name": "ground", "x": 0, "y": -10, "width": 80, "height": 10},
    {"name": "stump", "x": 100, "y": -10, "width": 12, "height": 20},
    {"name": "cliff", "x": 128, "y": -80, "width": 50, "height": 100},
    {"name": "cellar", "x": 178, "y": -80, "width": 70, "height": 10},
    {"name": "perch", "x": 222, "y": 44, "width": 20, "height": 4}
  ],
  "prizes": [
    {"name": "key", "x": 230, "y": 48, "width": 6, "height": 6},
    {"name": "coin", "x": 122, "y": -60, "width": 4, "height": 4},
    {"name": "crown", "x": 40, "y": 90, "width": 8, "height": 8},
    {"name": "door", "x": 190, "y": -70, "width": 10, "height": 16}
  ]
}
