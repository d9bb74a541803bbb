{
  "hero": {"width": 8, "height": 12},
  "gravity": 1,
  "run_speeds": [3],
  "jump_strengths": [5],
  "start": {"x": 0, "y": 0},
  "solids": [
    {"name": "shore", "x": 0, "y": -10, "width": 40, "height": 10},
    {"name": "island", "x": 70, "y": -10, "width": 40, "height": 10}
  ],
  "prizes": [{"name": "door", "x": 100, "y": 0, "width": 8, "height": 16}]
}
