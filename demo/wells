{"total": 3, "wells": [
  {"id": "W-17", "x": 100, "y": 0},
  {"id": "W-23", "x": -300, "y": 400},
  {"id": "W-40", "x": 900, "y": 900}
]}
