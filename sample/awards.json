[
  {"name": "Four Places", "categories": [{"name": "Mixed", "needed": 4}]},
  {
    "name": "Two Bands",
    "categories": [
      {"name": "40m", "needed": 2, "bands": ["40m"]},
      {"name": "20m", "needed": 2, "bands": ["20m"]}
    ]
  },
  {
    "name": "Pacific 2024",
    "from": "2024-01-01",
    "to": "2024-12-31",
    "territories": ["Australia", "Hawaii", "Japan", "New Zealand"],
    "categories": [{"name": "CW", "needed": 2, "modes": ["cw"]}]
  }
]
