{
  "control": {"known": 10, "tolerance": 1},
  "instruments": [
    {"name": "Alder", "minutes": 3, "ml": 10, "group_size": 2,
     "drifts": [{"from": 10, "bias": 2.5}]},
    {"name": "Birch", "minutes": 4, "ml": 10, "group_size": 2}
  ],
  "samples": [
    {"name": "school", "ml": 50, "deadline": 60, "level": 3.2},
    {"name": "well", "ml": 15, "deadline": 60, "level": 6.4},
    {"name": "tower", "ml": 50, "deadline": 90, "level": 0.45}
  ]
}
