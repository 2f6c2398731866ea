{
  "control": {"known": 10, "tolerance": 1, "max_gap": 45},
  "network": {"loss_percent": 10, "duplicate_percent": 5, "max_delay": 2},
  "instruments": [
    {"name": "Alder", "minutes": 3, "ml": 10, "group_size": 6,
     "drifts": [{"from": 130, "until": 260, "bias": 2.5}]},
    {"name": "Birch", "minutes": 4, "ml": 10, "group_size": 6,
     "drifts": [{"from": 248, "until": 280, "bias": -1.5}]}
  ],
  "samples": [
    {"name": "school", "ml": 50, "deadline": 60, "level": 3.2},
    {"name": "clinic", "ml": 50, "deadline": 60, "level": 0.8},
    {"name": "daycare", "ml": 50, "arrives": 75, "deadline": 180, "level": 1.15},
    {"name": "well 1", "ml": 10, "arrives": 190, "deadline": 300, "level": 6.4},
    {"name": "well 2", "ml": 40, "arrives": 240, "deadline": 360, "level": 5.9},
    {"name": "reservoir", "ml": 60, "arrives": 240, "deadline": 360, "level": 0.3},
    {"name": "farm", "ml": 50, "arrives": 420, "deadline": 400, "level": 12.5},
    {"name": "tower", "ml": 60, "arrives": 450, "deadline": 480, "level": 0.45}
  ]
}
