{
  "control": {"known": 10, "tolerance": 1},
  "network": {"loss_percent": 10, "duplicate_percent": 5, "max_delay": 2},
  "instruments": [
    {"name": "Alder", "minutes": 3, "ml": 10, "group_size": 3,
     "drifts": [{"from": 22, "until": 45, "bias": 2.5}]},
    {"name": "Birch", "minutes": 4, "ml": 10, "group_size": 3,
     "power_cuts": [{"from": 14, "until": 18}]},
    {"name": "Cedar", "minutes": 6, "ml": 15, "group_size": 2,
     "outages": [{"from": 12, "until": 70}]}
  ],
  "samples": [
    {"name": "school", "ml": 50, "deadline": 40, "level": 3.2},
    {"name": "clinic", "ml": 50, "deadline": 40, "level": 0.8},
    {"name": "daycare", "ml": 50, "deadline": 45, "level": 1.15},
    {"name": "library", "ml": 50, "deadline": 70, "level": 14.6},
    {"name": "well 1", "ml": 15, "deadline": 70, "level": 6.4},
    {"name": "well 2", "ml": 40, "deadline": 80, "level": 5.9},
    {"name": "reservoir", "ml": 60, "deadline": 90, "level": 0.3},
    {"name": "tower", "ml": 60, "deadline": 100, "level": 0.45},
    {"name": "park", "ml": 30, "deadline": 120, "level": 2.7},
    {"name": "depot", "ml": 30, "deadline": 120, "level": 8.1},
    {"name": "hydrant", "ml": 30, "deadline": 10, "level": 4}
  ]
}
