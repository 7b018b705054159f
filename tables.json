{
  "items": {
    "BOTTLE": {"table": "containers", "cartons_per_pallet": 40},
    "CAP": {"table": "containers", "cartons_per_pallet": 60},
    "LABEL": {"table": "printed", "cartons_per_pallet": 100},
    "VIAL": {"table": "vials", "cartons_per_pallet": 50}
  },
  "tables": {
    "containers": [
      {"up_to": 150, "reduced": {"sample": 5, "accept": 0}, "normal": {"sample": 13, "accept": 0}, "tightened": {"sample": 20, "accept": 0}},
      {"up_to": 500, "reduced": {"sample": 20, "accept": 1}, "normal": {"sample": 50, "accept": 1}, "tightened": {"sample": 80, "accept": 1}},
      {"up_to": 1200, "reduced": {"sample": 32, "accept": 2}, "normal": {"sample": 80, "accept": 2}, "tightened": {"sample": 80, "accept": 1}},
      {"up_to": 3200, "reduced": {"sample": 50, "accept": 3}, "normal": {"sample": 125, "accept": 3}, "tightened": {"sample": 125, "accept": 2}},
      {"up_to": 10000, "reduced": {"sample": 80, "accept": 4}, "normal": {"sample": 200, "accept": 5}, "tightened": {"sample": 200, "accept": 3}}
    ],
    "printed": [
      {"up_to": 1200, "reduced": {"sample": 20, "accept": 0}, "normal": {"sample": 50, "accept": 0}, "tightened": {"sample": 80, "accept": 0}},
      {"up_to": 10000, "reduced": {"sample": 80, "accept": 1}, "normal": {"sample": 200, "accept": 1}, "tightened": {"sample": 315, "accept": 1}}
    ],
    "vials": [
      {"up_to": 150, "reduced": {"sample": 5, "accept": 0, "accept_total": 2}, "normal": {"sample": 13, "accept": 0, "accept_total": 2}, "tightened": {"sample": 20, "accept": 0, "accept_total": 1}},
      {"up_to": 500, "reduced": {"sample": 20, "accept": 1, "accept_total": 3}, "normal": {"sample": 50, "accept": 1, "accept_total": 5}, "tightened": {"sample": 80, "accept": 1, "accept_total": 4}}
    ]
  }
}
