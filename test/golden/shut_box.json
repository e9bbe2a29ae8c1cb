{
  "colony": {"bees": 15000},
  "hive": {
    "width_cm": 37, "depth_cm": 46.5, "height_cm": 48,
    "walls": {"mm": 19, "material": "softwood"}
  },
  "setups": [
    {"name": "foam box", "entrance_cm2": 10,
      "walls": [{"mm": 25, "material": "xps"}], "ceiling": [{"mm": 75, "material": "xps"}]},
    {"name": "notched box", "entrance_cm2": 2,
      "walls": [{"mm": 25, "material": "xps"}], "ceiling": [{"mm": 75, "material": "xps"}]},
    {"name": "notched, bare", "entrance_cm2": 2},
    {"name": "shut box", "entrance_cm2": 0.5,
      "walls": [{"mm": 25, "material": "xps"}], "ceiling": [{"mm": 75, "material": "xps"}]}
  ],
  "tally": [
    {"outdoor_c": 10, "days": 12},
    {"outdoor_c": 5, "days": 25},
    {"outdoor_c": 0, "days": 38, "humidity_percent": 90},
    {"outdoor_c": -5, "days": 34},
    {"outdoor_c": -10, "days": 24},
    {"outdoor_c": -15, "days": 12},
    {"outdoor_c": -20, "days": 5},
    {"outdoor_c": -26, "days": 1},
    {"outdoor_c": -60, "days": 0}
  ]
}
