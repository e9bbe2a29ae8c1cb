{
  "colony": {"bees": 15000},
  "hive": {
    "width_cm": 37, "depth_cm": 46.5, "height_cm": 48,
    "walls": {"mm": 19, "material": "softwood"}
  },
  "setups": [
    {"name": "bare", "entrance_cm2": 10},
    {"name": "foam lid", "entrance_cm2": 10, "ceiling": [{"mm": 50, "material": "xps"}]}
  ]
}
