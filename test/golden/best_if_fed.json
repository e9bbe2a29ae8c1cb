{
  "colony": {"bees": 15000},
  "hive": {
    "width_cm": 18, "depth_cm": 46.5, "height_cm": 48,
    "walls": {"mm": 19, "material": "softwood"}
  },
  "setups": [
    {"name": "foam walls", "entrance_cm2": 10, "walls": [{"mm": 50, "material": "xps"}]},
    {"name": "foam lid", "entrance_cm2": 10, "ceiling": [{"mm": 50, "material": "xps"}]}
  ],
  "tally": [
    {"outdoor_c": -60, "days": 300}
  ],
  "stores": {"honey_kg": 5}
}
