{
  "colony": {"bees": 15000, "max_w_per_kg": 16},
  "hive": {
    "width_cm": 37, "depth_cm": 46.5, "height_cm": 48,
    "walls": {"mm": 19, "material": "softwood"}
  },
  "setups": [
    {"name": "bare, wide open", "entrance_cm2": 100, "top_vent_cm2": 60},
    {"name": "foam lid", "entrance_cm2": 10, "ceiling": [{"mm": 50, "material": "xps"}]},
    {"name": "foam walls", "entrance_cm2": 10, "walls": [{"mm": 50, "material": "xps"}]}
  ],
  "tally": [
    {"outdoor_c": -5, "days": 60},
    {"outdoor_c": -45, "days": 2}
  ],
  "stores": {"honey_kg": 4.1}
}
