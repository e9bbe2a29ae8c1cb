{
  "colony": {"bees": 15000},
  "hive": {
    "width_cm": 23, "depth_cm": 46.5, "height_cm": 48,
    "walls": {"mm": 19, "material": "softwood"}
  },
  "setups": [
    {"name": "foam box", "entrance_cm2": 10,
      "walls": [{"mm": 25, "material": "xps"}], "ceiling": [{"mm": 75, "material": "xps"}], "cost": 38},
    {"name": "shut box", "entrance_cm2": 0.5,
      "walls": [{"mm": 25, "material": "xps"}], "ceiling": [{"mm": 75, "material": "xps"}], "cost": 37}
  ],
  "honey_price_per_kg": 8
}
