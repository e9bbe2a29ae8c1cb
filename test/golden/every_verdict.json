{
  "colony": { "bees": 15000, "max_w_per_kg": 9.2 },
  "hive": {
    "width_cm": 37, "depth_cm": 46.5, "height_cm": 48,
    "walls": { "mm": 19, "material": "softwood" }
  },
  "setups": [
    { "name": "bare, wide open", "entrance_cm2": 100, "top_vent_cm2": 60 },
    {
      "name": "open, foam lid", "entrance_cm2": 100, "top_vent_cm2": 60,
      "ceiling": [{ "mm": 50, "material": "xps" }]
    },
    { "name": "bare", "entrance_cm2": 10 },
    { "name": "foam lid", "entrance_cm2": 10, "ceiling": [{ "mm": 50, "material": "xps" }] },
    { "name": "foam walls", "entrance_cm2": 10, "walls": [{ "mm": 50, "material": "xps" }] },
    {
      "name": "foam box", "entrance_cm2": 10,
      "walls": [{ "mm": 25, "material": "xps" }], "ceiling": [{ "mm": 75, "material": "xps" }]
    }
  ],
  "tally": [
    { "outdoor_c": -4, "days": 20 },
    { "outdoor_c": -16, "days": 1 }
  ],
  "stores": { "honey_kg": 1.7 }
}
