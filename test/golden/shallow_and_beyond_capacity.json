{
  "colony": { "bees": 20000, "max_w_per_kg": 12 },
  "hive": {
    "width_cm": 37, "depth_cm": 46.5, "height_cm": 24,
    "walls": { "mm": 19, "material": "softwood" }
  },
  "setups": [
    {
      "name": "foam lid", "entrance_cm2": 10,
      "ceiling": [{ "mm": 50, "material": "xps" }]
    }
  ],
  "tally": [
    { "outdoor_c": -5, "days": 30 },
    { "outdoor_c": -50, "days": 2 }
  ]
}
