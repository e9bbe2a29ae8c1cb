{
  "colony": { "bees": 15000 },
  "hive": {
    "width_cm": 37, "depth_cm": 46.5, "height_cm": 48,
    "walls": { "mm": 19, "material": "softwood" }
  },
  "setups": [
    {
      "name": "foam walls", "entrance_cm2": 10, "cost": 45,
      "walls": [{ "mm": 50, "material": "xps" }]
    },
    {
      "name": "foam box", "entrance_cm2": 10, "cost": 38,
      "walls": [{ "mm": 25, "material": "xps" }], "ceiling": [{ "mm": 75, "material": "xps" }]
    },
    {
      "name": "foam box, top vent", "entrance_cm2": 10, "top_vent_cm2": 5, "cost": 39.5,
      "walls": [{ "mm": 25, "material": "xps" }], "ceiling": [{ "mm": 75, "material": "xps" }]
    },
    {
      "name": "foam lid", "entrance_cm2": 10, "cost": 6,
      "ceiling": [{ "mm": 50, "material": "xps" }]
    }
  ],
  "tally": [
    { "outdoor_c": 10, "days": 12 },
    { "outdoor_c": 5, "days": 25 },
    { "outdoor_c": 0, "days": 38, "humidity_percent": 90 },
    { "outdoor_c": -5, "days": 34 },
    { "outdoor_c": -10, "days": 24 },
    { "outdoor_c": -15, "days": 12 },
    { "outdoor_c": -20, "days": 5 },
    { "outdoor_c": -26, "days": 1 }
  ],
  "honey_price_per_kg": 8
}
