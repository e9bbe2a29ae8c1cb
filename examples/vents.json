{
  "colony": { "bees": 15000 },
  "hive": {
    "width_cm": 37, "depth_cm": 46.5, "height_cm": 48,
    "walls": { "mm": 19, "material": "softwood" }
  },
  "setups": [
    { "name": "vent 30", "entrance_cm2": 60, "top_vent_cm2": 30 },
    { "name": "vent 40", "entrance_cm2": 60, "top_vent_cm2": 40 },
    {
      "name": "thin lid", "entrance_cm2": 10, "cost": 50,
      "ceiling": [{ "mm": 12, "material": "xps" }]
    }
  ],
  "tally": [
    { "outdoor_c": 10, "days": 12 },
    { "outdoor_c": 5, "days": 25 },
    { "outdoor_c": 0, "days": 38, "humidity_percent": 90 },
    { "outdoor_c": -5, "days": 34 },
    { "outdoor_c": -10, "days": 24 },
    { "outdoor_c": -15, "days": 12 },
    { "outdoor_c": -20, "days": 5 },
    { "outdoor_c": -26, "days": 1 }
  ],
  "honey_price_per_kg": 8
}
