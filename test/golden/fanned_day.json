{
  "colony": { "bees": 15000 },
  "hive": {
    "width_cm": 37, "depth_cm": 46.5, "height_cm": 48,
    "walls": { "mm": 19, "material": "softwood" }
  },
  "setups": [
    { "name": "bare", "entrance_cm2": 10, "cost": 1 },
    {
      "name": "foam walls", "entrance_cm2": 10, "cost": 0,
      "walls": [{ "mm": 50, "material": "xps" }]
    }
  ],
  "tally": [
    { "outdoor_c": 10, "days": 12 },
    { "outdoor_c": 5, "days": 25 },
    { "outdoor_c": 0, "days": 38, "humidity_percent": 90 },
    { "outdoor_c": -5, "days": 34 },
    { "outdoor_c": -10, "days": 24 },
    { "outdoor_c": -15, "days": 12 },
    { "outdoor_c": -20, "days": 5 },
    { "outdoor_c": -26, "days": 1 }
  ],
  "honey_price_per_kg": 8,
  "stores": { "honey_kg": 0.15, "feeds": [{ "date": "2027-03-31", "honey_kg": 0.1 }] }
}
