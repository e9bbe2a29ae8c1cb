{
  "colony": { "bees": 15000 },
  "hive": {
    "width_cm": 37, "depth_cm": 46.5, "height_cm": 48, "wind_m_s": 3,
    "walls": { "mm": 19, "material": "softwood" }
  },
  "setups": [
    {
      "name": "mesh floor", "entrance_cm2": 1500,
      "ceiling": [{ "mm": 50, "material": "xps" }]
    }
  ],
  "tally": [
    { "outdoor_c": 2, "days": 20, "humidity_percent": 100 },
    { "outdoor_c": -5, "days": 5, "humidity_percent": 90 },
    { "outdoor_c": -10, "days": 10, "humidity_percent": 100 }
  ]
}
