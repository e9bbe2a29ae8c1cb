{
  "colony": { "bees": 15000 },
  "hive": {
    "width_cm": 37, "depth_cm": 46.5, "height_cm": 48,
    "walls": { "mm": 19, "material": "softwood" }
  },
  "setups": [
    { "name": "bare", "entrance_cm2": 10 },
    {
      "name": "foam lid", "entrance_cm2": 10, "cost": 6,
      "ceiling": [{ "mm": 50, "material": "xps" }]
    },
    {
      "name": "foam box", "entrance_cm2": 10, "cost": 38,
      "walls": [{ "mm": 25, "material": "xps" }], "ceiling": [{ "mm": 75, "material": "xps" }]
    },
    {
      "name": "foam box, top vent", "entrance_cm2": 10, "top_vent_cm2": 5, "cost": 20,
      "walls": [{ "mm": 25, "material": "xps" }], "ceiling": [{ "mm": 75, "material": "xps" }]
    }
  ],
  "stores": { "honey_kg": 0.65 },
  "honey_price_per_kg": 8
}
