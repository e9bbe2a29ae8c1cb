{
  "colony": { "bees": 15000, "resting_w_per_kg": 4, "max_w_per_kg": 20, "tightest_bees_per_cm3": 2 },
  "hive": {
    "width_cm": 37, "depth_cm": 46.5, "height_cm": 48,
    "walls": { "mm": 19, "material": "softwood" }
  },
  "setups": [
    { "name": "bare", "entrance_cm2": 10 },
    { "name": "bare, wide open", "entrance_cm2": 100, "top_vent_cm2": 60 },
    { "name": "foam lid", "entrance_cm2": 10, "ceiling": [{ "mm": 50, "material": "xps" }] },
    { "name": "foam walls", "entrance_cm2": 10, "walls": [{ "mm": 50, "material": "xps" }] },
    {
      "name": "foam box", "entrance_cm2": 10,
      "walls": [{ "mm": 25, "material": "xps" }], "ceiling": [{ "mm": 75, "material": "xps" }]
    },
    {
      "name": "foam box, top vent", "entrance_cm2": 10, "top_vent_cm2": 5,
      "walls": [{ "mm": 25, "material": "xps" }], "ceiling": [{ "mm": 75, "material": "xps" }]
    }
  ],
  "stores": { "honey_kg": 7, "feeds": [{ "date": "2027-02-01", "honey_kg": 2.5 }] }
}
