{
  "colony": {
    "bees": 20000, "bee_mass_mg": 125, "resting_w_per_kg": 3, "max_w_per_kg": 9,
    "loosest_bees_per_cm3": 0.5, "tightest_bees_per_cm3": 2.5,
    "mantle_c": 8, "mantle_loss_w_per_m2k": 6
  },
  "hive": {
    "width_cm": 42, "depth_cm": 35, "height_cm": 55, "wind_m_s": 2.5,
    "walls": { "mm": 22, "material": "plywood" },
    "ceiling": { "mm": 9, "material": "softwood" },
    "floor": { "mm": 15, "w_per_mk": 0.2 }
  },
  "setups": [
    { "name": "drafty", "entrance_cm2": 40, "top_vent_cm2": 20 },
    { "name": "lid only", "entrance_cm2": 6, "ceiling": [{ "mm": 120, "material": "polyiso" }] },
    {
      "name": "jacket", "entrance_cm2": 6,
      "walls": [{ "mm": 40, "material": "wool" }, { "mm": 30, "material": "straw" }]
    },
    {
      "name": "cozy", "entrance_cm2": 8, "top_vent_cm2": 2,
      "ceiling": [{ "mm": 100, "material": "eps" }, { "mm": 80, "material": "shavings" }],
      "walls": [{ "mm": 30, "material": "cork" }], "floor": [{ "mm": 20, "material": "xps" }]
    }
  ],
  "tally": [
    { "outdoor_c": -8, "days": 40, "humidity_percent": 70 },
    { "outdoor_c": 29, "days": 1, "humidity_percent": 30 },
    { "outdoor_c": -21.5, "days": 3, "humidity_percent": 55 },
    { "outdoor_c": -45, "days": 0 },
    { "outdoor_c": 1.5, "days": 50, "humidity_percent": 95 },
    { "outdoor_c": -21.5, "days": 2, "humidity_percent": 85 }
  ]
}
