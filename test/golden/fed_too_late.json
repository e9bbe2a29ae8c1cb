{
  "colony": {"bees": 15000},
  "hive": {
    "width_cm": 37, "depth_cm": 46.5, "height_cm": 48,
    "walls": {"mm": 19, "material": "softwood"}
  },
  "setups": [
    {"name": "bare", "entrance_cm2": 10},
    {"name": "foam lid", "entrance_cm2": 10, "ceiling": [{"mm": 50, "material": "xps"}]}
  ],
  "stores": {"honey_kg": 0.33, "feeds": [
    {"date": "2027-01-02", "honey_kg": 0.4},
    {"date": "2027-01-01", "honey_kg": 0.05},
    {"date": "2027-01-01", "honey_kg": 0.06}
  ]}
}
