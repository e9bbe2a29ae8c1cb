Best: bare. It burns 0.04 kg of honey and keeps the ceiling dry.
Record: 2027-01-01 to 2027-01-01, 1 day. Humidity is taken as 80% on 1 day.

   Setup     Honey kg  Loose days  Tight days  Beyond capacity  Verdict
1  bare          0.04           1           0                0  dry ceiling
2  foam lid      0.04           1           0                0  dry ceiling

Condensation  Ceiling  Walls             Floor
bare          dry      0.02 kg in 1 day  <0.01 kg in 1 day
foam lid      dry      0.02 kg in 1 day  <0.01 kg in 1 day

Coldest day, 2.0 °C  Cluster  Radius cm  Packed  Hive °C  Humidity  Air L/min  Heat W  Honey g
bare                   loose       13.7     70%      5.1       89%        1.6     6.6       45
foam lid               loose       14.8     56%      5.8       87%        1.6     6.6       45
