Best: foam lid. It burns 0.24 kg of honey and keeps the ceiling dry.
Record: 2027-01-01 to 2027-01-03, 3 days. Humidity is taken as 80% on 1 day.

   Setup     Honey kg  Loose days  Tight days  Beyond capacity  Verdict
1  foam lid      0.24           0           3                0  dry ceiling
2  bare          0.25           0           3                0  drips

Condensation  Ceiling            Walls              Floor
foam lid      dry                0.13 kg in 3 days  0.02 kg in 3 days
bare          0.02 kg in 3 days  0.13 kg in 3 days  0.02 kg in 3 days

Coldest day, -12.0 °C  Cluster  Radius cm  Packed  Hive °C  Humidity  Air L/min  Heat W  Honey g
foam lid                 tight       12.1    100%     -3.6       75%        1.6    14.5       99
bare                     tight       12.1    100%     -4.6       79%        1.6    15.6      106
