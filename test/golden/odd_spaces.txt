Best: foam lid. It burns 0.13 kg of honey and keeps the ceiling dry.
Record: 2027-01-01 to 2027-01-03, 3 days. Humidity is taken as 80% on 1 day.

   Setup     Honey kg  Loose days  Tight days  Beyond capacity  Verdict
1  foam lid      0.13           3           0                0  dry ceiling
2  bare          0.13           3           0                0  drips

Condensation  Ceiling            Walls              Floor
foam lid      dry                0.07 kg in 3 days  0.01 kg in 3 days
bare          <0.01 kg in 1 day  0.07 kg in 3 days  0.01 kg in 3 days

Coldest day, 2.0 °C  Cluster  Radius cm  Packed  Hive °C  Humidity  Air L/min  Heat W  Honey g
foam lid               loose       14.8     55%      5.8       87%        1.6     6.6       45
bare                   loose       13.7     70%      5.1       90%        1.6     6.6       45
