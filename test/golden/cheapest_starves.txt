Best: foam lid. It burns 0.63 kg of honey and keeps the ceiling dry. Total cost: 11.01.
Record: 2026-12-29 to 2027-01-04, 7 days. Humidity is taken as 80% on 7 days.

   Setup               Honey kg  Total cost  Loose days  Tight days  Beyond capacity  Verdict
1  foam lid                0.63       11.01           1           6                0  dry ceiling
2  foam box, top vent      0.54       24.32           1           6                0  dry ceiling
3  foam box                0.46       41.69           2           5                0  dry ceiling
4  bare                    0.67        5.35           1           6                0  not survivable, starves, drips

Stores              Lowest kg  Left kg  Short kg  Runs out
foam lid                 0.02     0.02      0.00  never
foam box, top vent       0.11     0.11      0.00  never
foam box                 0.19     0.19      0.00  never
bare                        -        -      0.02  2027-01-04
Brood isn't counted, so real bees need more.

Condensation        Ceiling            Walls              Floor
foam lid            dry                0.36 kg in 7 days  0.04 kg in 7 days
foam box, top vent  dry                0.06 kg in 4 days  0.06 kg in 7 days
foam box            dry                0.15 kg in 7 days  0.11 kg in 7 days
bare                0.06 kg in 6 days  0.33 kg in 7 days  0.04 kg in 7 days

Coldest day, -19.0 °C  Cluster  Radius cm  Packed  Hive °C  Humidity  Air L/min  Heat W  Honey g
foam lid                 tight       12.1    100%     -7.9       77%        1.7    19.1      130
foam box, top vent       tight       12.1    100%     -5.3       80%       16.0    16.3      111
foam box                 tight       12.1    100%     -2.6       78%        1.8    13.4       91
bare                     tight       12.1    100%     -9.2       80%        1.7    20.5      140
