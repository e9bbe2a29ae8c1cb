Best: foam lid. It burns 9.99 kg of honey and keeps the ceiling dry. Total cost: 85.91.

   Setup               Honey kg  Total cost  Loose days  Tight days  Beyond capacity  Verdict
1  foam lid                9.99       85.91          75          76                0  dry ceiling
2  foam box                8.05      102.38          75          76                0  dry ceiling
3  foam box, top vent      9.00      111.49          75          76                0  dry ceiling
4  foam walls              8.59      113.72          75          76                0  drips

Condensation        Ceiling              Walls                Floor
foam lid            dry                  5.41 kg in 151 days  0.76 kg in 151 days
foam box            dry                  1.81 kg in 139 days  2.46 kg in 151 days
foam box, top vent  dry                  0.37 kg in 42 days   0.87 kg in 114 days
foam walls          3.12 kg in 151 days  0.04 kg in 6 days    1.73 kg in 151 days

Coldest day, -26.0 °C  Cluster  Radius cm  Packed  Hive °C  Humidity  Air L/min  Heat W  Honey g
foam lid                 tight       12.1    100%    -12.2       88%        1.7    23.7      161
foam box                 tight       12.1    100%     -5.6       78%        1.8    16.6      113
foam box, top vent       tight       12.1    100%     -9.1       84%       17.1    20.4      139
foam walls               tight       12.1    100%     -7.4       81%        1.8    18.6      126
