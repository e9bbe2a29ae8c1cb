Best: foam box, top vent. It burns 9.00 kg of honey and keeps the ceiling dry. Total cost: 0.00.

   Setup               Honey kg  Total cost  Loose days  Tight days  Beyond capacity  Verdict
1  foam box, top vent      9.00        0.00          75          76                0  dry ceiling
2  foam box                8.05        5.00          75          76                0  dry ceiling
3  another box             8.05        5.00          75          76                0  dry ceiling
4  foam lid                9.99        5.00          75          76                0  dry ceiling

Condensation        Ceiling  Walls                Floor
foam box, top vent  dry      0.37 kg in 42 days   0.87 kg in 114 days
foam box            dry      1.81 kg in 139 days  2.46 kg in 151 days
another box         dry      1.81 kg in 139 days  2.46 kg in 151 days
foam lid            dry      5.41 kg in 151 days  0.76 kg in 151 days

Coldest day, -26.0 °C  Cluster  Radius cm  Packed  Hive °C  Humidity  Air L/min  Heat W  Honey g
foam box, top vent       tight       12.1    100%     -9.1       84%       17.1    20.4      139
foam box                 tight       12.1    100%     -5.6       78%        1.8    16.6      113
another box              tight       12.1    100%     -5.6       78%        1.8    16.6      113
foam lid                 tight       12.1    100%    -12.2       88%        1.7    23.7      161
