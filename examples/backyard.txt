Best: foam box. It burns 8.05 kg of honey and keeps the ceiling dry.

   Setup               Honey kg  Loose days  Tight days  Beyond capacity  Verdict
1  foam box                8.05          75          76                0  dry ceiling
2  foam box, top vent      9.00          75          76                0  dry ceiling
3  foam lid                9.99          75          76                0  dry ceiling
4  bare, wide open        12.96          37         114                0  drips
5  bare                   10.60          37         114                0  drips
6  foam walls              8.59          75          76                0  drips

Condensation        Ceiling              Walls                Floor
foam box            dry                  1.81 kg in 139 days  2.46 kg in 151 days
foam box, top vent  dry                  0.37 kg in 42 days   0.87 kg in 114 days
foam lid            dry                  5.41 kg in 151 days  0.76 kg in 151 days
bare, wide open     0.08 kg in 18 days   0.37 kg in 18 days   0.08 kg in 42 days
bare                0.58 kg in 114 days  5.33 kg in 151 days  0.70 kg in 151 days
foam walls          3.12 kg in 151 days  0.04 kg in 6 days    1.73 kg in 151 days

Coldest day, -26.0 °C  Cluster  Radius cm  Packed  Hive °C  Humidity  Air L/min  Heat W  Honey g
foam box                 tight       12.1    100%     -5.6       78%        1.8    16.6      113
foam box, top vent       tight       12.1    100%     -9.1       84%       17.1    20.4      139
foam lid                 tight       12.1    100%    -12.2       88%        1.7    23.7      161
bare, wide open          tight       12.1    100%    -20.5      100%      147.8    32.5      221
bare                     tight       12.1    100%    -13.9       90%        1.7    25.5      173
foam walls               tight       12.1    100%     -7.4       81%        1.8    18.6      126
