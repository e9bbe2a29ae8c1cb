Best: foam box. It burns 8.03 kg of honey and keeps the ceiling dry.
Record: 2026-11-01 to 2027-03-31, 151 days.

   Setup               Honey kg  Loose days  Tight days  Beyond capacity  Verdict
1  foam box                8.03          63          88                0  dry ceiling
2  foam box, top vent      9.15          50         101                0  dry ceiling
3  foam walls              8.66          51         100                0  drips
4  foam lid               10.46          33         118                0  not survivable, starves
5  bare, wide open        13.80          16         135                0  not survivable, starves, drips
6  bare                   11.13          29         122                0  not survivable, starves, drips

Stores              Lowest kg  Left kg  Short kg  Runs out
foam box                 1.47     1.47      0.00  never
foam box, top vent       0.35     0.35      0.00  never
foam walls               0.84     0.84      0.00  never
foam lid                    -        -      0.96  2027-03-13
bare, wide open             -        -      4.31  2027-01-17
bare                        -        -      1.63  2027-03-04
Brood isn't counted, so real bees need more.

Condensation        Ceiling              Walls                Floor
foam box            dry                  1.94 kg in 142 days  2.36 kg in 151 days
foam box, top vent  dry                  0.19 kg in 31 days   0.95 kg in 142 days
foam walls          3.27 kg in 151 days  dry                  1.69 kg in 151 days
foam lid            dry                  5.70 kg in 151 days  0.78 kg in 151 days
bare, wide open     0.01 kg in 6 days    0.18 kg in 21 days   0.04 kg in 36 days
bare                0.59 kg in 128 days  5.65 kg in 151 days  0.72 kg in 151 days

Coldest day, -16.3 °C  Cluster  Radius cm  Packed  Hive °C  Humidity  Air L/min  Heat W  Honey g
foam box                 tight       12.1    100%     -1.4       78%        1.7    12.2       83
foam box, top vent       tight       12.1    100%     -3.9       79%       15.5    14.8      101
foam walls               tight       12.1    100%     -2.8       79%        1.7    13.7       93
foam lid                 tight       12.1    100%     -6.2       75%        1.7    17.3      118
bare, wide open          tight       12.1    100%    -12.2       89%      139.9    23.7      161
bare                     tight       12.1    100%     -7.4       79%        1.6    18.6      127
