Best: foam box. It burns 7.69 kg of honey and keeps the ceiling dry.
Record: 2026-11-01 to 2027-03-31, 151 days. Humidity is taken as 80% on 151 days.

   Setup            Honey kg  Loose days  Tight days  Beyond capacity  Verdict
1  foam box             7.69          79          72                0  dry ceiling
2  foam walls           8.19          67          84                0  drips
3  foam lid             9.70          46         105                0  not survivable, starves
4  bare, wide open     12.54          28         123                0  not survivable, starves, drips
5  bare                10.27          41         110                0  not survivable, starves, drips

Stores           Lowest kg  Left kg  Short kg  Runs out
foam box              1.81     1.81      0.00  never
foam walls            1.31     1.31      0.00  never
foam lid                 -        -      0.20  2027-03-27
bare, wide open          -        -      3.05  2027-01-20
bare                     -        -      0.77  2027-03-15
Brood isn't counted, so real bees need more.

Condensation     Ceiling              Walls                Floor
foam box         dry                  1.62 kg in 134 days  2.40 kg in 151 days
foam walls       2.92 kg in 151 days  <0.01 kg in 1 day    1.68 kg in 151 days
foam lid         dry                  5.18 kg in 151 days  0.76 kg in 151 days
bare, wide open  0.02 kg in 7 days    0.13 kg in 10 days   0.03 kg in 25 days
bare             0.46 kg in 112 days  5.20 kg in 151 days  0.70 kg in 151 days

Coldest day, -19.0 °C  Cluster  Radius cm  Packed  Hive °C  Humidity  Air L/min  Heat W  Honey g
foam box                 tight       12.1    100%     -2.6       78%        1.8    13.4       91
foam walls               tight       12.1    100%     -4.1       80%        1.7    15.0      102
foam lid                 tight       12.1    100%     -7.9       77%        1.7    19.1      130
bare, wide open          tight       12.1    100%    -14.5       91%      142.0    26.1      178
bare                     tight       12.1    100%     -9.2       80%        1.7    20.5      140
