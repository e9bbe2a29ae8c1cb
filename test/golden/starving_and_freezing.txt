No setup is survivable: each has days beyond the bees' capacity.

   Setup            Honey kg  Loose days  Tight days  Beyond capacity  Verdict
1  foam walls           3.55           0          60                2  not survivable, drips
2  foam lid             4.40           0          60                2  not survivable, starves, drips
3  bare, wide open      5.82           0          60                2  not survivable, starves, drips

Stores           Lowest kg  Left kg  Short kg  Runs out
foam walls            0.55     0.55      0.00  never
foam lid                 -        -      0.30  in the season
bare, wide open          -        -      1.73  in the season
Brood isn't counted, so real bees need more.

Condensation     Ceiling             Walls               Floor
foam walls       1.27 kg in 62 days  0.09 kg in 2 days   0.70 kg in 62 days
foam lid         <0.01 kg in 2 days  2.26 kg in 62 days  0.48 kg in 62 days
bare, wide open  <0.01 kg in 2 days  <0.01 kg in 2 days  0.21 kg in 2 days

Coldest day, -45.0 °C  Cluster  Radius cm  Packed  Hive °C  Humidity  Air L/min  Heat W  Honey g
foam walls              beyond       12.1    100%    -18.0      100%        1.9    26.4      180
foam lid                beyond       12.1    100%    -28.7      100%        1.8    26.4      180
bare, wide open         beyond       12.1    100%    -40.3      100%      145.4    26.4      180
