Best: foam box. It burns 0.98 kg of honey and keeps the ceiling dry.

   Setup            Honey kg  Loose days  Tight days  Beyond capacity  Verdict
1  foam box             0.98          20           1                0  dry ceiling
2  foam walls           1.09           0          21                0  drips
3  foam lid             1.36           0          20                1  not survivable
4  bare                 1.45           0          20                1  not survivable, drips
5  open, foam lid       1.78           0          20                1  not survivable, starves
6  bare, wide open      1.80           0          20                1  not survivable, starves, drips

Stores           Lowest kg  Left kg  Short kg  Runs out
foam box              0.72     0.72      0.00  never
foam walls            0.61     0.61      0.00  never
foam lid              0.34     0.34      0.00  never
bare                  0.25     0.25      0.00  never
open, foam lid           -        -      0.09  in the season
bare, wide open          -        -      0.11  in the season
Brood isn't counted, so real bees need more.

Condensation     Ceiling             Walls               Floor
foam box         dry                 0.23 kg in 21 days  0.29 kg in 21 days
foam walls       0.40 kg in 21 days  dry                 0.22 kg in 21 days
foam lid         dry                 0.74 kg in 21 days  0.11 kg in 21 days
bare             0.05 kg in 21 days  0.75 kg in 21 days  0.10 kg in 21 days
open, foam lid   dry                 0.01 kg in 1 day    <0.01 kg in 1 day
bare, wide open  <0.01 kg in 1 day   0.01 kg in 1 day    <0.01 kg in 1 day

Coldest day, -16.0 °C  Cluster  Radius cm  Packed  Hive °C  Humidity  Air L/min  Heat W  Honey g
foam box                 tight       12.1    100%     -1.3       79%        1.7    12.1       82
foam walls               tight       12.1    100%     -2.7       79%        1.7    13.5       92
foam lid                beyond       12.1    100%     -7.2       78%        1.6    15.2      103
bare                    beyond       12.1    100%     -8.8       83%        1.6    15.2      103
open, foam lid          beyond       12.1    100%    -13.1       90%      133.5    15.2      103
bare, wide open         beyond       12.1    100%    -13.3       91%      132.4    15.2      103
