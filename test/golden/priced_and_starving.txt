No setup is survivable without feeding. Best if fed: foam box. It needs 0.55 kg more.

   Setup     Honey kg  Total cost  Loose days  Tight days  Beyond capacity  Verdict
1  foam box      8.05      102.38          75          76                0  not survivable, starves
2  foam lid      9.99       85.91          75          76                0  not survivable, starves

Stores    Lowest kg  Left kg  Short kg  Runs out
foam box          -        -      0.55  in the season
foam lid          -        -      2.49  in the season
Brood isn't counted, so real bees need more.

Condensation  Ceiling  Walls                Floor
foam box      dry      1.81 kg in 139 days  2.46 kg in 151 days
foam lid      dry      5.41 kg in 151 days  0.76 kg in 151 days

Coldest day, -26.0 °C  Cluster  Radius cm  Packed  Hive °C  Humidity  Air L/min  Heat W  Honey g
foam box                 tight       12.1    100%     -5.6       78%        1.8    16.6      113
foam lid                 tight       12.1    100%    -12.2       88%        1.7    23.7      161
