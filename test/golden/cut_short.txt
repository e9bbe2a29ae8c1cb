No setup is survivable without feeding. Best if fed: foam lid. It needs 0.04 kg more by 2027-01-02.
Record: 2026-12-30 to 2027-01-02, 4 days.

   Setup     Honey kg  Loose days  Tight days  Beyond capacity  Verdict
1  foam lid      0.39           0           4                0  not survivable, starves
2  bare          0.41           0           4                0  not survivable, starves, drips

Stores    Lowest kg  Left kg  Short kg  Runs out
foam lid          -        -      0.04  2027-01-02
bare              -        -      0.07  2027-01-01
Brood isn't counted, so real bees need more.

Condensation  Ceiling            Walls              Floor
foam lid      dry                0.22 kg in 4 days  0.02 kg in 4 days
bare          0.04 kg in 4 days  0.21 kg in 4 days  0.02 kg in 4 days

Coldest day, -19.0 °C  Cluster  Radius cm  Packed  Hive °C  Humidity  Air L/min  Heat W  Honey g
foam lid                 tight       12.1    100%     -7.9       77%        1.7    19.1      130
bare                     tight       12.1    100%     -9.2       80%        1.7    20.5      140
