Best: foam lid. It burns 0.63 kg of honey and keeps the ceiling dry.
Record: 2026-12-29 to 2027-01-04, 7 days. Humidity is taken as 80% on 7 days.

   Setup     Honey kg  Loose days  Tight days  Beyond capacity  Verdict
1  foam lid      0.63           1           6                0  dry ceiling
2  bare          0.67           1           6                0  not survivable, starves, drips

Stores    Lowest kg  Left kg  Short kg  Runs out
foam lid       0.01     0.21      0.00  never
bare              -        -      0.03  2026-12-31
Brood isn't counted, so real bees need more.

Condensation  Ceiling            Walls              Floor
foam lid      dry                0.36 kg in 7 days  0.04 kg in 7 days
bare          0.06 kg in 6 days  0.33 kg in 7 days  0.04 kg in 7 days

Coldest day, -19.0 °C  Cluster  Radius cm  Packed  Hive °C  Humidity  Air L/min  Heat W  Honey g
foam lid                 tight       12.1    100%     -7.9       77%        1.7    19.1      130
bare                     tight       12.1    100%     -9.2       80%        1.7    20.5      140

Each day with foam lid
      Date  Out °C  Cluster  Radius cm  Packed  Hive °C  Humidity  Air L/min  Heat W  Honey g  Ceiling g  Walls g  Floor g  Left kg
2026-12-29    -8.0    tight       12.1    100%     -1.1       77%        1.6    11.9       81        dry     45.4      5.7     0.25
2026-12-30   -14.5    tight       12.1    100%     -5.1       75%        1.7    16.2      110        dry     64.5      6.5     0.14
2026-12-31   -19.0    tight       12.1    100%     -7.9       77%        1.7    19.1      130        dry     77.7      6.9     0.01
2027-01-01   -15.0    tight       12.1    100%     -5.4       75%        1.7    16.5      112        dry     66.0      6.5     0.01
2027-01-02   -11.0    tight       12.1    100%     -3.0       75%        1.6    13.8       94        dry     54.2      6.1     0.31
2027-01-03    -2.0    tight       12.1    100%      2.6       84%        1.6     7.9       54        dry     27.9      4.6     0.26
2027-01-04     3.0    loose       16.9     37%      6.8       86%        1.6     6.6       45        dry     21.5      4.2     0.21

Each day with bare
      Date  Out °C  Cluster  Radius cm  Packed  Hive °C  Humidity  Air L/min  Heat W  Honey g  Ceiling g  Walls g  Floor g  Left kg
2026-12-29    -8.0    tight       12.1    100%     -1.9       80%        1.6    12.7       87        5.5     44.5      5.3     0.24
2026-12-30   -14.5    tight       12.1    100%     -6.2       78%        1.6    17.3      118       12.3     58.6      5.7     0.13
2026-12-31   -19.0    tight       12.1    100%     -9.2       80%        1.7    20.5      140       17.6     67.7      5.9        -
2027-01-01   -15.0    tight       12.1    100%     -6.6       78%        1.6    17.7      120       12.9     59.6      5.8        -
2027-01-02   -11.0    tight       12.1    100%     -3.9       79%        1.6    14.9      101        8.5     51.1      5.5        -
2027-01-03    -2.0    tight       12.1    100%      2.0       87%        1.6     8.5       58        0.8     30.2      4.4        -
2027-01-04     3.0    loose       15.3     50%      6.1       89%        1.6     6.6       45        dry     22.2      3.7        -
