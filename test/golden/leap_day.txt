Best: foam lid. It burns 0.35 kg of honey and keeps the ceiling dry.
Record: 2028-02-27 to 2028-03-02, 5 days. Humidity is taken as 80% on 1 day.

   Setup     Honey kg  Loose days  Tight days  Beyond capacity  Verdict
1  foam lid      0.35           2           3                0  dry ceiling

Condensation  Ceiling  Walls              Floor
foam lid      dry      0.19 kg in 5 days  0.03 kg in 5 days

Coldest day, -12.0 °C  Cluster  Radius cm  Packed  Hive °C  Humidity  Air L/min  Heat W  Honey g
foam lid                 tight       12.1    100%     -3.6       75%        1.6    14.5       99

Each day with foam lid
      Date  Out °C  Cluster  Radius cm  Packed  Hive °C  Humidity  Air L/min  Heat W  Honey g  Ceiling g  Walls g  Floor g
2028-02-27    -3.5    tight       12.1    100%      1.7       82%        1.6     8.9       61        dry     31.5      4.9
2028-02-28   -12.0    tight       12.1    100%     -3.6       75%        1.6    14.5       99        dry     55.5      6.1
2028-02-29     4.0    loose       17.2     35%      7.8       86%        1.6     6.6       45        dry     21.1      4.3
2028-03-01   -12.0    tight       12.1    100%     -3.6       75%        1.6    14.5       99        dry     57.4      6.2
2028-03-02     0.0    loose       12.2    100%      3.8       87%        1.6     6.6       45        dry     24.1      3.9
