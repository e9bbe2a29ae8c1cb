Best: shut box. It burns 0.19 kg of honey and keeps the ceiling dry. Total cost: 38.51.
Note: the tightest ball is 24.3 cm across, and the hive allows 23.0 cm. Real bees may burn more honey.
Note: shut box lets in too little air. Real bees may suffocate.
Record: 2026-12-29 to 2026-12-31, 3 days. Humidity is taken as 80% on 3 days.

   Setup     Honey kg  Total cost  Loose days  Tight days  Beyond capacity  Verdict
1  shut box      0.19       38.51           0           3                0  dry ceiling
2  foam box      0.20       39.58           0           3                0  dry ceiling

Condensation  Ceiling  Walls              Floor
shut box      dry      0.09 kg in 3 days  0.04 kg in 3 days
foam box      dry      0.08 kg in 3 days  0.03 kg in 3 days

Coldest day, -19.0 °C  Cluster  Radius cm  Packed  Hive °C  Humidity  Air L/min  Heat W  Honey g
shut box                 tight       12.1    100%     -0.5       75%        0.1    11.2       76
foam box                 tight       12.1    100%     -1.0       75%        1.8    11.7       80

Each day with shut box
      Date  Out °C  Cluster  Radius cm  Packed  Hive °C  Humidity  Air L/min  Heat W  Honey g  Ceiling g  Walls g  Floor g
2026-12-29    -8.0    tight       12.1    100%      3.4       84%        0.1     7.0       48        dry     20.0     11.5
2026-12-30   -14.5    tight       12.1    100%      1.1       78%        0.1     9.5       64        dry     30.9     11.9
2026-12-31   -19.0    tight       12.1    100%     -0.5       75%        0.1    11.2       76        dry     39.0     11.6

Each day with foam box
      Date  Out °C  Cluster  Radius cm  Packed  Hive °C  Humidity  Air L/min  Heat W  Honey g  Ceiling g  Walls g  Floor g
2026-12-29    -8.0    tight       12.1    100%      3.1       83%        1.7     7.3       50        dry     15.5     10.9
2026-12-30   -14.5    tight       12.1    100%      0.7       78%        1.7     9.9       67        dry     27.2     11.3
2026-12-31   -19.0    tight       12.1    100%     -1.0       75%        1.8    11.7       80        dry     35.9     11.0
