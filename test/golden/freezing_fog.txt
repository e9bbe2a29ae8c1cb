Best: mesh floor. It burns 2.99 kg of honey and keeps the ceiling dry.

   Setup       Honey kg  Loose days  Tight days  Beyond capacity  Verdict
1  mesh floor      2.99           0          35                0  dry ceiling

Condensation  Ceiling  Walls               Floor
mesh floor    dry      0.03 kg in 10 days  <0.01 kg in 30 days

Coldest day, -10.0 °C  Cluster  Radius cm  Packed  Hive °C  Humidity  Air L/min  Heat W  Honey g
mesh floor               tight       12.1    100%     -8.9       95%      675.9    20.2      138

Each day with mesh floor
Out °C  Days  Cluster  Radius cm  Packed  Hive °C  Humidity  Air L/min  Heat W  Honey g  Ceiling g  Walls g  Floor g
   2.0    20    tight       12.1    100%      2.4       98%      675.4     8.1       55        dry      dry      0.1
  -5.0     5    tight       12.1    100%     -4.2       90%      675.7    15.2      103        dry      dry      dry
 -10.0    10    tight       12.1    100%     -8.9       95%      675.9    20.2      138        dry      2.7      0.5
