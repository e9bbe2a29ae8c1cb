Best: foam lid. It burns 5.19 kg of honey and keeps the ceiling dry.

   Setup     Honey kg  Loose days  Tight days  Beyond capacity  Verdict
1  foam lid      5.19          60          30                0  dry ceiling

Condensation  Ceiling  Walls               Floor
foam lid      dry      2.63 kg in 90 days  0.37 kg in 90 days

Coldest day, -10.0 °C  Cluster  Radius cm  Packed  Hive °C  Humidity  Air L/min  Heat W  Honey g
foam lid                 tight       12.1    100%     -1.4       73%        1.6    12.2       83
