Best: foam lid. It burns 5.07 kg of honey and keeps the ceiling dry.
Note: the tightest ball is 24.3 cm across, and the hive allows 18.0 cm. Real bees may burn more honey.

   Setup     Honey kg  Loose days  Tight days  Beyond capacity  Verdict
1  foam lid      5.07          60          30                0  dry ceiling

Condensation  Ceiling  Walls               Floor
foam lid      dry      2.79 kg in 90 days  0.25 kg in 90 days

Coldest day, -10.0 °C  Cluster  Radius cm  Packed  Hive °C  Humidity  Air L/min  Heat W  Honey g
foam lid                 tight       12.1    100%     -0.9       71%        1.6    11.6       79
