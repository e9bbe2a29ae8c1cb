Best: foam lid. It burns 10.17 kg of honey, but every survivable setup drips.

   Setup       Honey kg  Loose days  Tight days  Beyond capacity  Verdict
1  foam lid       10.17          75          77                0  drips
2  foam walls      8.73          75          77                0  drips

Condensation  Ceiling              Walls                Floor
foam lid      <0.01 kg in 1 day    5.51 kg in 152 days  0.77 kg in 152 days
foam walls    3.17 kg in 152 days  0.06 kg in 7 days    1.74 kg in 152 days

Coldest day, -30.0 °C  Cluster  Radius cm  Packed  Hive °C  Humidity  Air L/min  Heat W  Honey g
foam lid                 tight       12.1    100%    -14.7       97%        1.8    26.3      179
foam walls               tight       12.1    100%     -9.3       83%        1.8    20.6      140
