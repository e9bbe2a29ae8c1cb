Best: thick lid. It burns 9.93 kg of honey and keeps the ceiling dry.

   Setup              Honey kg  Loose days  Tight days  Beyond capacity  Verdict
1  thick lid              9.93          75          76                0  dry ceiling
2  wrap, thicker lid      7.62         109          42                0  drips
3  thin lid              10.07          37         114                0  drips
4  wrap, thin lid         7.66         109          42                0  drips
5  foam walls             8.59          75          76                0  drips

Condensation       Ceiling              Walls                Floor
thick lid          dry                  5.36 kg in 151 days  0.77 kg in 151 days
wrap, thicker lid  0.04 kg in 18 days   0.74 kg in 76 days   3.00 kg in 151 days
thin lid           <0.01 kg in 1 day    5.46 kg in 151 days  0.76 kg in 151 days
wrap, thin lid     0.14 kg in 42 days   0.71 kg in 76 days   2.97 kg in 151 days
foam walls         3.12 kg in 151 days  0.04 kg in 6 days    1.73 kg in 151 days

Coldest day, -26.0 °C  Cluster  Radius cm  Packed  Hive °C  Humidity  Air L/min  Heat W  Honey g
thick lid                tight       12.1    100%    -12.0       86%        1.7    23.5      160
wrap, thicker lid        tight       12.1    100%     -3.8       81%        1.8    14.7      100
thin lid                 tight       12.1    100%    -12.4       88%        1.7    23.9      163
wrap, thin lid           tight       12.1    100%     -4.0       81%        1.8    14.9      102
foam walls               tight       12.1    100%     -7.4       81%        1.8    18.6      126
