Best: shut box. It burns 7.89 kg of honey and keeps the ceiling dry.
Note: shut box lets in too little air. Real bees may suffocate.
Note: notched, bare lets in too little air. Real bees may suffocate.

   Setup          Honey kg  Loose days  Tight days  Beyond capacity  Verdict
1  shut box           7.89          75          76                0  dry ceiling
2  notched box        7.92          75          76                0  dry ceiling
3  foam box           8.05          75          76                0  dry ceiling
4  notched, bare     10.55          37         114                0  drips

Condensation   Ceiling              Walls                Floor
shut box       dry                  2.48 kg in 151 days  2.75 kg in 151 days
notched box    dry                  2.35 kg in 151 days  2.71 kg in 151 days
foam box       dry                  1.81 kg in 139 days  2.46 kg in 151 days
notched, bare  0.63 kg in 114 days  5.62 kg in 151 days  0.72 kg in 151 days

Coldest day, -26.0 °C  Cluster  Radius cm  Packed  Hive °C  Humidity  Air L/min  Heat W  Honey g
shut box                 tight       12.1    100%     -5.1       77%        0.1    16.1      109
notched box              tight       12.1    100%     -5.1       77%        0.4    16.2      110
foam box                 tight       12.1    100%     -5.6       78%        1.8    16.6      113
notched, bare            tight       12.1    100%    -13.7       90%        0.3    25.3      172
