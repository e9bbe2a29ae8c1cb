Best: vent 40. It burns 12.49 kg of honey, but every survivable setup drips. Total cost: 99.89.

   Setup     Honey kg  Total cost  Loose days  Tight days  Beyond capacity  Verdict
1  vent 40      12.49       99.89          37         114                0  drips
2  thin lid     10.24      131.93          37         114                0  drips
3  vent 30      12.29       98.34          37         114                0  drips

Condensation  Ceiling             Walls                Floor
vent 40       0.11 kg in 18 days  0.65 kg in 42 days   0.11 kg in 42 days
thin lid      0.02 kg in 6 days   5.57 kg in 151 days  0.75 kg in 151 days
vent 30       0.13 kg in 18 days  0.81 kg in 42 days   0.12 kg in 42 days

Coldest day, -26.0 °C  Cluster  Radius cm  Packed  Hive °C  Humidity  Air L/min  Heat W  Honey g
vent 40                  tight       12.1    100%    -19.2      100%       98.7    31.2      212
thin lid                 tight       12.1    100%    -12.9       88%        1.7    24.4      166
vent 30                  tight       12.1    100%    -18.7      100%       82.7    30.6      208
