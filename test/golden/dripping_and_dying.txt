Best: foam walls. It burns 5.76 kg of honey, but every survivable setup drips.

   Setup           Honey kg  Loose days  Tight days  Beyond capacity  Verdict
1  foam walls          5.76           0          83                0  drips
2  foam lid            7.27           0          80                3  not survivable, drips
3  bare, top vent      8.09           0          80                3  not survivable, drips
4  bare                7.76           0          80                3  not survivable, drips
5  open lid            9.52           0          60               23  not survivable, drips

Condensation    Ceiling             Walls               Floor
foam walls      2.33 kg in 83 days  0.18 kg in 23 days  0.94 kg in 83 days
foam lid        0.02 kg in 3 days   4.07 kg in 83 days  0.52 kg in 83 days
bare, top vent  0.39 kg in 23 days  2.90 kg in 83 days  0.48 kg in 83 days
bare            0.61 kg in 83 days  3.83 kg in 83 days  0.52 kg in 83 days
open lid        <0.01 kg in 3 days  0.65 kg in 23 days  0.26 kg in 23 days

Coldest day, -33.0 °C  Cluster  Radius cm  Packed  Hive °C  Humidity  Air L/min  Heat W  Honey g
foam walls               tight       12.1    100%    -10.7       86%        1.9    22.1      150
foam lid                beyond       12.1    100%    -17.4      100%        1.8    26.4      180
bare, top vent          beyond       12.1    100%    -21.9      100%       15.3    26.4      180
bare                    beyond       12.1    100%    -20.1      100%        1.7    26.4      180
open lid                beyond       12.1    100%    -28.0      100%      145.9    26.4      180
