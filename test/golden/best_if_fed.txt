No setup is survivable without feeding. Best if fed: foam lid. It needs 3.84 kg more by 2027-01-22.
Note: the tightest ball is 24.3 cm across, and the hive allows 18.0 cm. Real bees may burn more honey.
Record: 2026-11-01 to 2027-03-31, 151 days. Humidity is taken as 80% on 151 days.

   Setup       Honey kg  Loose days  Tight days  Beyond capacity  Verdict
1  foam lid        8.84          58          93                0  not survivable, starves
2  foam walls      7.14         105          46                0  not survivable, starves, drips

Stores      Lowest kg  Left kg  Short kg  Runs out
foam lid            -        -      3.84  2027-01-22
foam walls          -        -      2.15  2027-02-12
Brood isn't counted, so real bees need more.

Condensation  Ceiling              Walls                Floor
foam lid      dry                  4.83 kg in 151 days  0.46 kg in 151 days
foam walls    2.24 kg in 151 days  <0.01 kg in 1 day    1.29 kg in 151 days

Coldest day, -19.0 °C  Cluster  Radius cm  Packed  Hive °C  Humidity  Air L/min  Heat W  Honey g
foam lid                 tight       12.1    100%     -5.8       70%        1.7    16.9      115
foam walls               tight       12.1    100%     -0.7       77%        1.8    11.4       78
