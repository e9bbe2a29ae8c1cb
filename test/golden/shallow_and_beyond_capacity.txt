No setup is survivable: each has days beyond the bees' capacity.
Note: the tightest ball is 26.7 cm across, and the hive allows 24.0 cm. Real bees may burn more honey.

   Setup     Honey kg  Loose days  Tight days  Beyond capacity  Verdict
1  foam lid      2.16          30           0                2  not survivable, drips

Condensation  Ceiling            Walls               Floor
foam lid      0.02 kg in 2 days  0.90 kg in 32 days  0.39 kg in 32 days

Coldest day, -50.0 °C  Cluster  Radius cm  Packed  Hive °C  Humidity  Air L/min  Heat W  Honey g
foam lid                beyond       13.4    100%    -21.9      100%        2.0    26.4      180
