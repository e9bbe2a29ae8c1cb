Best: foam box. It burns 7.56 kg of honey and keeps the ceiling dry. Total cost: 270.42.
Note: the tightest ball is 24.3 cm across, and the hive allows 23.0 cm. Real bees may burn more honey.

   Setup     Honey kg  Total cost  Loose days  Tight days  Beyond capacity  Verdict
1  foam box      7.56      270.42         109          42                0  dry ceiling
2  foam lid      9.45      296.46          75          76                0  dry ceiling

Condensation  Ceiling  Walls                Floor
foam box      dry      1.77 kg in 139 days  1.93 kg in 151 days
foam lid      dry      5.19 kg in 151 days  0.56 kg in 151 days

Coldest day, -26.0 °C  Cluster  Radius cm  Packed  Hive °C  Humidity  Air L/min  Heat W  Honey g
foam box                 tight       12.1    100%     -3.6       74%        1.9    14.5       99
foam lid                 tight       12.1    100%    -10.4       81%        1.8    21.8      148

Each day with foam box
Out °C  Days  Cluster  Radius cm  Packed  Hive °C  Humidity  Air L/min  Heat W  Honey g  Ceiling g  Walls g  Floor g
  10.0    12    loose       17.2     35%     19.6       78%        1.6     6.6       45        dry      dry     15.7
   5.0    25    loose       17.2     35%     14.6       84%        1.7     6.6       45        dry      1.1     16.2
   0.0    38    loose       17.2     35%      9.9       84%        1.7     6.6       45        dry      8.1     13.1
  -5.0    34    loose       13.4     74%      5.0       85%        1.7     6.6       45        dry     11.8     10.8
 -10.0    24    tight       12.1    100%      2.4       82%        1.7     8.1       55        dry     18.9     11.2
 -15.0    12    tight       12.1    100%      0.5       77%        1.7    10.1       69        dry     28.1     11.3
 -20.0     5    tight       12.1    100%     -1.3       75%        1.8    12.1       82        dry     37.9     10.9
 -26.0     1    tight       12.1    100%     -3.6       74%        1.9    14.5       99        dry     49.9     10.2

Each day with foam lid
Out °C  Days  Cluster  Radius cm  Packed  Hive °C  Humidity  Air L/min  Heat W  Honey g  Ceiling g  Walls g  Floor g
  10.0    12    loose       17.2     35%     14.7       83%        1.6     6.6       45        dry     18.9      4.1
   5.0    25    loose       17.2     35%      9.7       83%        1.6     6.6       45        dry     21.2      3.4
   0.0    38    loose       13.1     79%      4.7       84%        1.6     6.6       45        dry     24.1      3.0
  -5.0    34    tight       12.1    100%      1.5       78%        1.6     9.1       62        dry     34.2      3.7
 -10.0    24    tight       12.1    100%     -1.3       72%        1.6    12.1       82        dry     47.8      4.2
 -15.0    12    tight       12.1    100%     -4.2       71%        1.7    15.1      103        dry     61.4      4.6
 -20.0     5    tight       12.1    100%     -7.0       73%        1.7    18.2      124        dry     74.9      4.9
 -26.0     1    tight       12.1    100%    -10.4       81%        1.8    21.8      148        dry     91.1      5.2
