Best: cozy. It burns 5.99 kg of honey and keeps the ceiling dry.

   Setup     Honey kg  Loose days  Tight days  Beyond capacity  Verdict
1  cozy          5.99          51          45                0  dry ceiling
2  lid only      6.64          51          45                0  dry ceiling
3  jacket        5.87          51          45                0  drips
4  drafty        7.95          51          40                5  not survivable, drips

Condensation  Ceiling             Walls               Floor
cozy          dry                 0.21 kg in 5 days   0.36 kg in 95 days
lid only      dry                 3.52 kg in 95 days  0.49 kg in 95 days
jacket        2.40 kg in 95 days  0.05 kg in 5 days   0.85 kg in 95 days
drafty        0.04 kg in 5 days   0.12 kg in 5 days   <0.01 kg in 5 days

Coldest day, -21.5 °C  Cluster  Radius cm  Packed  Hive °C  Humidity  Air L/min  Heat W  Honey g
cozy                     tight       12.4    100%     -5.8       77%       14.1    18.5      126
lid only                 tight       12.4    100%     -8.6       76%        2.3    22.2      151
jacket                   tight       12.4    100%     -5.4       79%        2.3    17.9      122
drafty                  beyond       12.4    100%    -17.0       88%      107.6    22.5      153

Each day with cozy
Out °C  Days  Cluster  Radius cm  Packed  Hive °C  Humidity  Air L/min  Heat W  Honey g  Ceiling g  Walls g  Floor g
  29.0     1    loose       21.2     20%     35.0       25%       16.7     7.5       51        dry      dry      dry
   1.5    50    loose       21.2     20%      7.8       81%       13.2     7.5       51        dry      dry      2.6
  -8.0    40    tight       12.4    100%      0.4       80%       13.4    10.2       69        dry      dry      4.8
 -21.5     3    tight       12.4    100%     -5.8       77%       14.1    18.5      126        dry     39.9      6.9
 -21.5     2    tight       12.4    100%     -5.8       78%       14.2    18.4      125        dry     43.4      7.1

Each day with lid only
Out °C  Days  Cluster  Radius cm  Packed  Hive °C  Humidity  Air L/min  Heat W  Honey g  Ceiling g  Walls g  Floor g
  29.0     1    loose       21.2     20%     33.2       52%        2.3     7.5       51        dry      dry      dry
   1.5    50    loose       20.0     24%      5.8       85%        2.3     7.5       51        dry     25.9      4.7
  -8.0    40    tight       12.4    100%     -1.0       76%        2.3    12.1       82        dry     44.4      5.5
 -21.5     3    tight       12.4    100%     -8.6       76%        2.3    22.2      151        dry     90.1      6.7
 -21.5     2    tight       12.4    100%     -8.6       76%        2.3    22.2      151        dry     90.8      6.7

Each day with jacket
Out °C  Days  Cluster  Radius cm  Packed  Hive °C  Humidity  Air L/min  Heat W  Honey g  Ceiling g  Walls g  Floor g
  29.0     1    loose       21.2     20%     35.0       31%        6.3     7.5       51        dry      dry      dry
   1.5    50    loose       21.2     20%      8.2       81%        2.3     7.5       51       19.5      dry      8.8
  -8.0    40    tight       12.4    100%      0.7       77%        2.3     9.8       66       28.8      dry      8.9
 -21.5     3    tight       12.4    100%     -5.4       79%        2.3    17.9      122       54.8      8.8     11.2
 -21.5     2    tight       12.4    100%     -5.4       80%        2.3    17.9      122       55.0      9.3     11.3

Each day with drafty
Out °C  Days  Cluster  Radius cm  Packed  Hive °C  Humidity  Air L/min  Heat W  Honey g  Ceiling g  Walls g  Floor g
  29.0     1    loose       21.2     20%     30.6       28%      104.6     7.5       51        dry      dry      dry
   1.5    50    loose       13.2     83%      3.1       89%      104.6     7.5       51        dry      dry      dry
  -8.0    40    tight       12.4    100%     -4.6       71%      106.4    16.8      115        dry      dry      dry
 -21.5     3   beyond       12.4    100%    -17.0       88%      107.6    22.5      153        5.7     17.6      1.5
 -21.5     2   beyond       12.4    100%    -17.0       97%      107.7    22.5      153       10.6     31.7      2.2
