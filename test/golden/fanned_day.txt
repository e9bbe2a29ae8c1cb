Best: foam walls. It burns 0.20 kg of honey, but every survivable setup drips. Total cost: 1.62.
Record: 2027-03-30 to 2027-04-02, 4 days. Humidity is taken as 80% on 4 days.

   Setup       Honey kg  Total cost  Loose days  Tight days  Beyond capacity  Verdict
1  foam walls      0.20        1.62           3           1                0  drips
2  bare            0.23        2.81           3           1                0  drips

Stores      Lowest kg  Left kg  Short kg  Runs out
foam walls       0.05     0.05      0.00  never
bare             0.02     0.02      0.00  never
Brood isn't counted, so real bees need more.

Condensation  Ceiling            Walls              Floor
foam walls    0.04 kg in 3 days  dry                0.04 kg in 3 days
bare          <0.01 kg in 1 day  0.09 kg in 4 days  0.02 kg in 4 days

Coldest day, -9.0 °C  Cluster  Radius cm  Packed  Hive °C  Humidity  Air L/min  Heat W  Honey g
foam walls              tight       12.1    100%      0.7       79%        1.7     9.9       67
bare                    tight       12.1    100%     -2.6       80%        1.6    13.4       91

Each day with foam walls
      Date  Out °C  Cluster  Radius cm  Packed  Hive °C  Humidity  Air L/min  Heat W  Honey g  Ceiling g  Walls g  Floor g  Left kg
2027-03-30    -9.0    tight       12.1    100%      0.7       79%        1.7     9.9       67       28.1      dry     11.9     0.08
2027-03-31     2.0    loose       17.2     35%      8.4       84%        1.6     6.6       45       13.0      dry     10.5     0.14
2027-04-01    14.0    loose       17.2     35%     20.3       83%        1.6     6.6       45        2.6      dry     15.5     0.09
2027-04-02    30.0    loose       17.2     35%     35.0       64%       13.3     6.6       45        dry      dry      dry     0.05

Each day with bare
      Date  Out °C  Cluster  Radius cm  Packed  Hive °C  Humidity  Air L/min  Heat W  Honey g  Ceiling g  Walls g  Floor g  Left kg
2027-03-30    -9.0    tight       12.1    100%     -2.6       80%        1.6    13.4       91        6.5     46.8      5.4     0.06
2027-03-31     2.0    loose       13.7     70%      5.1       89%        1.6     6.6       45        dry     22.6      3.6     0.11
2027-04-01    14.0    loose       17.2     35%     17.1       89%        1.5     6.6       45        dry     17.1      5.2     0.07
2027-04-02    30.0    loose       17.2     35%     33.0       89%        1.5     6.6       45        dry      3.5      7.7     0.02
