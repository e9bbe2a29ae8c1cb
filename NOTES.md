# Notes

## Open questions about the spec
None.

## Rules that must always hold
1. Every day in my tally is counted once: as loose, as tight or as beyond the bees' capacity.
2. The cluster never packs tighter than the limit that I gave.
3. A setup that drips from the ceiling is never ranked above a survivable one that stays dry.
4. A setup that kills my bees, by cold or by starving, is never ranked above one that they survive,
   however little honey it burns.
5. Of two dripping setups with the same days beyond capacity, that both starve or both don't, one
   whose ceiling collects at least 0.1 kg more is never ranked above the other.
6. The bees make extra heat only when they can shrink no further, and never more than their maximum.
7. The heat and the water that come from the honey are all accounted for, and the hive never collects
   more water than the honey gives off.
8. If I feed what a setup is short, by the day that it runs out, it doesn't starve. With 0.01 kg
   less, it does.
9. Prices and costs never change a setup's day counts, honey, water, stores or verdict.
10. Raising one setup's cost never moves it up the ranking.
11. A record gives the same day counts, honey and water as a tally with a row for each of its days.
12. Spaces around a record's cells, quoted or not, never change the report.
13. A record's report gives the dates that were counted, and on how many days the humidity was
    assumed.
14. Whenever the tightest ball is wider than the hive allows, the report says so.
15. A setup gets the note on air just when it lets in too little on some day.

## Other rules that a user would notice
- A total cost that's just halfway between two hundredths, such as 1.005, may be rounded either way.
- A day beyond capacity burns honey at the maximum rate, and the rest of the season is still counted.
- Bees fan to keep the hive from passing 35 °C, which costs them no honey.
- The hive's humidity is relative humidity, shown against ice below freezing. At 100%, the extra water
  counts as the floor's.
- A field that isn't known, or is given twice, is refused.
- Two names are the same if they differ only in spacing, in hidden characters or in how an accent was
  typed. Capitals count, and so do letters of different alphabets that happen to look alike.
- Tally rows may repeat a temperature and come in any order. A row of 0 days counts for nothing.
  If two rows tie for the coldest day, the first is shown.
- A shortfall of more than 500 kg has to be given as several feeds.
- A tally that's given beside a record isn't used, but a mistake in it is still refused.
- If the record and the plan both have a mistake, the record's is reported.
- In a record, blank lines and rows of empty cells are skipped. Cells that are missing from the end
  of a row are empty, and a row with more cells than the header is refused.
- A space in a record is any of Unicode's White_Space characters, which a zero-width space isn't.
  Outside quotes, LF and CR LF end the row, and a CR by itself is refused.
- A record's header can't repeat a column that's read. The others may repeat, in any encoding.
