# Reviews

## 2027-01-09, at fbb6a45
One small bug, which is a refusal. No wrong figure, wrong order or panic was found.

### What was tried
- 3,000 random plans against a separate solver of the same equations, with ordinary and extreme
  figures, tallies, records, feeds and prices. The order, day counts, verdicts, honey, water, stores,
  totals and coldest day all agreed. 20,000 extreme plans ran without a panic or a NaN.
- About 100 odd plans and records: nulls, repeated fields, the ends of ranges, unusual names, quotes,
  line ends, encodings, the years 0000 and 9999, and files that were cut short or given twice over.
- Links, folders, closed streams, and the report piped back in as a plan.
- Size: 500 setups over 366 days took 16 s, 20,000 priced setups over one tally row 2 s, and 100,000
  feeds 0.3 s.

### Bug: a record is refused if a quoted cell has a space beside it
Run `huddle examples/backyard.json --weather w.csv`, with this as w.csv:

    date, outdoor_c, note
    2027-01-01, -3.5, "snow, wind"

- **Right answer:** the report for one day at -3.5 °C. NOTES.md says that spaces around a cell are
  skipped, and README.md that quoted cells are fine. Each works without the other.
- **What it did:** exit 1, with `w.csv: line 2: an unquoted cell contains a quote`.

The row `2027-01-01, "-3.5"` gets the same message. With the space after the closing quote instead,
it's `there's text after a cell's closing quote`.

### For the owner to decide
These aren't bugs, but each could hurt a keeper. The worst is first.

1. **A hive that's nearly airtight can be "Best".** README.md says that stale air is left out, but
   the report doesn't. Add a copy of backyard.json's foam box with `entrance_cm2` 0.5, and it wins,
   with 7.89 kg and a dry ceiling. On the coldest day it burns 109 g of honey on 0.1 L of air a
   minute, which holds under half of the oxygen needed to burn that much. Should the report warn?
2. **"Best" can cost far more than the next, and the report doesn't say why.** This is the open
   question in NOTES.md. Keep just backyard.json's two bare setups, at a price of 8, and give
   "bare, wide open" a cost of 500. Both drip, and it wins at 603.66 against 84.81, because its
   ceiling collects 0.08 kg and not 0.58 kg.
3. **Part of a winter passes for all of it.** Without `--days`, the report doesn't give the record's
   first and last dates. In both of these cases, stores.json's foam lid "never" runs out, though over
   the whole of winter.csv it starves on 2027-03-13:
   - winter.csv is cut off in the middle of a number, at `2027-02-10,-1`.
   - winter.csv is split at the new year, and `--weather` is given twice, once for each part. The
     first file is dropped without a word.
4. **A misspelled humidity column is ignored, and 80% is used.** For backyard.json and one day at
   2 °C and 100%, "bare" drips. Head the column `Humidity_percent`, and "bare" is Best, with a dry
   ceiling. The plan refuses a misspelled field, but the record gives no warning.
5. **"Best if fed" ignores money,** as the ticket asks. Give backyard.json 5 kg of stores, a price of
   8, and costs of 38 for the foam box and 6 for the foam lid. It advises the box at 102.38, though
   the lid is as dry and totals 85.91 with all the honey that it needs.
