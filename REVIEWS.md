# Reviews

## 2027-01-09, at fbb6a45
One small bug, which is a refusal. No wrong figure, wrong order or panic was found.

### What was tried
- 3,000 random plans against a separate solver of the same equations, with ordinary and extreme
  figures, tallies, records, feeds and prices. The order, day counts, verdicts, honey, water, stores,
  totals and coldest day all agreed. 20,000 extreme plans ran without a panic or a NaN.
- About 100 odd plans and records: nulls, repeated fields, the ends of ranges, unusual names, quotes,
  line ends, encodings, the years 0000 and 9999, and files that were cut short or given twice over.
- Links, folders, closed streams, and the report piped back in as a plan.
- Size: 500 setups over 366 days took 16 s, 20,000 priced setups over one tally row 2 s, and 100,000
  feeds 0.3 s.

### Bug: a record is refused if a quoted cell has a space beside it
Run `huddle examples/backyard.json --weather w.csv`, with this as w.csv:

    date, outdoor_c, note
    2027-01-01, -3.5, "snow, wind"

- **Right answer:** the report for one day at -3.5 °C. NOTES.md says that spaces around a cell are
  skipped, and README.md that quoted cells are fine. Each works without the other.
- **What it did:** exit 1, with `w.csv: line 2: an unquoted cell contains a quote`.

The row `2027-01-01, "-3.5"` gets the same message. With the space after the closing quote instead,
it's `there's text after a cell's closing quote`.

### For the owner to decide
These aren't bugs, but each could hurt a keeper. The worst is first.

1. **A hive that's nearly airtight can be "Best".** README.md says that stale air is left out, but
   the report doesn't. Add a copy of backyard.json's foam box with `entrance_cm2` 0.5, and it wins,
   with 7.89 kg and a dry ceiling. On the coldest day it burns 109 g of honey on 0.1 L of air a
   minute, which holds under half of the oxygen needed to burn that much. Should the report warn?
2. **"Best" can cost far more than the next, and the report doesn't say why.** This is the open
   question in NOTES.md. Keep just backyard.json's two bare setups, at a price of 8, and give
   "bare, wide open" a cost of 500. Both drip, and it wins at 603.66 against 84.81, because its
   ceiling collects 0.08 kg and not 0.58 kg.
3. **Part of a winter passes for all of it.** Without `--days`, the report doesn't give the record's
   first and last dates. In both of these cases, stores.json's foam lid "never" runs out, though over
   the whole of winter.csv it starves on 2027-03-13:
   - winter.csv is cut off in the middle of a number, at `2027-02-10,-1`.
   - winter.csv is split at the new year, and `--weather` is given twice, once for each part. The
     first file is dropped without a word.
4. **A misspelled humidity column is ignored, and 80% is used.** For backyard.json and one day at
   2 °C and 100%, "bare" drips. Head the column `Humidity_percent`, and "bare" is Best, with a dry
   ceiling. The plan refuses a misspelled field, but the record gives no warning.
5. **"Best if fed" ignores money,** as the ticket asks. Give backyard.json 5 kg of stores, a price of
   8, and costs of 38 for the foam box and 6 for the foam lid. It advises the box at 102.38, though
   the lid is as dry and totals 85.91 with all the honey that it needs.

## 2027-01-09, second review, at 70bc2aa
The code is the same as above, so that review's bug and questions still stand. One more bug was
found. It takes a rare input, but it gives a wrong answer without warning.

### What was tried
- 3,000 random plans, changing one thing at a time. More insulation never cost honey, and colder or
  drier air, more wind or a wider vent never saved any. Splitting layers, turning the hive and
  shuffling the tally changed no honey or verdict. The release and `stet build` printed the same.
- 300 random records with stores and feeds. `--days` agreed with each table of the summary. In 290
  setups that starved, feeding what's short was enough, and 0.01 kg less wasn't.
- About 30 slips in a plan, with the lines that their messages give. About 30 records as they might
  be pasted or typed by hand. Names in other scripts, wrong command lines, and a record from a pipe.
- Size: 10,000 layers, 16,000 columns, a million empty rows and a name of 100,000 characters each
  took under a second. 20,000 tally rows of 0 days took 10 s.

### Bug: a no-break space beside `humidity_percent` drops the whole column
Text that's pasted from a web page can have one, and the header still looks right.

    printf 'date,outdoor_c,humidity_percent\302\240\n2027-01-01,2,100\n' > w.csv
    huddle examples/backyard.json --weather w.csv

- **Right answer:** `Best: foam lid`, and "bare" drips, as with a plain space there or none. NOTES.md
  says that spaces around a cell are skipped. The program takes this one for a space elsewhere: it
  skips a row that has nothing else.
- **What it did:** exit 0, with `Best: bare. It burns 0.04 kg of honey and keeps the ceiling dry.`
  That's the report for 80%. A no-break space before the name does the same.

Beside a temperature, or alone in a humidity cell, it gets the record refused: `must be a number`.

### For the owner to decide
These aren't bugs, but each could hurt or puzzle a keeper. The worst is first.

1. **"Best" can be within a degree of killing the bees, and the report doesn't warn.** Keep just
   backyard.json's two bare setups. "bare, wide open" wins, though at -26 °C it needs 32.5 W of the
   bees' 33 W, and the maximum isn't printed. Make that day -27 °C and it's not survivable, while
   "bare" survives -36 °C. These are daily means, so a real night is colder, and README.md doesn't
   list that among what's left out. Should the report say how much is to spare?
2. **Humidity given as a fraction is taken as very dry air.** For backyard.json and the row
   `2027-01-01,2,99`, "bare" drips. With `0.99` it's Best, with a dry ceiling. Should a record whose
   humidities are all 1 or less be questioned?
3. **With a price, adding a dear setup can change which of two others is "Best".** Give
   backyard.json a price of 8 and these setups, whose ceilings collect 0.13, 0.11 and 0.02 kg:

       { "name": "vent 30", "entrance_cm2": 60, "top_vent_cm2": 30 },
       { "name": "vent 40", "entrance_cm2": 60, "top_vent_cm2": 40 },
       { "name": "thin lid", "entrance_cm2": 10, "cost": 50, "ceiling": [{ "mm": 12, "material": "xps" }] }

   Without the lid, vent 30 is Best at 98.34. With it, vent 40 is Best at 99.89, the lid is next at
   131.93, and vent 30 is last. This belongs with the open question in NOTES.md.
4. **Equal totals don't always keep their order without a price,** though the ticket and README.md
   say that they do. Give those three setups a price of 0. Both vents total 0.00, and the order is
   vent 40, thin lid, vent 30. Without a price, vent 30 is above vent 40. No order can meet the tie
   rule, cheapest first and NOTES.md's rule 7 at once here, but README.md gives ties no exception.
5. **Ditto marks in a column that's ignored can hide the last day.** This record is read as two days,
   since CSV takes the two marks for one quoted cell. So "bare" is survivable, though -40 °C kills it.
   Printing the record's dates, as question 3 of the first review suggests, would show the loss.

       date,outdoor_c,note
       2027-01-01,-3,snow
       2027-01-02,-3,"
       2027-01-03,-40,"
