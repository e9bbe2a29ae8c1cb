# Heat of a Winter Cluster

Bees get through the winter in a ball, which shrinks as the air cools. When it can shrink no
further, they burn more honey to keep warm, and the water from that honey may drip on them from a
cold ceiling.

`huddle` is a command that helps a backyard keeper choose how to wrap and vent a hive. You describe
your colony, your winter and the setups that you're thinking of. It ranks the setups, and shows how
much honey each would burn and where water would collect. It can also say whether the stores run
out, and what each setup costs.

## Comparing setups
You describe all of that in a JSON file, which is called a plan. The plan in
[examples/backyard.json](examples/backyard.json) has four parts:
- `colony` says how many bees there are, and how much heat they can make.
- `hive` gives the size of the box, and what it's made of.
- `setups` lists the wraps and vents to compare. This one puts 50 mm of foam on the ceiling:

      { "name": "foam lid", "entrance_cm2": 10, "ceiling": [{ "mm": 50, "material": "xps" }] }

- `tally` says how many days of the winter have each mean temperature:

      { "outdoor_c": -10, "days": 24 }

From this folder, build the program with Stet, and run it on that plan:

    stet release -o out/huddle
    out/huddle examples/backyard.json

It prints this report:

```text
Best: foam box. It burns 8.05 kg of honey and keeps the ceiling dry.

   Setup               Honey kg  Loose days  Tight days  Beyond capacity  Verdict
1  foam box                8.05          75          76                0  dry ceiling
2  foam box, top vent      9.00          75          76                0  dry ceiling
3  foam lid                9.99          75          76                0  dry ceiling
4  bare, wide open        12.96          37         114                0  drips
5  bare                   10.60          37         114                0  drips
6  foam walls              8.59          75          76                0  drips

Condensation        Ceiling              Walls                Floor
foam box            dry                  1.81 kg in 139 days  2.46 kg in 151 days
foam box, top vent  dry                  0.37 kg in 42 days   0.87 kg in 114 days
foam lid            dry                  5.41 kg in 151 days  0.76 kg in 151 days
bare, wide open     0.08 kg in 18 days   0.37 kg in 18 days   0.08 kg in 42 days
bare                0.58 kg in 114 days  5.33 kg in 151 days  0.70 kg in 151 days
foam walls          3.12 kg in 151 days  0.04 kg in 6 days    1.73 kg in 151 days

Coldest day, -26.0 °C  Cluster  Radius cm  Packed  Hive °C  Humidity  Air L/min  Heat W  Honey g
foam box                 tight       12.1    100%     -5.6       78%        1.8    16.6      113
foam box, top vent       tight       12.1    100%     -9.1       84%       17.1    20.4      139
foam lid                 tight       12.1    100%    -12.2       88%        1.7    23.7      161
bare, wide open          tight       12.1    100%    -20.5      100%      147.8    32.5      221
bare                     tight       12.1    100%    -13.9       90%        1.7    25.5      173
foam walls               tight       12.1    100%     -7.4       81%        1.8    18.6      126
```

The first table is the ranking, best first. It counts a day as **loose** if shrinking the ball keeps
the bees warm, as **tight** if the ball is at its packing limit and they must make more heat, and as
**beyond** their capacity if their maximum isn't enough. A setup is **survivable** if it has no day
beyond capacity and doesn't starve. It **drips** if any water or frost collects on its ceiling,
however little. Wet walls or a wet floor don't count as a drip.

Survivable setups come first, and among them a dry ceiling comes before saving honey. That's why
"foam walls" is last here, though it burns less than most.

The second table shows where water collects over the season. The third shows the hive on the coldest
day, where "Packed" is the share of the packing limit. Add `--days` to see every day like that.

To try your own hive, copy the example and change it. The reference below has
[every field](#the-plan), and says how to use [dated weather](#a-weather-record),
[your stores](#stores-and-feeds) and [the price of honey](#prices-and-costs).

## Before you rely on it
- **Use it to compare setups, and not to decide how little honey to leave.** The defaults are typical
  figures, and the model hasn't been checked against a real hive. It
  [leaves things out](#the-model), such as brood, so real bees need more.
- **"Survivable" doesn't mean that the bees have enough honey,** unless the plan gives their stores.
- **Temperatures are daily means, and a real night is colder.** "Best" can be within a degree of the
  bees' capacity, and the report doesn't warn of it. If you keep just the example's two bare setups,
  "bare, wide open" is Best, but it isn't survivable if the coldest day is -27 °C and not -26 °C.
- **Humidity is in percent.** A fraction such as 0.99 is read as very dry air, with no warning, so a
  ceiling that would drip can look dry.
- **A hive that's all but shut can be "Best",** since the model leaves out stale air. The report has
  [a note](#the-notes-in-a-report) for that, but the limit is rough, and having no note doesn't show
  that the air is enough.
- **In a narrow box, real bees may burn more** than the report says, since the model's ball stays
  round. The report has a note for that too.
- **A weather record that's cut short, or has a misnamed humidity column, can still be accepted.**
  Check the report's [`Record:` line](#a-weather-record).
- **With a price, adding a setup can change the order of two others.** There's an example under
  [Prices and costs](#prices-and-costs).

## What's proved, and what's tested
Stet's compiler proves some rules for every plan, and the rest are tested on examples and generated
plans. Three of the proved rules are the main ones:
- Each setup's loose, tight and beyond-capacity days add up to the days in the tally.
- The cluster never has more bees to the cubic centimetre than the limit.
- A setup that drips from the ceiling is never ranked above a survivable one whose ceiling stays dry.

The physics that finds the hive's temperature and its wet surfaces is only tested. So are the reading
of your files and most of the printing. [The full list](#the-proofs-and-tests-in-full) is in the
reference.

## Reference

### The command
    huddle PLAN [--weather FILE] [--days]

Give `-` as the plan to read standard input. `--days` adds a table for each setup, with a line for
each row of the tally or each date of the record.

The command exits with 0 when it has printed a report, even if no setup is survivable. It exits with
1 for a mistake in the plan or the record, 2 for a wrong command line or a file that can't be read,
and 3 if it can't write the report. A closed pipe, as with `| head`, ends it quietly with 141.

### The plan
A field that has a default can be left out.

| In | Field | Meaning | Range | Default |
|-|-|-|-|-|
| the plan itself | `honey_price_per_kg` | what honey is worth, in any money | 0 to 1,000,000 | no price |
| `colony` | `bees` | how many | 100 to 200,000 | |
| | `bee_mass_mg` | one bee's weight | 50 to 300 | 110 |
| | `resting_w_per_kg` | heat that the bees make anyway | 0.1 to 200 | 4 |
| | `max_w_per_kg` | the most that they can keep up all day | resting to 200 | 20 |
| | `loosest_bees_per_cm3` | the ball in warm air | 0.1 to tightest | 0.7 |
| | `tightest_bees_per_cm3` | the packing limit | 0.1 to 10 | 2 |
| | `mantle_c` | the coldest that the ball's surface may be | 0 to 20 | 10 |
| | `mantle_loss_w_per_m2k` | how fast that surface loses heat | 0.5 to 30 | 5 |
| `hive` | `width_cm`, `depth_cm`, `height_cm` | inside sizes | 5 to 200 | |
| | `walls` | a layer | | |
| | `ceiling`, `floor` | a layer each | | as the walls |
| | `wind_m_s` | wind at the hive | 0 to 30 | 1 |
| each of `setups` | `name` | visibly different for each | | |
| | `entrance_cm2` | the bottom opening | 0.5 to 2,000 | |
| | `top_vent_cm2` | the top opening | 0 to 2,000 | 0 |
| | `ceiling`, `walls`, `floor` | lists of layers added to the hive's | | none |
| | `cost` | what it costs for this season, if there's a price | 0 to 1,000,000 | 0 |
| each of `tally` | `outdoor_c` | a day's mean temperature | -60 to 30 | |
| | `days` | how many days had it | 1 to 366 in all | |
| | `humidity_percent` | as a weather report gives it | 0 to 100 | 80 |
| `stores`, if given | `honey_kg` | what the bees start with | 0 to 500 | |
| | `feeds` | a list, in any order | | none |
| each of `feeds` | `date` | the day at whose start it arrives | one of the record's | |
| | `honey_kg` | how much | 0 to 500 | |
| a layer | `mm` | thickness | 0.1 to 500 | |
| | `material` | softwood, plywood, eps, xps, polyiso, wool, cork, shavings or straw | | |
| | `w_per_mk` | conductivity, in place of `material` | 0.005 to 250 | |

### The ranking
Without a price, setups go by fewest days beyond capacity, then not starving, then a dry ceiling,
then least water on the ceiling over the season, then least honey to the gram, and then the plan's
order. Ceiling water is compared in whole steps of 0.1 kg, rounded down from the unrounded total. So
honey decides between 0.003 kg and 0.04 kg, and 0.14 kg comes after both. Water on the walls or the
floor doesn't count.

### The notes in a report
If the ball at the packing limit is wider than the least of the hive's width, depth and height, a
note like this one comes directly under the report's first line. It changes no figure or rank, and
doesn't depend on the tally. The two sizes are compared unrounded, so they may print the same.
This note is from [nucleus_box.json](test/golden/nucleus_box.json):

    Note: the tightest ball is 24.3 cm across, and the hive allows 18.0 cm. Real bees may burn more honey.

A setup lets in **too little air** if, on any day, its air is under 0.02 L/min for each watt of the
bees' heat, both unrounded. Days beyond capacity and days after starving count, and a tally row of
0 days doesn't. Each such setup gets a line like this one, in the ranking's order, after the first
line and any note on the tightest ball. It changes no figure, verdict or rank, so the setup can still
be "Best". This note is from [shut_box.json](test/golden/shut_box.json):

    Note: shut box lets in too little air. Real bees may suffocate.

### A weather record
`--weather FILE` takes the season from a CSV file in place of the tally, which may then be left out.
The season has to be in one file, and giving `--weather` more than once is a wrong command line.
[examples/winter.csv](examples/winter.csv) is a made-up winter, and this is a record of three days:

    date,outdoor_c,humidity_percent
    2027-01-01,-3.5,70
    2027-01-02,-12,
    2027-01-03,-7,85

The header names `date`, `outdoor_c` and perhaps `humidity_percent`, in any order, and other columns
are ignored. The ranges are the tally's, and a missing or empty humidity is 80. There are 1 to 366
rows, dated YYYY-MM-DD, each the day after the one before. Quoted cells, CR LF and a byte order mark
are fine. Spaces of every kind, such as no-break ones, are skipped around any cell, quoted or not,
in the header too. Other text outside a cell's quotes is a mistake. A mistake is reported with its
file and line. With a record, `--days` goes by date.

Every report from a record says what was read, after its first line and any notes. For the three
days above, it says this:

    Record: 2027-01-01 to 2027-01-03, 3 days. Humidity is taken as 80% on 1 day.

The second sentence counts the days whose humidity is missing or empty, and is left out if there are
none. **This line is how to spot a short record or a misnamed column.** A file that was cut off, or
whose last days are caught between two quotes such as ditto marks, ends too early. Names aren't
guessed at, so with a column headed `Humidity_percent`, the humidity is taken as 80% on every day.

### Stores and feeds
A plan can say how much honey the bees start with, and what they're fed. Feeds need a record, and may
share a date. [examples/stores.json](examples/stores.json) has these stores:

    "stores": { "honey_kg": 7, "feeds": [{ "date": "2027-02-01", "honey_kg": 2.5 }] }

A setup **starves** on the first day by whose end it has burned more than it's been given, and a
later feed doesn't save it. The remaining days are still counted, so its honey is the whole
season's. With a tally, it starves if the season's honey exceeds the stores. A plan without stores
never starves.

    out/huddle examples/stores.json --weather examples/winter.csv

In that report, this table follows the ranking:

```text
Stores              Lowest kg  Left kg  Short kg  Runs out
foam box                 1.47     1.47      0.00  never
foam box, top vent       0.35     0.35      0.00  never
foam walls               0.84     0.84      0.00  never
foam lid                    -        -      0.96  2027-03-13
bare, wide open             -        -      4.31  2027-01-17
bare                        -        -      1.63  2027-03-04
Brood isn't counted, so real bees need more.
```

Lowest is the least at any day's end, and Left is at the season's end. Short is the least extra
honey that would keep it from starving, rounded up to 0.01 kg, and can be fed as late as the start
of the day that it runs out. With a tally, that day is "in the season". With a record, `--days` gets
a last column, `Left kg`, which is "-" from the day that it starves. If the top setup starves but
has no day beyond capacity, the report begins with a line like this one, which is from
[best_if_fed.json](test/golden/best_if_fed.json) with [whole_winter.csv](test/golden/whole_winter.csv):

    No setup is survivable without feeding. Best if fed: foam lid. It needs 3.84 kg more by 2027-01-22.

Starving doesn't go by the printed figures. Kilograms and watts are taken to twelve decimal places,
and added up exactly. These figures are for comparing setups, and **not for deciding how little
honey to leave.**

### Prices and costs
Give the plan a `honey_price_per_kg`, and any setup a `cost`. A cost without a price is a mistake,
even a cost of 0. A setup's **total cost** is its cost, plus the price times its whole season's
unrounded honey, and is rounded once, to the nearest hundredth. With a price, even a price of 0, the
ranking shows it.

[examples/prices.json](examples/prices.json) has a price of 8, and four setups that cost from 6 to 45.

    out/huddle examples/prices.json

Its report begins like this:

```text
Best: foam lid. It burns 9.99 kg of honey and keeps the ceiling dry. Total cost: 85.91.

   Setup               Honey kg  Total cost  Loose days  Tight days  Beyond capacity  Verdict
1  foam lid                9.99       85.91          75          76                0  dry ceiling
2  foam box                8.05      102.38          75          76                0  dry ceiling
3  foam box, top vent      9.00      111.49          75          76                0  dry ceiling
4  foam walls              8.59      113.72          75          76                0  drips
```

Survivable setups go cheapest first, with two exceptions. **However cheap it is, a setup that drips
stays below** every survivable one that's dry, and below every one whose ceiling collects at least
0.1 kg less, unrounded. Each place goes to the cheapest setup that this allows. Of those that it
allows there, totals that print the same go in the order that they'd have without a price. So one
that's held down can lose a tie that it would have won. The setups that aren't survivable come last,
in the order that they'd have without a price. So "Best if fed" doesn't go by money at all.

This means that "Best" isn't always the cheapest, and that adding a setup can change the order of two
others. [examples/vents.json](examples/vents.json) shows both.

    out/huddle examples/vents.json

Its report begins like this:

```text
Best: vent 40. It burns 12.49 kg of honey, but every survivable setup drips. Total cost: 99.89.

   Setup     Honey kg  Total cost  Loose days  Tight days  Beyond capacity  Verdict
1  vent 40      12.49       99.89          37         114                0  drips
2  thin lid     10.24      131.93          37         114                0  drips
3  vent 30      12.29       98.34          37         114                0  drips

Condensation  Ceiling             Walls                Floor
vent 40       0.11 kg in 18 days  0.65 kg in 42 days   0.11 kg in 42 days
thin lid      0.02 kg in 6 days   5.57 kg in 151 days  0.75 kg in 151 days
vent 30       0.13 kg in 18 days  0.81 kg in 42 days   0.12 kg in 42 days
```

Without the thin lid, vent 30 is Best, since it's cheaper than vent 40 and their ceilings are close.
But the lid's ceiling collects over 0.1 kg less than vent 30's, so vent 30 has to stay below the lid.
Vent 40 doesn't, and so it takes first place.

### The model
Each day is a steady state, in which these all hold at once:
- **The ball** loses heat in proportion to its area, and to how far the hive's air is below the
  mantle's temperature.
- **Honey** gives 12.7 MJ and 0.67 kg of water for each kilogram. Evaporating the water takes 13% of
  the heat, which comes back wherever it condenses.
- **The air** is well mixed. It loses heat through the ceiling, walls and floor, and in a draft that
  its own warmth and the wind drive through the vents.
- **Water** leaves in the draft, or collects on any surface that's below the dew or frost point.
- **Outdoor air** has the plan's humidity, which a weather report gives over liquid water. Below
  freezing it brings in no more vapour than saturated air holds over ice, whatever that figure is.

It leaves out brood, sunshine, the night sky, the warm plume over the ball, absorbent quilts, stale
air and the heat of freezing. More wind means more draft, but not colder walls. The ball stays round
even in a box that's too narrow for it, where real bees would burn more. The defaults are typical
figures, and the model hasn't been checked against a real hive. Use it to compare setups, and not to
decide how little honey to leave.

### The proofs and tests in full
The proofs start once the plan and the record have been read. They take the hive's temperature and
the water on its ceiling as the solver finds them. They show that the code keeps to the model's
formulas for the heat needed and the honey burned, and not that real bees do. They cover runs that
finish, and don't rule out a crash.

These are proved of the comparison, before it's printed, for every plan:
- Each setup is there once, with its own season: every row of the tally, solved for that setup.
- Each setup's loose, tight and beyond-capacity days add up to the days in the tally.
- The cluster never has more bees to the cubic centimetre than the limit, or so few that it would
  take more than the hive's volume.
- A day's state follows from the keeper's bee figures and the hive's temperature. On a loose day,
  resting heat is enough, and is all that the bees make. On a tight day, they're packed to the limit
  and make just the heat that they need, which is above resting and within their maximum. On a day
  beyond their capacity, they're packed to the limit and make their maximum, which isn't enough.
- A setup is survivable just when it doesn't starve, and the bees can make the heat that they need
  on every day.
- A setup starves just when the plan has stores and, by the end of some day, it has burned more than
  it's been given. It runs out on the first such day, and Short is the least number of hundredths of
  a kilogram that covers every day.
- If what a setup is short is added at the start, or fed by the day that it runs out, it doesn't
  starve. With 0.01 kg less, it does.
- A record gives the same day counts, honey and water as a tally with a row for each of its days.
- A setup that drips from the ceiling is never ranked above a survivable one whose ceiling stays dry.
- A setup that isn't survivable is never ranked above one that is. So one that starves is never
  above a survivable one.
- Without a price, the order is by fewest days beyond capacity, then not starving, then a dry
  ceiling, then least ceiling water in whole steps of 0.1 kg, then least honey to the gram. Setups
  that tie keep the plan's order.
- A setup has a total cost just when there's a price. It's the setup's cost plus the price of its
  whole season's honey, rounded to a hundredth.
- With a price, the order is the one under "Prices and costs", with its exceptions and its ties.
- Prices and costs never change a setup's day counts, honey, water, stores or verdict.
- Raising one setup's cost never moves it up the ranking.
- Of two dripping setups with the same days beyond capacity, that both starve or both don't, one
  whose ceiling collects at least 0.1 kg more is never ranked above the other. This is proved from a
  difference of 0.100001 kg, for ceilings that collect up to 1,000 tonnes. Exactly 0.1 kg is only
  tested.

Of the printed report, just three things are proved:
- A setup's verdict says "not survivable" just when it has a day beyond capacity or starves. It adds
  "starves" just when it starves, and ends in "drips" just when water collects on its ceiling.
  Putting that verdict on the setup's row is only tested.
- The note about the tightest ball comes under the first line just when that ball is wider than a
  side of the hive. Its two figures are only tested.
- A setup gets the note on air just when, on some day, the air that the solver finds is under
  0.02 L/min for each watt. These notes follow any on the ball, in the ranking's order.

These are only tested:
- **The physics** that finds the hive's temperature, airflow and wet surfaces, a loose ball's exact
  packing, the radius, and the share of heat that evaporation takes. In generated hives, all the heat
  and water must be accounted for, the hive must collect no more water than the honey gives off, and
  the outdoor air, the draft and each surface must follow their own laws.
- **Reading the plan,** with each range, default and material, and names that look the same.
- **Reading the record,** with its columns, dates and ranges, and the line of each mistake.
  Generated records, with spaces of every kind around their cells, quoted or not, must read back as
  the days that were written.
- **The record's line** in the report. For generated records, it must give the dates that `--days`
  shows, and the number of days without a humidity.
- **Printing the report,** including its first line, the order of the rows, the honey, the day
  counts, the condensation totals, the humidity and the choice of the coldest day. Whole reports are
  compared with saved ones. In the reports of generated plans, the days must add up, the ball must
  keep to the packing limit, a setup that drips must be below the survivable dry ones, each note
  must be there when it's due, and bees whose air hasn't the oxygen for their heat must get one.
- **Printing the stores,** with Lowest, Left, Short and the date. For generated winters, the table is
  compared with a plain day-by-day count, and what it calls short is fed back in, with and without
  the last 0.01 kg.
- **Printing the total cost,** in the first line and the ranking. Generated winters are run with and
  without prices and costs, and each setup's other figures must stay the same.

A plan is checked as it's read. It's refused unless its figures are in range, its names differ, the
bees fit in the hive at the packing limit, each feed is on one of the record's dates, and there's a
price if there's a cost.

## Changing the program
[SPEC.md](SPEC.md) is the owner's brief, and [NOTES.md](NOTES.md) has the rules that must always
hold. Start reading at `Plan.compare` in src/plan.stet, which solves and ranks the setups, and whose
claims state the main rules. Each module's tests are beside it, and those that run the whole command
are in src/main.tests and src/end_to_end/. These two commands check a change:

    stet prove --thorough
    stet test --thorough --scripts
