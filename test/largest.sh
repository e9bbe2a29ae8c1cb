#!/bin/sh
# Compares 100 setups over a year in which every day has its own temperature, from the coldest
# that's allowed to the warmest, and checks the spec's three rules in what's printed. It then does
# the same year from a record, with stores and 10,000 feeds, and again with a price and costs.
set -eu

awk 'BEGIN {
  print "{\"colony\": {\"bees\": 30000, \"max_w_per_kg\": 40},"
  print "\"hive\": {\"width_cm\": 37, \"depth_cm\": 46.5, \"height_cm\": 48,"
  print "\"walls\": {\"mm\": 19, \"material\": \"softwood\"}}, \"setups\": ["
  for (i = 0; i < 100; i++) {
    printf "%s{\"name\": \"s%d\", \"entrance_cm2\": 20,", (i ? "," : ""), i
    printf "\"top_vent_cm2\": %d,", i % 4 * 5
    printf "\"walls\": [{\"mm\": %d, \"material\": \"xps\"}],", 1 + int(i / 4) % 5 * 40
    printf "\"ceiling\": [{\"mm\": %d, \"material\": \"xps\"}]}\n", 1 + int(i / 20) * 120
  }
  print "], \"tally\": ["
  for (i = 0; i < 366; i++) {
    printf "%s{\"outdoor_c\": %f, \"days\": 1}\n", (i ? "," : ""), -60 + i * 90 / 365
  }
  print "]}"
}' > plan.json

"$PROGRAM" plan.json --days > out

awk '
  function wrong(what) { print what ": " $0; failed = 1 }

  # A line of the ranking.
  $2 ~ /^s[0-9]+$/ {
    setups++
    if ($4 + $5 + $6 != 366) wrong("the days are miscounted")
    if (/dry ceiling/ && has_dripped) wrong("this is below a setup that drips")
    if (/dry ceiling/) has_dry = 1
    if (/drips/) has_dripped = 1
  }

  # One day. 30,000 bees at two to the cubic centimetre make a ball with a radius of 15.3 cm.
  NF == 13 && $3 ~ /^(loose|tight|beyond)$/ {
    days++
    if ($4 < 15.3) wrong("the ball is too small")
  }

  /NaN|Infinity/ { wrong("a figure is not a number") }

  END {
    print setups " setups, " days " days, dry: " has_dry ", dripping: " has_dripped
    exit failed || setups != 100 || days != 36600 || !has_dry || !has_dripped
  }
' out

awk 'BEGIN {
  split("31 29 31 30 31 30 31 31 30 31 30 31", days_in)
  print "date,outdoor_c"
  for (month = 1; month <= 12; month++) for (day = 1; day <= days_in[month]; day++) {
    printf "2028-%02d-%02d,%f\n", month, day, -60 + i++ * 90 / 365
  }
}' > year.csv

{
  awk -F, 'NR > 1 { dates[NR - 2] = $1 } END {
    print "{\"stores\": {\"honey_kg\": 10, \"feeds\": ["
    for (i = 0; i < 10000; i++) {
      printf "%s{\"date\": \"%s\", \"honey_kg\": 0.003}\n", (i ? "," : ""), dates[i * 7 % 366]
    }
    print "]},"
  }' year.csv
  sed '1s/^{//' plan.json
} > fed.json

"$PROGRAM" fed.json --weather year.csv --days > fed
grep -qxF 'Record: 2028-01-01 to 2028-12-31, 366 days. Humidity is taken as 80% on 366 days.' fed

# Each setup's honey, day counts and water, whatever its rank.
totals() {
  awk '$2 ~ /^s[0-9]+$/ { print $2, $3, $4, $5, $6 } / kg in / { $1 = $1; print }' "$1" | sort
}

totals out > tally_totals
totals fed | diff tally_totals -

awk '
  function wrong(what) { print what ": " $0; failed = 1 }

  $2 ~ /^s[0-9]+$/ {
    if (/starves/) starving++
    if (!/not survivable/ && starving) wrong("this is below a setup that starves")
    if (!/not survivable/) surviving++
  }

  $1 ~ /^s[0-9]+$/ && $5 ~ /^2028-/ { running_out++ }
  NF == 14 && $1 ~ /^2028-/ { days++ }

  END {
    print surviving " survive, " starving " starve, " days " days"
    exit failed || !surviving || !starving || running_out != starving || days != 36600
  }
' fed

# The price is the highest that's allowed, and the costs run up to nearly that.
awk '
  NR == 1 { sub(/^\{/, "{\"honey_price_per_kg\": 1000000, ") }
  /"name"/ { sub(/"name"/, "\"cost\": " i++ * 37 % 100 * 10101 ", \"name\"") }
  { print }
' fed.json > priced.json

"$PROGRAM" priced.json --weather year.csv --days > priced

# All that follows the advice, in no order, and without the ranks or the column that's named.
figures() {
  awk -v column="$2" '
    NR == 1 || /Beyond capacity/ { next }
    $2 ~ /^s[0-9]+$/ { $1 = ""; if (column) $column = ""; $0 = $0 }
    { $1 = $1; print }
  ' "$1" | sort
}

figures fed 0 > unpriced_figures
figures priced 4 | diff unpriced_figures -

awk '
  function wrong(what) { print what ": " $0; failed = 1 }

  $2 ~ /^s[0-9]+$/ && /dry ceiling/ {
    if (++dry != $1) wrong("this is below a setup that drips or is not survivable")
    if ($4 < total) wrong("this is below a dearer setup")
    total = $4
  }

  END {
    print dry " dry setups go by cost"
    exit failed || dry < 2
  }
' priced

# With every hive all but shut, each setup is noted, in the ranking's order.
sed 's/"entrance_cm2": 20,"top_vent_cm2": [0-9]*/"entrance_cm2": 0.5/' priced.json > shut.json
"$PROGRAM" shut.json --weather year.csv > shut

awk '$1 ~ /^[0-9]+$/ { print "Note: " $2 " lets in too little air. Real bees may suffocate." }' \
  shut > due
sed -n 2,101p shut | diff due -
