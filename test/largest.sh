#!/bin/sh
# Compares 100 setups over a year in which every day has its own temperature, from the coldest
# that's allowed to the warmest, and checks the spec's three rules in what's printed.
set -eu

awk 'BEGIN {
  print "{\"colony\": {\"bees\": 30000, \"max_w_per_kg\": 40},"
  print "\"hive\": {\"width_cm\": 37, \"depth_cm\": 46.5, \"height_cm\": 48,"
  print "\"walls\": {\"mm\": 19, \"material\": \"softwood\"}}, \"setups\": ["
  for (i = 0; i < 100; i++) {
    printf "%s{\"name\": \"s%d\", \"entrance_cm2\": 20,", (i ? "," : ""), i
    printf "\"top_vent_cm2\": %d,", i % 4 * 5
    printf "\"walls\": [{\"mm\": %d, \"material\": \"xps\"}],", 1 + int(i / 4) % 5 * 40
    printf "\"ceiling\": [{\"mm\": %d, \"material\": \"xps\"}]}\n", 1 + int(i / 20) * 120
  }
  print "], \"tally\": ["
  for (i = 0; i < 366; i++) {
    printf "%s{\"outdoor_c\": %f, \"days\": 1}\n", (i ? "," : ""), -60 + i * 90 / 365
  }
  print "]}"
}' > plan.json

"$PROGRAM" plan.json --days > out

awk '
  function wrong(what) { print what ": " $0; failed = 1 }

  # A line of the ranking.
  $2 ~ /^s[0-9]+$/ {
    setups++
    if ($4 + $5 + $6 != 366) wrong("the days are miscounted")
    if (/dry ceiling/ && has_dripped) wrong("this is below a setup that drips")
    if (/dry ceiling/) has_dry = 1
    if (/drips/) has_dripped = 1
  }

  # One day. 30,000 bees at two to the cubic centimetre make a ball with a radius of 15.3 cm.
  NF == 13 && $3 ~ /^(loose|tight|beyond)$/ {
    days++
    if ($4 < 15.3) wrong("the ball is too small")
  }

  /NaN|Infinity/ { wrong("a figure is not a number") }

  END {
    print setups " setups, " days " days, dry: " has_dry ", dripping: " has_dripped
    exit failed || setups != 100 || days != 36600 || !has_dry || !has_dripped
  }
' out
