// Mistakes in the plan. Those in its stores and prices are tested with those topics.
import server/scenarios { run_command }
import /src/main { with_tool }
import ./helpers {
  backyard, bare_plan, new_year_week, one_feed_on, refusal, run_changed, run_with_record,
  saved_file, with_cost, with_stores,
}

test "a mistake in the plan is reported with its line, and nothing is compared" with scenarios {
  with_tool(() => {
    expect run_changed("15000", "1") == refusal("line 2: colony.bees must be 100 to 200000")
    expect run_changed(`"walls": [`, `"wals": [`)
      == refusal("line 11: wals isn't allowed here. Did you mean walls? (at setups[3].wals)")
    expect run_changed(`"days": 5 }`, `"days": 5`)
      == refusal("the plan must be JSON, but has a syntax error at line 29, column 5")
  })
}

test "a field with an empty name is reported by its line" with scenarios {
  with_tool(() => {
    expect run_command("-", input: "\{\n\"\":1}")
      == refusal("line 2: the name at column 1 isn't allowed here")
  })
}

test "a name that would print like another setup's is refused" with scenarios {
  with_tool(() => {
    expect run_changed(`"foam box"`, `"bare "`)
      == refusal("line 7: setups can't have two names that look the same")
  })
}

test "a plan needs a tally unless there's a record" with scenarios {
  with_tool(() => {
    expect run_command("-", input: saved_file("leap_day.json"))
      == refusal("line 1: tally is needed")
  })
}

test "a tally that's missing or null is a mistake just when there's no record" with scenarios {
  (tally, message) = each(("", "tally is needed"), (`, "tally": null`, "tally is null"))
  with_tool(() => {
    expect run_command("-", input: bare_plan(each(15_000, 165_169), tally))
      == refusal("line 1: {message}")
    expect run_with_record(bare_plan(15_000, tally), new_year_week).exit_code == 0
  })
}

test "a tally that's beside a record has to be one season long" with scenarios {
  tally = `, "tally": [{"outdoor_c": 0, "days": 200}, {"outdoor_c": -5, "days": 167}]`
  with_tool(() => {
    expect run_with_record(bare_plan(15_000, tally), new_year_week)
      == refusal("line 1: tally must add up to between 1 and 366 days")
  })
}

test "the bees have to fit in the hive with a record too" with scenarios {
  with_tool(() => {
    expect run_with_record(bare_plan(165_169), new_year_week)
      == refusal("the plan has more bees than fit in the hive at tightest_bees_per_cm3")
  })
}

test "a mistake in the plan is refused in the same words with a record" with scenarios {
  (part, replacement) = each(
    ("15000", "1"),
    ("15000", "200000"),
    (`"days": 5`, `"days": 366`),
    (`"tally"`, `"first_date": "2027-01-01", "tally"`),
  )

  with_tool(() => {
    source = backyard.utf8_lossy().replace(part, replacement)
    refused = run_command("-", input: source)
    expect refused.exit_code == 1
    expect run_with_record(source, saved_file("leap_day.csv")) == refused
  })
}

test "a feed without a record is reported before a cost without a price" with scenarios {
  source = with_stores(with_cost("6"), one_feed_on("2027-02-01"))
  with_tool(() => {
    expect run_command("-", input: source)
      == refusal("the plan has feeds, which need a weather record")
    expect run_with_record(source, new_year_week)
      == refusal("the plan has a cost, which needs a honey_price_per_kg")
  })
}

test "if the record and the plan both have a mistake, the record's is reported" with scenarios {
  with_tool(() => {
    expect run_with_record(bare_plan(1), new_year_week.replace("2026-12-31,-19\n", ""))
      == refusal("winter.csv: line 4: date must be the day after 2026-12-30")
  })
}
