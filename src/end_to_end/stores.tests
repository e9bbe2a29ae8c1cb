// Stores and feeds.
import json
import time { Date }
import server/scenarios { run_command }
import /src/day { Weather }
import /src/main { with_tool }
import /src/plan { PlanWith }
import /src/samples
import /src/stores { Feed, Stores }
import ./helpers {
  DailyWeather, Feeds, Grams, backyard, date_of_day, expect_saved_report, new_year_week,
  one_feed_on, record_of, refusal, run_with_record, sample_plan, saved_file, stores_of, with_stores,
}

test "a feed has to be on one of the record's dates" with scenarios {
  source = saved_file("leap_day.json")
  with_tool(() => {
    for date in ["2026-12-29", "2027-01-04"] {
      expect run_with_record(with_stores(source, one_feed_on(date)), new_year_week).exit_code == 0
    }

    for date in ["2026-12-28", "2027-01-05", "0000-01-01", "9999-12-31"] {
      expect run_with_record(with_stores(source, one_feed_on(date)), new_year_week)
        == refusal("stores.feeds[0].date must be one of the weather record's dates")
    }
  })
}

test "a feed needs a record" with scenarios {
  source = backyard.utf8_lossy()
  with_tool(() => {
    expect run_command("-", input: with_stores(source, one_feed_on("2027-01-01")))
      == refusal("the plan has feeds, which need a weather record")
    expect run_command("-", input: with_stores(source, `{"honey_kg": 9, "feeds": []}`)).exit_code
      == 0
  })
}

test "stores are refused unless each amount is 0 to 500 and each date is real" with scenarios {
  (part, replacement, problem) = each(
    ("9", "0", none),
    ("9", "500", none),
    (": 2", ": 0", none),
    (": 2", ": 500", none),
    ("9", "-0.001", "stores.honey_kg must be 0"),
    ("9", "500.001", "stores.honey_kg must be 0"),
    (": 2", ": -0.001", "stores.feeds[0].honey_kg must be 0"),
    (": 2", ": 500.001", "stores.feeds[0].honey_kg must be 0"),
    (`"honey_kg": 9, `, "", "stores.honey_kg is needed"),
    ("01-01", "02-30", "stores.feeds[0].date must be"),
    ("01-01", "1-1", "stores.feeds[0].date must be"),
  )

  stores = one_feed_on("2027-01-01").replace(part, replacement)
  with_tool(() => {
    run = run_with_record(with_stores(saved_file("leap_day.json"), stores), new_year_week)
    if problem is some(words) {
      expect run.exit_code == 1 and run.stderr.starts_with("huddle: line 7: {words}")
    } else {
      expect run.exit_code == 0
    }
  })
}

test "a dripping setup that lasts the winter is above a dry one that starves" with scenarios {
  expect_saved_report("fed_in_february", weather: saved_file("whole_winter.csv"))
}

test "--days shows what's left until the bees starve, and a later feed is too late" with scenarios {
  expect_saved_report("fed_too_late", weather: new_year_week, options: "--days")
}

test "if every setup starves, the keeper is told how much to feed and by when" with scenarios {
  expect_saved_report("best_if_fed", weather: saved_file("whole_winter.csv"))
}

test "with a tally, the stores are set against the whole season's honey" with scenarios {
  expect_saved_report(each("short_by_tally", "starving_and_freezing"))
}

test "stores add no column to a tally's days" with scenarios {
  with_tool(() => {
    source = with_stores(backyard.utf8_lossy(), `{"honey_kg": 500}`)
    (_, days) = run_command("- --days", input: source).stdout.cut_text("Each day with")
    expect days is not none
      and days == run_command("plan.json --days").stdout.cut_text("Each day with").1
  })
}

// The cells after the name in the Stores table, for the setup "bare".
fn stores_cells(days: DailyWeather, stores: Stores) -> List<Text> {
  run = run_with_record(
    json.encode(PlanWith { ..sample_plan(days), stores, first_date: date_of_day(0) }),
    record_of(days),
  )
  (_, some(rows)) = run.stdout.cut_text("Runs out\n") else panic("the report has stores")
  row = rows.lines().first_where(line => line.starts_with("bare")) else panic("bare has a row")
  row.words().map(cell => "{cell}")[1..]
}

// Walks through the days in plain kilograms, with none of the ledger's code.
test "the stores that are printed match a day-by-day count" (
  days: DailyWeather,
  start: Grams,
  feeds: Feeds,
) with scenarios {
  stores = stores_of(days, start, feeds)
  var left: F64 = stores.honey_kg, lowest = F64.infinity(), runs_out = "never"
  for index, (outdoor_c, humidity_percent) in days {
    for feed in stores.feeds {
      if feed.date == date_of_day(index) { left += feed.honey_kg }
    }

    day = samples.wintering_with(samples.bare).solve(Weather { outdoor_c, humidity_percent })
    left -= day.cluster.heat_w * 86_400.0 / 12.7e6
    lowest = min(lowest, left)
    if left < 0.0 and runs_out == "never" { runs_out = "{date_of_day(index)}" }
  }

  expected: List<Text> = if runs_out == "never" {
    [lowest.to_fixed(2), left.to_fixed(2), "0.00", runs_out]
  } else {
    ["-", "-", ((-lowest * 100.0).ceil() / 100.0).to_fixed(2), runs_out]
  }

  with_tool(() => expect stores_cells(days, stores) == expected)
}

test "feeding what's printed as short, by the date that's printed, is just enough" (
  days: DailyWeather,
  start: Grams,
  feeds: Feeds,
) with scenarios {
  stores = stores_of(days, start, feeds)
  with_tool(() => {
    cells = stores_cells(days, stores)
    if cells[3] == "never" { return }
    short_kg = cells[2].to_float() else panic("a shortfall is a number")
    for date in [date_of_day(0), Date.parse(cells[3]) else panic("that's a date")] {
      for less_kg in [0.0, 0.01] {
        fed = Stores {
          ..stores,
          feeds: stores.feeds + [Feed { date, honey_kg: short_kg - less_kg }],
        }

        expect (stores_cells(days, fed)[3] == "never") == (less_kg == 0.0)
      }
    }
  })
}
