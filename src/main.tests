// These tests run the real main on a simulated machine.
import json
import time { Date }
import server/scenarios { CommandResult, run_command, start_command, write_file }
import ./day { Weather }
import ./hive { Setup }
import ./money { Money }
import ./plan { PlanWith }
import ./samples { lines_of }
import ./stores { Feed, Stores }
import ./end_to_end/helpers {
  DailyWeather, Feeds, Grams, backyard, date_of_day, expect_saved_report, golden_file,
  new_year_week, one_feed_on, record_of, refusal, run_with_record, sample_plan, stores_of,
  with_cost, with_price, with_stores,
}

// Runs the scene on a simulated machine, which has the real main and the example as plan.json.
pub fn with_tool(scene: fn()) {
  scenarios.run(main, autostart: false, files: [("plan.json", backyard.utf8_lossy())], scene)
}

test "a missing file or operand exits with 2" with scenarios {
  with_tool(() => {
    expect run_command("x")
      == CommandResult { exit_code: 2, stderr: "huddle: \"x\": no such file or folder\n" }
    expect run_command("").exit_code == 2
  })
}

test "a closed pipe ends it quietly with 141" with scenarios {
  with_tool(() => {
    tool = start_command("-")
    tool.close_output()
    tool.type_text(backyard.utf8_lossy())
    tool.close_input()
    expect tool.wait_for_exit(1s) == 141
    expect tool.stderr() == ""
  })
}

test "a record that can't be read exits with 2" with scenarios {
  with_tool(() => {
    expect run_command("plan.json --weather x")
      == CommandResult { exit_code: 2, stderr: "huddle: \"x\": no such file or folder\n" }
  })
}

test "a second --weather is a wrong command line, however it's written" with scenarios {
  first = each("--weather december.csv", "--weather=december.csv")
  second = each("--weather january.csv", "--weather=january.csv", first, "--weather missing.csv")
  command_line = each(
    "plan.json {first} {second}",
    "{first} plan.json --days {second}",
    "{first} {second} {second} plan.json",
  )

  with_tool(() => {
    write_file("december.csv", "date,outdoor_c\n2026-12-29,-8\n2026-12-30,-14.5\n2026-12-31,-19\n")
    write_file("january.csv", "date,outdoor_c\n2027-01-01,-15\n2027-01-02,-11\n")
    expect run_command(command_line)
      == CommandResult { exit_code: 2, stderr: "huddle: --weather was given twice (see --help)\n" }
  })
}

test "a second --days drops nothing, and is allowed" with scenarios {
  with_tool(() => expect run_command("plan.json --days --days") == run_command("plan.json --days"))
}

test "a feed has to be on one of the record's dates" with scenarios {
  source = golden_file("leap_day.json")
  with_tool(() => {
    for date in ["2026-12-29", "2027-01-04"] {
      expect run_with_record(with_stores(source, one_feed_on(date)), new_year_week).exit_code == 0
    }

    for date in ["2026-12-28", "2027-01-05", "0000-01-01", "9999-12-31"] {
      expect run_with_record(with_stores(source, one_feed_on(date)), new_year_week)
        == refusal("stores.feeds[0].date must be one of the weather record's dates")
    }
  })
}

test "a feed needs a record" with scenarios {
  source = backyard.utf8_lossy()
  with_tool(() => {
    expect run_command("-", input: with_stores(source, one_feed_on("2027-01-01")))
      == refusal("the plan has feeds, which need a weather record")
    expect run_command("-", input: with_stores(source, `{"honey_kg": 9, "feeds": []}`)).exit_code
      == 0
  })
}

test "stores are refused unless each amount is 0 to 500 and each date is real" with scenarios {
  (part, replacement, problem) = each(
    ("9", "0", none),
    ("9", "500", none),
    (": 2", ": 0", none),
    (": 2", ": 500", none),
    ("9", "-0.001", "stores.honey_kg must be 0"),
    ("9", "500.001", "stores.honey_kg must be 0"),
    (": 2", ": -0.001", "stores.feeds[0].honey_kg must be 0"),
    (": 2", ": 500.001", "stores.feeds[0].honey_kg must be 0"),
    (`"honey_kg": 9, `, "", "stores.honey_kg is needed"),
    ("01-01", "02-30", "stores.feeds[0].date must be"),
    ("01-01", "1-1", "stores.feeds[0].date must be"),
  )

  stores = one_feed_on("2027-01-01").replace(part, replacement)
  with_tool(() => {
    run = run_with_record(with_stores(golden_file("leap_day.json"), stores), new_year_week)
    if problem is some(words) {
      expect run.exit_code == 1 and run.stderr.starts_with("huddle: line 7: {words}")
    } else {
      expect run.exit_code == 0
    }
  })
}

test "a dripping setup that lasts the winter is above a dry one that starves" with scenarios {
  expect_saved_report("fed_in_february", weather: golden_file("whole_winter.csv"))
}

test "--days shows what's left until the bees starve, and a later feed is too late" with scenarios {
  expect_saved_report("fed_too_late", weather: new_year_week, options: "--days")
}

test "if every setup starves, the keeper is told how much to feed and by when" with scenarios {
  expect_saved_report("best_if_fed", weather: golden_file("whole_winter.csv"))
}

test "with a tally, the stores are set against the whole season's honey" with scenarios {
  expect_saved_report(each("short_by_tally", "starving_and_freezing"))
}

test "stores add no column to a tally's days" with scenarios {
  with_tool(() => {
    source = with_stores(backyard.utf8_lossy(), `{"honey_kg": 500}`)
    (_, days) = run_command("- --days", input: source).stdout.cut_text("Each day with")
    expect days is not none
      and days == run_command("plan.json --days").stdout.cut_text("Each day with").1
  })
}

// The cells after the name in the Stores table, for the setup "bare".
fn stores_cells(days: DailyWeather, stores: Stores) -> List<Text> {
  run = run_with_record(
    json.encode(PlanWith { ..sample_plan(days), stores, first_date: date_of_day(0) }),
    record_of(days),
  )
  (_, some(rows)) = run.stdout.cut_text("Runs out\n") else panic("the report has stores")
  row = rows.lines().first_where(line => line.starts_with("bare")) else panic("bare has a row")
  row.words().map(cell => "{cell}")[1..]
}

// Walks through the days in plain kilograms, with none of the ledger's code.
test "the stores that are printed match a day-by-day count" (
  days: DailyWeather,
  start: Grams,
  feeds: Feeds,
) with scenarios {
  stores = stores_of(days, start, feeds)
  var left: F64 = stores.honey_kg, lowest = F64.infinity(), runs_out = "never"
  for index, (outdoor_c, humidity_percent) in days {
    for feed in stores.feeds {
      if feed.date == date_of_day(index) { left += feed.honey_kg }
    }

    day = samples.wintering_with(samples.bare).solve(Weather { outdoor_c, humidity_percent })
    left -= day.cluster.heat_w * 86_400.0 / 12.7e6
    lowest = min(lowest, left)
    if left < 0.0 and runs_out == "never" { runs_out = "{date_of_day(index)}" }
  }

  expected: List<Text> = if runs_out == "never" {
    [lowest.to_fixed(2), left.to_fixed(2), "0.00", runs_out]
  } else {
    ["-", "-", ((-lowest * 100.0).ceil() / 100.0).to_fixed(2), runs_out]
  }

  with_tool(() => expect stores_cells(days, stores) == expected)
}

test "feeding what's printed as short, by the date that's printed, is just enough" (
  days: DailyWeather,
  start: Grams,
  feeds: Feeds,
) with scenarios {
  stores = stores_of(days, start, feeds)
  with_tool(() => {
    cells = stores_cells(days, stores)
    if cells[3] == "never" { return }
    short_kg = cells[2].to_float() else panic("a shortfall is a number")
    for date in [date_of_day(0), Date.parse(cells[3]) else panic("that's a date")] {
      for less_kg in [0.0, 0.01] {
        fed = Stores {
          ..stores,
          feeds: stores.feeds + [Feed { date, honey_kg: short_kg - less_kg }],
        }

        expect (stores_cells(days, fed)[3] == "never") == (less_kg == 0.0)
      }
    }
  })
}

test "a cost needs a price, even a cost of 0, with a tally or a record" with scenarios {
  source = with_cost(each("0", "6"))
  with_tool(() => {
    refused = refusal("the plan has a cost, which needs a honey_price_per_kg")
    expect run_command("-", input: source) == refused
    expect run_with_record(source, new_year_week) == refused
    expect run_with_record(with_price(source, "0"), new_year_week).exit_code == 0
  })
}

test "a cost or a price that's out of range is reported by its line" with scenarios {
  with_tool(() => {
    expect run_command("-", input: with_price(with_cost("-1"), "8"))
      == refusal("line 10: setups[2].cost must be 0.0 to 1000000.0")
    expect run_with_record(with_price(with_cost("6"), "1000001"), new_year_week)
      == refusal("line 21: honey_price_per_kg must be 0.0 to 1000000.0")
  })
}

test "a price adds the total to the advice and the ranking, and to no other table" with scenarios {
  expect_saved_report("dear_honey", options: "--days")
}

test "setups that starve show their totals, but don't go by them" with scenarios {
  expect_saved_report("priced_and_starving")
}

test "a lid that costs less in all beats a box that saves honey" with scenarios {
  expect_saved_report("lid_is_cheapest")
}

test "totals that print the same go by honey and then the plan, at a price of 0" with scenarios {
  expect_saved_report("tied_totals")
}

test "the cheapest setup is last if it starves, and every table follows" with scenarios {
  expect_saved_report("cheapest_starves", weather: new_year_week)
}

test "setups that cost nothing but drip stay below dry ones, and below drier ones" with scenarios {
  with_tool(() => {
    lines = lines_of(run_command("-", input: with_price(with_cost("500"), "8")).stdout)
    expect lines[3..9] == [
      "1 foam box 8.05 564.38 75 76 0 dry ceiling",
      "2 foam box, top vent 9.00 571.99 75 76 0 dry ceiling",
      "3 foam lid 9.99 579.91 75 76 0 dry ceiling",
      "4 bare, wide open 12.96 103.66 37 114 0 drips",
      "5 bare 10.60 84.81 37 114 0 drips",
      "6 foam walls 8.59 568.72 75 76 0 drips",
    ]
  })
}

// The words of each line after the advice, without ranks or totals, in no particular order.
fn figures_in(report: Str) -> List<Text> {
  var lines = report.replace("Total cost", "").lines()[1..].map(line => line.words().list())
  for edit words in lines {
    if words is ["1" | "2", ..] {
      if report.contains("Total cost") { _ = words.remove(3) }
      _ = words.remove(0)
    }
  }

  lines.map(words => words.join(" ")).sorted()
}

test "prices and costs change no other figure or verdict" (
  days: DailyWeather,
  start: Grams,
  feeds: Feeds,
  money: [Money; 3],
) with scenarios {
  setups: List<Setup> = [samples.bare, Setup { ..samples.foam_lid, name: "lid" }]
  stores = stores_of(days, start, feeds)
  unpriced = PlanWith { ..sample_plan(days), setups, stores, first_date: date_of_day(0) }
  priced = PlanWith {
    ..unpriced,
    setups: List.filled_by(2, i => Setup { ..setups[i], cost: money[i] }),
    honey_price_per_kg: money[2],
  }

  with_tool(() => {
    reports = [unpriced, priced].map(written => {
      run_with_record(json.encode(written), record_of(days), "--days").stdout
    })

    expect reports[1].contains("Total cost")
    expect figures_in(reports[1]) == figures_in(reports[0])
  })
}

test "a cheap setup is held below a dear one whose ceiling is much drier" with scenarios {
  expect_saved_report("held_down")
}

test "a setup that's held down loses a tie that it would have won" with scenarios {
  expect_saved_report("lost_tie")
}
