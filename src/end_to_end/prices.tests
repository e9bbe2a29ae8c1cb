// The price of honey, and the setups' costs.
import json
import server/scenarios { run_command }
import /src/hive { Setup }
import /src/main { with_tool }
import /src/money { Money }
import /src/plan { PlanWith }
import /src/samples { lines_of }
import ./helpers {
  DailyWeather, Feeds, Grams, date_of_day, expect_saved_report, new_year_week, record_of, refusal,
  run_with_record, sample_plan, saved_file, stores_of, with_cost, with_price,
}

test "a cost needs a price, even a cost of 0, with a tally or a record" with scenarios {
  source = with_cost(each("0", "6"))
  with_tool(() => {
    refused = refusal("the plan has a cost, which needs a honey_price_per_kg")
    expect run_command("-", input: source) == refused
    expect run_with_record(source, new_year_week) == refused
    expect run_with_record(with_price(source, "0"), new_year_week).exit_code == 0
  })
}

test "a cost or a price that's out of range is reported by its line" with scenarios {
  with_tool(() => {
    expect run_command("-", input: with_price(with_cost("-1"), "8"))
      == refusal("line 10: setups[2].cost must be 0.0 to 1000000.0")
    expect run_with_record(with_price(with_cost("6"), "1000001"), new_year_week)
      == refusal("line 21: honey_price_per_kg must be 0.0 to 1000000.0")
  })
}

test "a price adds the total to the advice and the ranking, and to no other table" with scenarios {
  expect_saved_report("dear_honey", options: "--days")
}

test "setups that starve show their totals, but don't go by them" with scenarios {
  expect_saved_report("priced_and_starving")
}

test "a lid that costs less in all beats a box that saves honey" with scenarios {
  expect_saved_report("prices")
}

test "totals that print the same go by honey and then the plan, at a price of 0" with scenarios {
  expect_saved_report("tied_totals")
}

test "the cheapest setup is last if it starves, and every table follows" with scenarios {
  expect_saved_report("cheapest_starves", weather: new_year_week)
}

test "setups that cost nothing but drip stay below dry ones, and below drier ones" with scenarios {
  with_tool(() => {
    lines = lines_of(run_command("-", input: with_price(with_cost("500"), "8")).stdout)
    expect lines[3..9] == [
      "1 foam box 8.05 564.38 75 76 0 dry ceiling",
      "2 foam box, top vent 9.00 571.99 75 76 0 dry ceiling",
      "3 foam lid 9.99 579.91 75 76 0 dry ceiling",
      "4 bare, wide open 12.96 103.66 37 114 0 drips",
      "5 bare 10.60 84.81 37 114 0 drips",
      "6 foam walls 8.59 568.72 75 76 0 drips",
    ]
  })
}

test "a cheap setup is held below a dear one whose ceiling is much drier" with scenarios {
  expect_saved_report("vents")
}

test "without the setup that holds it down, the cheap one passes the other" with scenarios {
  written = plan.read(saved_file("vents.json"))
  with_tool(() => {
    source = json.encode(PlanWith { ..written, setups: copy written.setups[..2] })
    expect run_command("-", input: source).stdout.starts_with("Best: vent 30.")
  })
}

test "a setup that's held down loses a tie that it would have won" with scenarios {
  expect_saved_report("lost_tie")
}

// The words of each line after the advice, without ranks or totals, in no particular order.
fn figures_in(report: Str) -> List<Text> {
  var lines = report.replace("Total cost", "").lines()[1..].map(line => line.words().list())
  for edit words in lines {
    if words is ["1" | "2", ..] {
      if report.contains("Total cost") { _ = words.remove(3) }
      _ = words.remove(0)
    }
  }

  lines.map(words => words.join(" ")).sorted()
}

test "prices and costs change no other figure or verdict" (
  days: DailyWeather,
  start: Grams,
  feeds: Feeds,
  money: [Money; 3],
) with scenarios {
  setups: List<Setup> = [samples.bare, Setup { ..samples.foam_lid, name: "lid" }]
  stores = stores_of(days, start, feeds)
  unpriced = PlanWith { ..sample_plan(days), setups, stores, first_date: date_of_day(0) }
  priced = PlanWith {
    ..unpriced,
    setups: List.filled_by(2, i => Setup { ..setups[i], cost: money[i] }),
    honey_price_per_kg: money[2],
  }

  with_tool(() => {
    reports = [unpriced, priced].map(written => {
      run_with_record(json.encode(written), record_of(days), "--days").stdout
    })

    expect reports[1].contains("Total cost")
    expect figures_in(reports[1]) == figures_in(reports[0])
  })
}
