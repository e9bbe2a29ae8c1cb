// The advice, the ranking without a price, and the tables of days.
import server/scenarios { CommandResult, run_command }
import /src/main { with_tool }
import /src/samples { lines_of }
import ./helpers { backyard, expect_saved_report, run_changed, saved_file }

test "the example gives its report" with scenarios {
  with_tool(() => {
    expect run_command("plan.json") == CommandResult { stdout: saved_file("backyard.txt") }
  })
}

// This plan gives every field, none at its default, and uses every material. It has a fanned day, a
// row that never came and a tie for the coldest day. Its figures were checked against a separate
// calculation, by plain bisection.
test "every figure that the keeper gives reaches the report" with scenarios {
  expect_saved_report("own_figures", options: "--days")
}

test "nothing is recommended to a colony that no setup can save" with scenarios {
  with_tool(() => {
    output = run_changed("15000", "1500").stdout
    expect output.starts_with("No setup is survivable")
    expect output.count("not survivable") == 6
  })
}

test "the keeper is warned when the best setup drips" with scenarios {
  with_tool(() => {
    output = run_changed(`"ceiling"`, `"floor"`).stdout
    expect output.starts_with("Best: bare, wide open.")
    expect output.contains("but every survivable setup drips")
  })
}

test "one report can have all six verdicts" with scenarios { expect_saved_report("every_verdict") }

test "a trace on the ceiling beats a soaking, though it costs more honey" with scenarios {
  expect_saved_report("trace_or_soaking")
}

test "honey decides only between ceilings in the same step of 0.1 kg" with scenarios {
  expect_saved_report("water_steps")
}

test "freezing fog doesn't make a foam lid over a mesh floor drip" with scenarios {
  expect_saved_report("freezing_fog", options: "--days")
}

test "setups that die in deep cold go by ceiling water, and the air adds no frost" with scenarios {
  expect_saved_report("dripping_and_dying")
}

test "--days adds each setup's days, warmest first, without those that never came" with scenarios {
  with_tool(() => {
    expect run_command("plan.json --days").stdout.starts_with(saved_file("backyard.txt"))

    (hive_and_setups, _) = backyard.cut_bytes(`"tally"`)
    tally = `"tally": [{"outdoor_c": -10, "days": 3}, {"outdoor_c": -50, "days": 0},`
      + `{"outdoor_c": 10, "days": 2}]}`
    output = run_command("- --days", input: hive_and_setups.utf8_lossy() + tally).stdout
    expect output.contains("Coldest day, -10.0 °C")
    expect output.count("Each day with") == 6

    (_, some(bare)) = output.cut_text("Each day with bare\n") else panic("bare has a table")
    lines = lines_of(bare)
    expect lines[1] == "10.0 2 loose 17.2 35% 13.1 89% 1.6 6.6 45 dry 19.3 4.6"
    expect lines[2] == "-10.0 3 tight 12.1 100% -3.3 79% 1.6 14.2 96 7.5 49.0 5.5"
    expect lines[3..5] == ["", "Each day with foam walls"]
  })
}

test "a hive that's swept by outdoor air shows the outdoor humidity" with scenarios {
  with_tool(() => {
    gale = """
      \{
        "colony": \{"bees": 15000},
        "hive": \{"width_cm": 37, "depth_cm": 46.5, "height_cm": 48, "wind_m_s": 30,
          "walls": \{"mm": 19, "material": "softwood"}},
        "setups": [\{"name": "open", "entrance_cm2": 2000, "top_vent_cm2": 2000}],
        "tally": [\{"outdoor_c": 20, "days": 1, "humidity_percent": 50}]
      }
      """

    lines = run_command("-", input: gale).stdout.lines()
    expect lines[lines.size - 1].words().list()[4..6] == ["20.0", "50%"]
  })
}

test "a fanned day is shown by its date, beside the stores and the price" with scenarios {
  weather = "date,outdoor_c\n2027-03-30,-9\n2027-03-31,2\n2027-04-01,14\n2027-04-02,30\n"
  expect_saved_report("fanned_day", weather: weather, options: "--days")
}
