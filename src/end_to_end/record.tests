// A weather record, and the line that says what was read of it.
import json
import time { Date }
import server/scenarios { CommandResult, run_command }
import /src/main { with_tool }
import ./helpers {
  DailyWeather, date_of_day, expect_saved_report, record_of, refusal, run_with_record, sample_plan,
  saved_file, with_stores,
}

test "a spreadsheet's record stands in for the tally, and --days goes by date" with scenarios {
  expect_saved_report("leap_day", weather: saved_file("leap_day.csv"), options: "--days")
}

test "a record gives its dates, and the report of a tally with a row for each of its days" (
  days: DailyWeather,
  other_days: DailyWeather,
) with scenarios {
  with_tool(() => {
    from_tally = run_command("-", input: json.encode(sample_plan(days)))
    expect from_tally.exit_code == 0 and from_tally.stderr == ""

    (top, some(tables)) = from_tally.stdout.cut_text("\n\n") else panic("a report has tables")
    span = "{date_of_day(0)} to {date_of_day(days.size - 1)}, {days.size.with_noun("day")}"
    expect run_with_record(json.encode(sample_plan(other_days)), record_of(days))
      == CommandResult { stdout: "{top}\nRecord: {span}.\n\n{tables}" }
  })
}

test "a record with odd spaces gives the report for its own humidity" with scenarios {
  expect_saved_report(
    "odd_spaces",
    source: saved_file("bare_or_lid.json"),
    weather: "\u{a0}date,outdoor_c,humidity_percent\u{a0}\n2027-01-01,2\u{a0},100\n"
      + "2027-01-02\u{2009},4,\u{a0}\n2027-01-03,3,\u{202f}95\n",
  )
}

test "a record with spaces beside its quotes gives its report" with scenarios {
  expect_saved_report(
    "spaced_quotes",
    source: saved_file("bare_or_lid.json"),
    weather: "\"date\" , outdoor_c, \"note, if any\", \"humidity_percent\"\r\n"
      + "2027-01-01, -3.5, \"snow, wind\", 70\r\n"
      + "2027-01-02, \"-12\" , \"6\"\" of snow, \"\"dry\"\", \r\nand more\"\t, \"\" \r\n"
      + " \"2027-01-03\",\u{a0}\"-7\",,\" 85 \" \r\n",
  )
}

test "a mistake in the record is reported with its file and line" with scenarios {
  with_tool(() => {
    gap = "date,outdoor_c\n2026-12-29,-8\n2026-12-30,-14.5\n2027-01-01,-15\n2027-01-02,-11\n"
      + "2027-01-03,-2\n2027-01-04,3\n"
    expect run_with_record(saved_file("leap_day.json"), gap)
      == refusal("winter.csv: line 4: date must be the day after 2026-12-30")
  })
}

test "text after a closing quote is reported with its file and line" with scenarios {
  weather =
    "date, outdoor_c, note\n2027-01-01, -3.5, \"snow,\nwind\" \n2027-01-02, \"-1\" 2, calm\n"
  with_tool(() => {
    expect run_with_record(saved_file("bare_or_lid.json"), weather)
      == refusal("winter.csv: line 4: there's text after a cell's closing quote")
  })
}

test "a record that was cut short shows where it ends" with scenarios {
  source = with_stores(saved_file("bare_or_lid.json"), `{"honey_kg": 0.35}`)
  weather = "date,outdoor_c,humidity_percent\n2026-12-30,-19,80\n2026-12-31,-15,75\n"
    + "2027-01-01,-11,70\n2027-01-02,-1,80"
  expect_saved_report("cut_short", source, weather)
}

test "a day that ditto marks swallow isn't among the record's dates" with scenarios {
  weather = "date,outdoor_c,note\n2027-01-01,-3,snow\n2027-01-02,-3,\"\n2027-01-03,-40,\"\n"
  with_tool(() => {
    expect run_with_record(saved_file("bare_or_lid.json"), weather).stdout.lines()[1]
      == "Record: 2027-01-01 to 2027-01-02, 2 days. Humidity is taken as 80% on 2 days."
  })
}

test "a misnamed humidity column isn't guessed at, but shows as assumed" with scenarios {
  expect_saved_report(
    "misnamed_humidity",
    source: saved_file("bare_or_lid.json"),
    weather: "date,outdoor_c,Humidity_percent\n2027-01-01,2,100\n",
  )
}

// The ways that a row can end after its temperature.
table HumidityCell | text: Str | is_given: Bool {
  left_off         | ""        | false
  empty            | ","       | false
  blank            | ",\u{a0}" | false
  quoted_blank     | ", \" \"" | false
  zero             | ",0"      | true
  eighty           | ",80"     | true
  damp             | ",99.5"   | true
}

type HumidityCells = List<HumidityCell> where 1 <= it.size <= 12

test "any record's report gives the dates that were counted, and the days of assumed humidity" (
  start: Date,
  cells: HumidityCells,
  is_misnamed: Bool,
) with scenarios {
  last = start.plus_days(cells.size - 1) else return  // No record goes past the year 9999.
  dates = start.through(last).map(date => "{date}")
  var weather = "date,outdoor_c,{if is_misnamed { "humidity" } else { "humidity_percent" }}\n"
  for index, cell in cells { weather += "{dates[index]},-5{cell.text}\n,,\n" }

  span = if cells.size == 1 { "1 day" } else { "{cells.size} days" }
  assumed = match cells.count(cell => is_misnamed or not cell.is_given) {
    0 => ""
    1 => " Humidity is taken as 80% on 1 day."
    days => " Humidity is taken as 80% on {days} days."
  }

  with_tool(() => {
    lines = run_with_record(saved_file("leap_day.json"), weather, "--days").stdout.lines()
    expect lines[1..3] == ["Record: {start} to {last}, {span}.{assumed}", ""]

    // The only setup's days come last, under their heading.
    day_table = lines.last_items(cells.size + 1)
    expect day_table.map(line => "{line.trim().cut(' ').0}") == ["Date"] + dates
  })
}
