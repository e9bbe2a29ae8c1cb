// What the tests that run the real main have in common.
import json
import time { Date }
import server/scenarios { CommandResult, run_command, write_file }
import /src/cluster { Colony }
import /src/day { OutdoorTemperature, Percent }
import /src/hive { Setup }
import /src/main { with_tool }
import /src/plan { Plan, PlanWith }
import /src/samples
import /src/season { TallyRow }
import /src/stores { Feed, Stores }

pub const backyard: [u8] = embed "../../examples/backyard.json"
const golden = embed "../../test/golden/"
const examples = embed "../../examples/"

// A file in test/golden/ or examples/.
pub fn saved_file(name: Str) -> Text {
  found =
    golden.first_where(file => file.0 == name) else examples.first_where(file => file.0 == name)
  (_, contents) = found else panic("the file is saved")
  contents.utf8_lossy()
}

// Runs the example plan from standard input, with a part of it replaced.
pub fn run_changed(part: Str, replacement: Str) -> CommandResult {
  run_command("-", input: backyard.utf8_lossy().replace(part, replacement))
}

// Runs a plan from standard input, with a weather record. It has to be called in `with_tool`.
pub fn run_with_record(source: Str, weather: Str, options: Str = "") -> CommandResult {
  write_file("winter.csv", weather)
  run_command("- --weather winter.csv {options}", input: source)
}

// Runs a plan, and compares all that's printed with the saved NAME.txt. The plan is NAME.json,
// unless `source` gives another.
pub fn expect_saved_report(
  name: Str,
  source: Str? = none,
  weather: Str? = none,
  options: Str = "",
) {
  written: Text = if source is some(given) { given } else { saved_file("{name}.json") }
  with_tool(() => {
    run = match weather {
      none => run_command("- {options}", input: written)
      some(csv) => run_with_record(written, csv, options)
    }

    expect run == CommandResult { stdout: saved_file("{name}.txt") }
  })
}

pub fn refusal(message: Str) -> CommandResult {
  CommandResult { exit_code: 1, stderr: "huddle: {message}\n" }
}

pub const new_year_week = "date,outdoor_c\n2026-12-29,-8\n2026-12-30,-14.5\n2026-12-31,-19\n"
  + "2027-01-01,-15\n2027-01-02,-11\n2027-01-03,-2\n2027-01-04,3\n"

// A plan of one line, with a bare hive and no tally. `more` goes after its last field.
pub fn bare_plan(bees: Int, more: Str = "") -> Text {
  "\{\"colony\": \{\"bees\": {bees}}, \"hive\": {json.encode(samples.two_deeps)}, "
    + "\"setups\": [{json.encode(samples.bare)}]{more}}"
}

pub fn with_stores(source: Str, stores: Str) -> Text {
  source.replace(`"setups"`, "\"stores\": {stores}, \"setups\"")
}

pub fn one_feed_on(date: Str) -> Text {
  `{"honey_kg": 9, "feeds": [{"date": "DATE", "honey_kg": 2}]}`.replace("DATE", date)
}

// The example plan, with a cost for each setup that has a small entrance.
pub fn with_cost(cost: Str) -> Text {
  backyard.utf8_lossy().replace(`"entrance_cm2": 10,`, "\"entrance_cm2\": 10, \"cost\": {cost},")
}

pub fn with_price(source: Str, price: Str) -> Text {
  source.replace(`"tally"`, "\"honey_price_per_kg\": {price}, \"tally\"")
}

// The temperature and the humidity of each day of a short winter.
pub type DailyWeather = List<(OutdoorTemperature, Percent)> where 1 <= it.size <= 12

pub fn date_of_day(index: Int) -> Date {
  Date { year: 2027, month: 12, day: 27 }.plus_days(index) else panic("a season is short")
}

pub fn record_of(days: DailyWeather) -> Text {
  var text = "date,outdoor_c,humidity_percent\n"
  for index, (outdoor_c, percent) in days { text += "{date_of_day(index)},{outdoor_c},{percent}\n" }
  text
}

pub fn sample_plan(days: DailyWeather) -> Plan {
  tally = days.map(((outdoor_c, humidity_percent)) => {
    TallyRow { outdoor_c, days: 1, humidity_percent }
  })

  setups: List<Setup> = [samples.bare, samples.foam_lid]
  PlanWith { colony: Colony { bees: 15_000 }, hive: samples.two_deeps, setups, tally }
}

// A day burns 45 to 225 g, so these are about as likely to be too little as enough.
pub type Grams = Int where 0 <= it <= 400
pub type Feeds = List<(u8, Grams)> where it.size <= 4

pub fn stores_of(days: DailyWeather, start: Grams, feeds: Feeds) -> Stores {
  Stores {
    honey_kg: F64(start) / 1000.0,
    feeds: feeds.map(((day, grams)) => {
      Feed { date: date_of_day(Int(day) % days.size), honey_kg: F64(grams) / 1000.0 }
    }),
  }
}
