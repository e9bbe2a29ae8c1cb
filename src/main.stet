// huddle PLAN [--weather FILE] [--days]
//
// Reads a keeper's plan, and prints how each of its setups would get through the winter.
import cli
import io
import system
import ./day_tables
import ./plan { Plan }
import ./record { Record }
import ./report

// Compares hive wraps and vents by the honey that a winter cluster burns, and by where water
// collects. PLAN is a JSON file with a colony, a hive, setups and a tally of temperatures, or - for
// standard input. README.md describes it.
data Options {
  plan: cli.FileOrDash,
  weather: cli.File?,  // use this CSV record of dated temperatures in place of the tally
  days: Bool,          // also show each setup at every temperature in the tally, or on every date
}

Options is cli.Cli { plan as "PLAN", weather as "--weather FILE" }

fn report_error(exit_code: u8, message: Str) -> u8 {
  io.report(exit_code, "huddle: {system.unquoted_line(message)}")
}

data Mistake { message: Text }

fn read_record(file: cli.File) -> Record {
  source = io.reader(file.path()).read_all()
  record.read(source) catch e {
    fail Mistake { message: "{file.text()}: line {e.line}: {e.reason}" }
  }
}

fn read_plan_and_record(options: Options) -> (Plan, Record?) {
  source = io.reader_or_stdin(options.plan.path()).read_all()
  keepers_record = options.weather.map(file => read_record(file))
  keepers_plan = plan.read(source, keepers_record) catch e {
    fail Mistake { message: plan.describe_mistake(e, source) }
  }

  (keepers_plan, keepers_record)
}

fn main() -> u8 {
  options = cli.read<Options>("huddle", reject_repeats: true) catch e { return cli.report(e) }
  (keepers_plan, keepers_record) = read_plan_and_record(options) catch e {
    return match e {
      io.Error(unreadable) => report_error(2, "{unreadable}")
      Mistake(mistake) => report_error(1, mistake.message)
    }
  }

  ranked = keepers_plan.compare()
  var output = report.summary(keepers_plan.colony, keepers_plan.hive, ranked, keepers_record)
  if options.days {
    output += "\n{day_tables.every_day(keepers_plan.colony, ranked)}"
  }

  io.with_stdout(add => add(output)) catch e {
    return report_error(3, "the output is incomplete: {e}")
  }

  0
}
