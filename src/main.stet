// huddle PLAN [--days]
//
// Reads a keeper's plan, and prints how each of its setups would get through the winter.
import cli
import io
import system
import ./plan
import ./report

// Compares hive wraps and vents by the honey that a winter cluster burns, and by where water
// collects. PLAN is a JSON file with a colony, a hive, setups and a tally of temperatures, or - for
// standard input. README.md describes it.
data Options {
  plan: cli.FileOrDash,
  days: Bool,  // also show each setup at every temperature in the tally
}

Options is cli.Cli { plan as "PLAN" }

fn report_error(exit_code: u8, message: Str) -> u8 {
  io.report(exit_code, "huddle: {system.unquoted_line(message)}")
}

fn main() -> u8 {
  options = cli.read<Options>("huddle") catch e { return cli.report(e) }
  source = io.reader_or_stdin(options.plan.path()).read_all() catch e {
    return report_error(2, "{e}")
  }

  keepers_plan = plan.read(source) catch e {
    return report_error(1, plan.describe_mistake(e, source))
  }

  ranked = keepers_plan.compare()
  var output = report.summary(keepers_plan.colony, keepers_plan.hive, ranked)
  if options.days {
    output += "\n{report.every_day(keepers_plan.colony, ranked)}"
  }

  io.with_stdout(add => add(output)) catch e {
    return report_error(3, "the output is incomplete: {e}")
  }

  0
}
