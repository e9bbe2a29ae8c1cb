// The command line. The other tests that run the real main are in end_to_end/, by topic.
import server/scenarios { CommandResult, run_command, start_command, write_file }
import ./end_to_end/helpers { backyard }

// Runs the scene on a simulated machine, which has the real main and the example as plan.json.
pub fn with_tool(scene: fn()) {
  scenarios.run(main, autostart: false, files: [("plan.json", backyard.utf8_lossy())], scene)
}

test "a missing file or operand exits with 2" with scenarios {
  with_tool(() => {
    expect run_command("x")
      == CommandResult { exit_code: 2, stderr: "huddle: \"x\": no such file or folder\n" }
    expect run_command("").exit_code == 2
  })
}

test "a record that can't be read exits with 2" with scenarios {
  with_tool(() => {
    expect run_command("plan.json --weather x")
      == CommandResult { exit_code: 2, stderr: "huddle: \"x\": no such file or folder\n" }
  })
}

test "a second --weather is a wrong command line, however it's written" with scenarios {
  first = each("--weather december.csv", "--weather=december.csv")
  second = each("--weather january.csv", "--weather=january.csv", first, "--weather missing.csv")
  command_line = each(
    "plan.json {first} {second}",
    "{first} plan.json --days {second}",
    "{first} {second} {second} plan.json",
  )

  with_tool(() => {
    write_file("december.csv", "date,outdoor_c\n2026-12-29,-8\n2026-12-30,-14.5\n2026-12-31,-19\n")
    write_file("january.csv", "date,outdoor_c\n2027-01-01,-15\n2027-01-02,-11\n")
    expect run_command(command_line)
      == CommandResult { exit_code: 2, stderr: "huddle: --weather was given twice (see --help)\n" }
  })
}

test "a second --days drops nothing, and is allowed" with scenarios {
  with_tool(() => expect run_command("plan.json --days --days") == run_command("plan.json --days"))
}

test "a closed pipe ends it quietly with 141" with scenarios {
  with_tool(() => {
    tool = start_command("-")
    tool.close_output()
    tool.type_text(backyard.utf8_lossy())
    tool.close_input()
    expect tool.wait_for_exit(1s) == 141
    expect tool.stderr() == ""
  })
}
