// The notes on the ball's fit and on air.
import json
import server/scenarios { run_command }
import /src/cluster { Colony }
import /src/hive { Hive }
import /src/main { with_tool }
import /src/plan { Plan, PlanWith }
import /src/samples
import /src/season { TallyRow }
import ./helpers { expect_saved_report }

test "a ball that's wider than the hive is noted, whatever the advice" with scenarios {
  expect_saved_report(each("nucleus_box", "shallow_and_beyond_capacity"))
}

test "a ball that's too wide only when it's loose isn't noted" with scenarios {
  expect_saved_report("ball_just_fits")
}

// Works back from the ball's volume, with none of the code's helpers.
fn tightest_width_cm(colony: Colony) -> F64 {
  (F64(colony.bees) / colony.tightest_bees_per_cm3 / 0.5235987755982988).cbrt()
}

fn expect_note_just_if_too_wide(colony: Colony, hive: Hive, weather: TallyRow) {
  tally: List<TallyRow> = [TallyRow { ..weather, days: 1 }]
  written: Plan = PlanWith { colony, hive, setups: [samples.bare], tally }
  day = written.compare()[0].spells[0].day
  with_tool(() => {
    run = run_command("-", input: json.encode(written))
    expect run.exit_code == 0 and run.stderr == ""

    ball_cm = tightest_width_cm(colony)
    sides_cm = [hive.width_cm, hive.depth_cm, hive.height_cm].sorted()
    is_too_wide = ball_cm > sides_cm[0]
    note = "Note: the tightest ball is {ball_cm.to_fixed(1)} cm across, "
      + "and the hive allows {sides_cm[0].to_fixed(1)} cm. Real bees may burn more honey."

    var notes = List<Text>()
    if is_too_wide { notes.push(note) }
    if day.airflow_m3_s * 60_000.0 / day.cluster.heat_w < 0.02 {
      notes.push("Note: bare lets in too little air. Real bees may suffocate.")
    }

    expect run.stdout.lines()[1..notes.size + 2].map(line => "{line}") == notes + [""]
    expect run.stdout.count("Note:") == notes.size
  })
}

test "any plan gets the note just when its tightest ball is too wide" (
  colony: Colony,
  hive: Hive,
  weather: TallyRow,
) with scenarios {
  if colony.confined_to(hive.volume_cm3()) is none { return }  // Such a plan is refused.
  expect_note_just_if_too_wide(colony, hive, weather)
}

test "a hair's breadth on any side decides the note" with scenarios {
  colony = each(Colony { bees: 15_000 }, Colony { bees: 9_000, tightest_bees_per_cm3: 3.5 })
  side_cm = tightest_width_cm(colony) + each(-1e-9, 1e-9)
  hive = each(
    Hive { ..samples.two_deeps, width_cm: side_cm },
    Hive { ..samples.two_deeps, depth_cm: side_cm },
    Hive { ..samples.two_deeps, height_cm: side_cm },
  )

  expect_note_just_if_too_wide(colony, hive, TallyRow { outdoor_c: each(-60.0, 30.0), days: 1 })
}

// Its tally has a row of 0 days, on which the notched box would have too little air too.
test "each setup that lets in too little air is noted, and keeps its rank" with scenarios {
  expect_saved_report("shut_box")
}

test "a note on air comes after the one on the ball, and before the record's line" with scenarios {
  weather = "date,outdoor_c\n2026-12-29,-8\n2026-12-30,-14.5\n2026-12-31,-19\n"
  expect_saved_report("shut_and_narrow", weather: weather, options: "--days")
}
