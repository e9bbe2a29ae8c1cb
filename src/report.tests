import ./samples { dry, spell, wet }

const colony = Colony { bees: 15_000 }

// The report's lines, with one space between columns.
fn lines_of(report: Str) -> List<Text> { report.lines().map(line => line.words().list().join(" ")) }

test "each setup gets the verdict of its own days" {
  ranked = [
    Season { name: "a", spells: [spell(9, :loose, dry, 10.0), spell(0, :beyond, wet, 10.0)] },
    Season { name: "b", spells: [spell(8, :loose, dry, 10.0), spell(1, :tight, wet, 10.0)] },
    Season { name: "c", spells: [spell(7, :tight, dry, 10.0), spell(2, :beyond, dry, 10.0)] },
    Season { name: "d", spells: [spell(6, :loose, wet, 10.0), spell(3, :beyond, dry, 10.0)] },
  ]

  expect lines_of(ranking_table(ranked))[1..] == [
    "1 a 0.61 9 0 0 dry ceiling",
    "2 b 0.61 8 1 0 drips",
    "3 c 0.61 0 7 2 not survivable",
    "4 d 0.61 6 0 3 not survivable, drips",
  ]
}

test "the advice never recommends a setup that kills the bees, or hides that one drips" {
  no_survivor = "No setup is survivable: each has days beyond the bees' capacity.\n"
  expect advice(Season { name: "a", spells: [spell(1, :beyond, each(dry, wet), 10.0)] })
    == no_survivor
  expect advice(Season { name: "a", spells: [spell(9, :tight, wet, 10.0)] })
    == "Best: a. It burns 0.61 kg of honey, but every survivable setup drips.\n"
  expect advice(Season { name: "a", spells: [spell(9, :tight, dry, 10.0)] })
    == "Best: a. It burns 0.61 kg of honey and keeps the ceiling dry.\n"
}

test "of the rows that tie for the coldest day, the first that came is shown" {
  (first_c, later_c) = each((-9.0, -9.0), (0.0, -0.0), (-0.0, 0.0))
  spells = [
    Spell { ..spell(5, :tight, dry, 1.0), outdoor_c: 3.0 },
    Spell { ..spell(0, :tight, dry, 2.0), outdoor_c: first_c },
    Spell { ..spell(2, :tight, dry, 3.0), outdoor_c: first_c },
    Spell { ..spell(1, :tight, dry, 4.0), outdoor_c: later_c },
    Spell { ..spell(7, :tight, dry, 5.0), outdoor_c: later_c },
    Spell { ..spell(0, :tight, dry, 6.0), outdoor_c: -40.0 },
  ]

  lines = lines_of(coldest_day_table(colony, [Season { name: "a", spells }]))
  expect lines[0].starts_with("Coldest day, {first_c.to_int_clamped(-9, 0)}.0 °C")
  expect lines[1] == "a tight 12.1 100% 0.0 0% 0.0 3.0 20"
}

test "a trace of water isn't shown as none" {
  expect water_amount(1e-9, 2) == "<0.01"
  expect water_amount(0.014, 2) == "0.01"
}

test "a temperature just below zero has no minus sign" {
  expect degrees(-0.04) == "0.0"
  expect degrees(-0.06) == "-0.1"
}
