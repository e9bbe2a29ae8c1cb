import ./samples { dry, lines_of, spell }

const colony = Colony { bees: 15_000 }

test "of the rows that tie for the coldest day, the first that came is shown" {
  (first_c, later_c) = each((-9.0, -9.0), (0.0, -0.0), (-0.0, 0.0))
  spells = [
    Spell { ..spell(5, :tight, dry, 1.0), outdoor_c: 3.0 },
    Spell { ..spell(0, :tight, dry, 2.0), outdoor_c: first_c },
    Spell { ..spell(2, :tight, dry, 3.0), outdoor_c: first_c },
    Spell { ..spell(1, :tight, dry, 4.0), outdoor_c: later_c },
    Spell { ..spell(7, :tight, dry, 5.0), outdoor_c: later_c },
    Spell { ..spell(0, :tight, dry, 6.0), outdoor_c: -40.0 },
  ]

  lines = lines_of(coldest_day(colony, [Season { name: "a", spells }]))
  expect lines[0].starts_with("Coldest day, {first_c.to_int_clamped(-9, 0)}.0 °C")
  expect lines[1] == "a tight 12.1 100% 0.0 0% 0.0 3.0 20"
}

type HiveTemperature = F64 where -60.0 <= it <= 35.0
type WholePercent = Int where 0 <= it <= 100

// Makes up air of a known relative humidity, with none of the code's helpers.
test "the humidity shown is the vapour's share of its saturation pressure, over ice below zero" (
  inside_c: HiveTemperature,
  percent: WholePercent,
) {
  (slope, offset) = if inside_c < 0.0 { (22.46, 272.62) } else { (17.62, 243.12) }
  vapour_pa = F64(percent) * 6.112 * (slope * inside_c / (offset + inside_c)).exp()
  humidity = 0.622 / (101_325.0 / vapour_pa - 1.0)
  day = Day { ..spell(1, :tight, dry, 10.0).day, inside_c, humidity }
  expect day_cells(colony, day)[4] == "{percent}%"
}
