const sample = """
  \{
    "colony": \{"bees": 15000},
    "hive": \{"width_cm": 37, "depth_cm": 46.5, "height_cm": 48,
      "walls": \{"mm": 19, "material": "softwood"}},
    "setups": [
      \{"name": "wrap", "entrance_cm2": 10, "walls": [\{"mm": 50, "w_per_mk": 0.03}]},
      \{"name": "lid", "entrance_cm2": 10, "ceiling": [\{"mm": 50, "material": "xps"}]}
    ],
    "tally": [\{"outdoor_c": 12, "days": 30}, \{"outdoor_c": -10, "days": 60}]
  }
  """

// What's wrong with the sample once a part of it has been replaced.
fn problem_with(part: Str, replacement: Str) -> Text {
  expect sample.contains(part)
  _ = read(sample.replace(part, replacement)) catch e { return "{e.path} {e.reason}" }
  "nothing"
}

test "a dry setup wins over one that burns less honey but drips" {
  [lid, wrap] = read(sample).compare() else panic("there are two setups")
  expect lid.name == "lid" and not ranking.is_dripping(lid)
  expect wrap.name == "wrap" and ranking.is_dripping(wrap)
  expect wrap.honey_kg() < lid.honey_kg()
}

test "a loose ball spreads no further than the hive" {
  // The hive holds 82,584 cm³.
  seasons = read(sample.replace("15000", "82584")).compare()
  expect seasons[0].spells[0].day.cluster.bees_per_cm3 == 1.0
}

test "the bees have to fit in the hive" {
  expect problem_with("15000", "165168") == "nothing"
  expect problem_with("15000", "165169").contains("has more bees than fit in the hive")
}

test "a tally is one season long" {
  expect problem_with(`"days": 60`, `"days": 336`) == "nothing"
  expect problem_with(`"days": 60`, `"days": 337`) == "tally must add up to between 1 and 366 days"
  expect problem_with(`{"outdoor_c": 12, "days": 30}, {"outdoor_c": -10, "days": 60}`, "")
    == "tally must add up to between 1 and 366 days"
}

test "a mistake is refused, and its place is named" {
  (part, replacement, problem) = each(
    ("15000", "0", "colony.bees must be 100 to 200000"),
    ("15000", `15000, "max_w_per_kg": 3`, "colony has a resting_w_per_kg above"),
    ("15000", `15000, "tightest_bees_per_cm3": 0.5`, "colony has a loosest_bees_per_cm3 above"),
    ("46.5", `"NaN"`, "hive.depth_cm must be"),
    (`"days": 60`, `"days": -1`, "tally[1].days must be 0 to 366"),
    (`"outdoor_c": 12`, `"outdoor_c": 45`, "tally[0].outdoor_c must be -60"),
    (`"lid"`, `"wrap"`, "setups can't use a name twice"),
    (`"lid"`, `" "`, "setups[1].name can't be blank"),
    (`"lid"`, `"a\u001b"`, "setups[1].name can't have a control character"),
    (`"ceiling"`, `"cieling"`, "Did you mean ceiling?"),
    (`"xps"`, `"xps", "w_per_mk": 1`, "setups[1].ceiling[0] needs either a material or"),
    (`, "w_per_mk": 0.03`, "", "setups[0].walls[0] needs either a material or"),
  )

  expect problem_with(part, replacement).contains(problem)
}
