const sample = """
  \{
    "colony": \{"bees": 15000},
    "hive": \{"width_cm": 37, "depth_cm": 46.5, "height_cm": 48,
      "walls": \{"mm": 19, "material": "softwood"}},
    "setups": [
      \{"name": "wrap", "entrance_cm2": 10, "walls": [\{"mm": 50, "w_per_mk": 0.03}]},
      \{"name": "lid", "entrance_cm2": 10, "ceiling": [\{"mm": 50, "material": "xps"}]}
    ],
    "tally": [\{"outdoor_c": 12, "days": 30}, \{"outdoor_c": -10, "days": 60}]
  }
  """

// What's wrong with the sample once a part of it has been replaced.
fn problem_with(part: Str, replacement: Str) -> Text {
  expect sample.contains(part)
  _ = read(sample.replace(part, replacement)) catch e { return "{e.path} {e.reason}" }
  "nothing"
}

test "a dry setup wins over one that burns less honey but drips" {
  [lid, wrap] = read(sample).compare() else panic("there are two setups")
  expect lid.name == "lid" and not ranking.is_dripping(lid)
  expect wrap.name == "wrap" and ranking.is_dripping(wrap)
  expect wrap.honey_kg() < lid.honey_kg()
}

test "a loose ball spreads no further than the hive" {
  // The hive holds 82,584 cm³.
  seasons = read(sample.replace("15000", "82584")).compare()
  expect seasons[0].spells[0].day.cluster.bees_per_cm3 == 1.0
}

test "the bees have to fit in the hive" {
  expect problem_with("15000", "165168") == "nothing"
  expect problem_with("15000", "165169").contains("has more bees than fit in the hive")
}

test "a tally is one season long" {
  expect problem_with(`"days": 60`, `"days": 336`) == "nothing"
  expect problem_with(`"days": 60`, `"days": 337`) == "tally must add up to between 1 and 366 days"
  expect problem_with(`{"outdoor_c": 12, "days": 30}, {"outdoor_c": -10, "days": 60}`, "")
    == "tally must add up to between 1 and 366 days"

  both_rows = `30}, {"outdoor_c": -10, "days": 60`
  expect problem_with(both_rows, "1") == "nothing"
  expect problem_with(both_rows, "0") == "tally must add up to between 1 and 366 days"
}

test "a mistake is refused, and its place is named" {
  (part, replacement, problem) = each(
    ("15000", "0", "colony.bees must be 100 to 200000"),
    ("15000", `15000, "max_w_per_kg": 3`, "colony has a resting_w_per_kg above"),
    ("15000", `15000, "tightest_bees_per_cm3": 0.5`, "colony has a loosest_bees_per_cm3 above"),
    ("15000", `15000, "bees": 15000`, "colony.bees appears twice"),
    (`"xps"`, `"foam"`, "setups[1].ceiling[0].material must be softwood, plywood,"),
    ("46.5", `"NaN"`, "hive.depth_cm must be"),
    (`"days": 60`, `"days": -1`, "tally[1].days must be 0 to 366"),
    (`"outdoor_c": 12`, `"outdoor_c": 45`, "tally[0].outdoor_c must be -60"),
    (`"lid"`, `"wrap"`, "setups can't use a name twice"),
    (`"lid"`, `" "`, "setups[1].name can't be blank"),
    (`"lid"`, `"a\u001b"`, "setups[1].name can't have a control character"),
    (`"ceiling"`, `"cieling"`, "Did you mean ceiling?"),
    (`"xps"`, `"xps", "w_per_mk": 1`, "setups[1].ceiling[0] needs either a material or"),
    (`, "w_per_mk": 0.03`, "", "setups[0].walls[0] needs either a material or"),
  )

  expect problem_with(part, replacement).contains(problem)
}

type BlankLines = Int where 0 <= it <= 3

test "an unknown field's message begins with its line, whatever its name and wherever it is" (
  drawn: Text,
  blank_lines: BlankLines,
) {
  // No field's name has a question mark.
  for name in ["", " ", "line 9", "{drawn}?"] {
    for at, byte in sample.bytes {
      if byte != '{' { continue }
      head = sample[..=at] + "\n".repeat(blank_lines)
      source = "{head}{json.encode(name)}: 1, {sample[at + 1..]}"
      message = refusal_of(source)
      expect message.starts_with("line {head.count("\n") + 1}: ")
      expect not message.ends_with("(at )")
    }
  }
}

fn refusal_of(source: Str) -> Text {
  _ = read(source) catch e { return describe_mistake(e, source) }
  "nothing"
}

table Letter | whole: Str | in_parts: Str {
  e          | "e"        | "e"
  capital_e  | "E"        | "E"
  e_acute    | "\u{e9}"   | "e\u{301}"
  hangul_han | "\u{d55c}" | "\u{1112}\u{1161}\u{11ab}"
}

table Gap     | typed: Str {
  space       | " "
  two_spaces  | "  "
  no_break    | "\u{a0}"
  ideographic | "\u{3000}"
}

table Unseen       | typed: Str {
  nothing          | ""
  zero_width_space | "\u{200b}"
  joiner           | "\u{200d}"
  soft_hyphen      | "\u{ad}"
  hangul_filler    | "\u{3164}"
}

type Place = Int where 0 <= it <= 5

// How a name of two words was typed or pasted. None of this changes how it reads.
data Typing {
  start: Gap?,
  gap: Gap,
  end: Gap?,
  is_in_parts: Bool,
  unseen: Unseen,
  unseen_at: Place,
}

fn Typing.name_of(self, words: [Letter; 2]) -> Text {
  spelled = words.map(letter => if @is_in_parts { letter.in_parts } else { letter.whole })
  var parts: List<Str> = [
    @start?.typed else "",
    spelled[0],
    @gap.typed,
    spelled[1],
    @end?.typed else "",
  ]
  parts.insert(@unseen_at, @unseen.typed)
  parts.join("")
}

fn accepts_names(first: Str, second: Str) -> Bool {
  _ = read(sample.replace("wrap", first).replace("lid", second)) catch e {
    expect e.path == "setups"
    return false
  }

  true
}

test "two names are accepted just when they read differently, however they were typed" (
  words: [Letter; 2],
  other_words: [Letter; 2],
  typing: Typing,
  other_typing: Typing,
) {
  name = typing.name_of(words)
  expect not accepts_names(name, other_typing.name_of(words))
  expect accepts_names(name, other_typing.name_of(other_words)) == (words != other_words)
}

test "a name with nothing to see is blank" {
  name = "{each(Unseen.all).typed}{each("", " ")}{each(Unseen.all).typed}"
  expect problem_with("lid", name) == "setups[1].name can't be blank"
}

test "a plan needs a setup" {
  (head, some(rest)) = sample.cut('[') else panic("the sample lists its setups")
  (_, some(tail)) = rest.cut_text("\n  ]") else panic("that list ends on its own line")
  expect problem_with(sample, "{head}[]{tail}") == "setups must have at least one setup"
}

test "a field that's left out has the default that README.md gives" {
  plan = read(sample)
  expect plan.colony == Colony {
    bees: 15_000,
    bee_mass_mg: 110.0,
    resting_w_per_kg: 4.0,
    max_w_per_kg: 20.0,
    loosest_bees_per_cm3: 0.7,
    tightest_bees_per_cm3: 2.0,
    mantle_c: 10.0,
    mantle_loss_w_per_m2k: 5.0,
  }

  expect plan.hive.wind_m_s == 1.0
  expect plan.setups[0].top_vent_cm2 == 0.0
  expect plan.tally[0].humidity_percent == 80.0
}

// Has each of these fields once, and leaves any one of them room to take its whole range.
const roomy = """
  \{
    "colony": \{"bees": 200, "bee_mass_mg": 100, "resting_w_per_kg": 0.1, "max_w_per_kg": 200,
      "loosest_bees_per_cm3": 0.1, "tightest_bees_per_cm3": 10,
      "mantle_c": 10, "mantle_loss_w_per_m2k": 5},
    "hive": \{"width_cm": 99, "depth_cm": 99, "height_cm": 99, "wind_m_s": 1,
      "walls": \{"mm": 19, "w_per_mk": 1}},
    "setups": [\{"entrance_cm2": 10, "top_vent_cm2": 1, "cost": 1, "name": "only"}],
    "honey_price_per_kg": 1,
    "tally": [\{"outdoor_c": 0, "humidity_percent": 50, "days": 1}]
  }
  """

fn accepts(field: Str, value: F64) -> Bool {
  key = "\"{field}\": "
  (head, some(rest)) = roomy.cut_text(key) else panic("the plan has that field")
  tail = rest[rest.find_in(ascii_set(",}")) else panic("the value ends")..]
  _ = read("{head}{key}{value}{tail}") catch e {
    expect e.path.ends_with(field)
    return false
  }

  true
}

test "each field takes the range that README.md gives, and no more" {
  (field, lowest, highest, step) = each(
    ("bees", 100.0, 200_000.0, 1.0),
    ("bee_mass_mg", 50.0, 300.0, 1e-4),
    ("resting_w_per_kg", 0.1, 200.0, 1e-4),
    ("max_w_per_kg", 0.1, 200.0, 1e-4),
    ("loosest_bees_per_cm3", 0.1, 10.0, 1e-4),
    ("tightest_bees_per_cm3", 0.1, 10.0, 1e-4),
    ("mantle_c", 0.0, 20.0, 1e-4),
    ("mantle_loss_w_per_m2k", 0.5, 30.0, 1e-4),
    ("width_cm", 5.0, 200.0, 1e-4),
    ("depth_cm", 5.0, 200.0, 1e-4),
    ("height_cm", 5.0, 200.0, 1e-4),
    ("wind_m_s", 0.0, 30.0, 1e-4),
    ("mm", 0.1, 500.0, 1e-4),
    ("w_per_mk", 0.005, 250.0, 1e-4),
    ("entrance_cm2", 0.5, 2000.0, 1e-4),
    ("top_vent_cm2", 0.0, 2000.0, 1e-4),
    ("outdoor_c", -60.0, 30.0, 1e-4),
    ("humidity_percent", 0.0, 100.0, 1e-4),
    ("cost", 0.0, 1_000_000.0, 1e-4),
    ("honey_price_per_kg", 0.0, 1_000_000.0, 1e-4),
  )

  expect accepts(field, lowest) and accepts(field, highest)
  expect not accepts(field, lowest - step) and not accepts(field, highest + step)
}
