// A colony, a hive, some setups, made-up days and helpers, for the tests of several modules.
import ./cluster { Cluster, Colony, State }
import ./day { Day, Wintering }
import ./hive { Hive, Layer, Setup }
import ./season { DayCount, Season, Spell }
import ./stores { Ledger }
import ./surface { Uptake }

const foam = Layer { mm: 50.0, material: :xps }

pub const bare = Setup { name: "bare", entrance_cm2: 10.0 }
pub const foam_lid = Setup { ..bare, name: "foam lid", ceiling: [foam] }
pub const foam_walls = Setup { ..bare, name: "foam walls", walls: [foam] }
pub const foam_box = Setup { ..foam_walls, name: "foam box", ceiling: [foam, foam] }

pub const two_deeps = Hive {
  width_cm: 37.0,
  depth_cm: 46.5,
  height_cm: 48.0,
  walls: Layer { mm: 19.0, material: :softwood },
}

pub fn wintering_with(setup: Setup) -> Wintering {
  Wintering { colony: Colony { bees: 15_000 }, hive: two_deeps, setup }
}

pub const dry = 0.0
pub const wet = 1e-15

// The walls are always wet, which mustn't count against a setup.
pub fn spell(days: DayCount, state: State, ceiling_kg_s: F64, heat_w: F64) -> Spell {
  uptake = Uptake { surface_c: 0.0, heat_w: 0.0, water_kg_s: 1e-6 }
  day = Day {
    cluster: Cluster { state, bees_per_cm3: 2.0, heat_w },
    inside_c: 0.0,
    humidity: 0.0,
    airflow_m3_s: 0.0,
    ceiling: Uptake { ..uptake, water_kg_s: ceiling_kg_s },
    walls: uptake,
    floor: uptake,
    fog_kg_s: 0.0,
  }

  Spell { outdoor_c: 0.0, days, day }
}

// A season of one day, which leaves this much on the ceiling.
pub fn one_day_season(name: Str, state: State, ceiling_kg: F64, heat_w: F64) -> Season {
  Season { name, spells: [spell(1, state, ceiling_kg / 86_400.0, heat_w)] }
}

// The same season, ending with the least shortfall that there can be, or with exactly nothing.
pub fn starved(season: Season) -> Season { Season { ..season, ledger: Ledger { left: [-1] } } }

pub fn just_fed(season: Season) -> Season { Season { ..season, ledger: Ledger { left: [0] } } }

pub fn names_of(seasons: [Season]) -> Text { seasons.map(season => season.name).join(", ") }

// The order has to be the same whichever way round the seasons are given.
pub fn expect_order(rank: fn([Season]) -> List<Season>, seasons: [Season], expected: Str) {
  expect names_of(rank(seasons)) == expected
  expect names_of(rank(seasons.reversed())) == expected
}

// A report's lines, with one space between columns.
pub fn lines_of(report: Str) -> List<Text> {
  report.lines().map(line => line.words().list().join(" "))
}
