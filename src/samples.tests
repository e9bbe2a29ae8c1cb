// A colony, a hive and some setups, for the tests of several modules.
import ./cluster { Colony }
import ./day { Wintering }
import ./hive { Hive, Layer, Setup }

const foam = Layer { mm: 50.0, material: :xps }

pub const bare = Setup { name: "bare", entrance_cm2: 10.0 }
pub const foam_lid = Setup { ..bare, name: "foam lid", ceiling: [foam] }
pub const foam_walls = Setup { ..bare, name: "foam walls", walls: [foam] }
pub const foam_box = Setup { ..foam_walls, name: "foam box", ceiling: [foam, foam] }

pub const two_deeps = Hive {
  width_cm: 37.0,
  depth_cm: 46.5,
  height_cm: 48.0,
  walls: Layer { mm: 19.0, material: :softwood },
}

pub fn wintering_with(setup: Setup) -> Wintering {
  Wintering { colony: Colony { bees: 15_000 }, hive: two_deeps, setup }
}
