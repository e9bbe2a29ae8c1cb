// The keeper's hive, and the wraps and vents that may be put on it.
import json { Json }
import unicode
import ./air
import ./money { Money }
import ./surface { Panel, Surface }

type Length = F64 where 5.0 <= it <= 200.0
type Thickness = F64 where 0.1 <= it <= 500.0
type Conductivity = F64 where 0.005 <= it <= 250.0
type EntranceArea = F64 where 0.5 <= it <= 2000.0
type VentArea = F64 where 0.0 <= it <= 2000.0
type Wind = F64 where 0.0 <= it <= 30.0

type Name = Text
  where not as_seen(it).is_empty(), "can't be blank",
    not it.chars.any(c => c.is_unsafe_to_print()), "can't have a control character"

// What a reader can make out of a name, which is the same whatever its spacing, its hidden
// characters and the way that its accents were typed. Unlike `unicode.name_key`, it keeps capitals.
pub fn as_seen(name: Str) -> Text {
  var visible = ""
  for c in name.chars {
    if not unicode.is_default_ignorable(c) { visible.push_char(c) }
  }

  unicode.nfc(unicode.words(visible).join(" "))
}

pub table Material | w_per_mk: F64 {
  softwood         | 0.12
  plywood          | 0.13
  eps              | 0.036
  xps              | 0.030
  polyiso          | 0.025
  wool             | 0.040
  cork             | 0.045
  shavings         | 0.070
  straw            | 0.060
}

pub data Layer is Json { mm: Thickness, material: Material? = none, w_per_mk: Conductivity? = none }
  where (material is none) != (w_per_mk is none), "needs either a material or a w_per_mk"

// The sizes are inside ones. The ceiling and the floor are like the walls unless they're given.
pub data Hive is Json {
  width_cm: Length,
  depth_cm: Length,
  height_cm: Length,
  walls: Layer,
  ceiling: Layer? = none,
  floor: Layer? = none,
  wind_m_s: Wind = 1.0,
}

// One way to winter the hive. Its layers go over the hive's own.
pub data Setup is Json {
  name: Name,
  entrance_cm2: EntranceArea,
  top_vent_cm2: VentArea = 0.0,
  ceiling: List<Layer> = [],
  walls: List<Layer> = [],
  floor: List<Layer> = [],
  cost: Money? = none,  // What the keeper would spend on it for this season.
}

pub spec fn Setup.differs_only_in_cost(self, other: Setup) -> Bool {
  identical(Setup { ..self, cost: other.cost }, other)
}

fn Layer.resistance(self) -> F64 {
  w_per_mk = (@material?.w_per_mk else @w_per_mk) else panic("a layer has one or the other")
  @mm / 1000.0 / w_per_mk
}

pub fn Hive.volume_cm3(self) -> F64 { @width_cm * @depth_cm * @height_cm }

pub fn Hive.least_side_cm(self) -> F64 { min(@width_cm, min(@depth_cm, @height_cm)) }

pub fn Hive.panel(self, setup: Setup, surface: Surface) -> Panel {
  (area_cm2, own, added) = match surface {
    :ceiling => (@width_cm * @depth_cm, @ceiling else @walls, setup.ceiling[..])
    :walls => (2.0 * (@width_cm + @depth_cm) * @height_cm, @walls, setup.walls[..])
    :floor => (@width_cm * @depth_cm, @floor else @walls, setup.floor[..])
  }

  resistance = own.resistance() + added.sum(layer => layer.resistance())
  Panel { surface, area_m2: area_cm2 / 1e4, resistance }
}

const gravity = 9.81
const discharge = 0.6        // The share of a sharp-edged hole that the air really uses.
const wind_pressure = 0.3    // The difference between the two holes' pressure coefficients.
const wind_exchange = 0.025  // Warren's figure for gusts at a single opening.
const entrance_height_m = 0.01

// The airflow in m³/s that warmth and wind drive, with no help from the bees. The hive must be no
// colder than the outdoors.
pub fn Hive.draft_m3_s(self, setup: Setup, inside_c: F64, outdoor_c: F64) -> F64 {
  buoyancy = gravity * (inside_c - outdoor_c) / air.kelvin(inside_c)
  entrance = setup.entrance_cm2 / 1e4
  vent = setup.top_vent_cm2 / 1e4

  // Air rises from the entrance to the top vent, so the smaller of the two limits it.
  in_series = entrance * vent / entrance.hypot(vent)
  chimney_speed = (2.0 * buoyancy * @height_cm / 100.0 + wind_pressure * @wind_m_s.powi(2)).sqrt()

  // A little also goes both in and out at the entrance, even with no top vent.
  warm_speed = discharge / 3.0 * (buoyancy * entrance_height_m).sqrt()
  exchange_speed = warm_speed.hypot(wind_exchange * @wind_m_s)

  discharge * in_series * chimney_speed + entrance * exchange_speed
}
