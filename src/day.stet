// Solves the cluster, the hive's temperature, its airflow and its moisture together, for one day.
//
// Each depends on the others. The cluster's heat warms the hive, which drives the draft. The draft
// carries off heat and water, and the water that's left gives heat back where it condenses. But all
// of them follow from the hive's temperature, so the search is for the one at which heat balances.
import ./air
import ./balance
import ./cluster { Cluster, Colony }
import ./hive { Hive, Setup }
import ./honey
import ./surface { Exposure, Surface, Uptake }

// Bees fan air through the hive to keep it from passing the temperature of a brood nest.
const fanning_c = 35.0

pub type OutdoorTemperature = F64 where -60.0 <= it <= 30.0
pub type Percent = F64 where 0.0 <= it <= 100.0

pub data Weather { outdoor_c: OutdoorTemperature, humidity_percent: Percent }

// A colony in its hive, with one setup's wraps and vents.
pub data Wintering { colony: Colony, hive: Hive, setup: Setup }

pub data Day {
  cluster: Cluster,
  inside_c: F64,
  humidity: F64,
  airflow_m3_s: F64,
  ceiling: Uptake,
  walls: Uptake,
  floor: Uptake,
  fog_kg_s: F64,  // Water that saturated air can't hold.
}

pub fn Day.litres_a_minute(self) -> F64 { @airflow_m3_s * 60_000.0 }

// The water that collects on a surface. Fog settles on the floor.
pub fn Day.water_kg_s(self, surface: Surface) -> F64 {
  match surface {
    :ceiling => @ceiling.water_kg_s
    :walls => @walls.water_kg_s
    :floor => @floor.water_kg_s + @fog_kg_s
  }
}

// The day as it would be at this temperature and airflow, with its water in balance.
fn Wintering.trial(self, weather: Weather, inside_c: F64, airflow_m3_s: F64) -> Day {
  cluster = @colony.cluster_in(inside_c)
  air_kg_s = airflow_m3_s * air.kg_per_m3(inside_c)
  outdoor_humidity = air.outdoor_humidity(weather.outdoor_c, weather.humidity_percent)
  water_in = honey.water_released(cluster.heat_w) + air_kg_s * outdoor_humidity

  panels = [Surface.ceiling, :walls, :floor].map(surface => @hive.panel(@setup, surface))
  saturation = air.saturation(inside_c)
  humidity = balance.find(0.0, saturation, trial_humidity => {
    exposure = Exposure { inside_c, humidity: trial_humidity, outdoor_c: weather.outdoor_c }
    water_in - air_kg_s * trial_humidity - panels.sum(panel => panel.uptake(exposure).water_kg_s)
  })

  exposure = Exposure { inside_c, humidity, outdoor_c: weather.outdoor_c }
  uptakes = panels.map(panel => panel.uptake(exposure))
  left_over = water_in - air_kg_s * humidity - uptakes.sum(uptake => uptake.water_kg_s)
  Day {
    cluster,
    inside_c,
    humidity,
    airflow_m3_s,
    ceiling: uptakes[0],
    walls: uptakes[1],
    floor: uptakes[2],
    fog_kg_s: if humidity == saturation { left_over } else { 0.0 },
  }
}

// The heat that one m³/s of airflow carries off.
fn draft_cooling_w(weather: Weather, inside_c: F64) -> F64 {
  air.kg_per_m3(inside_c) * air.heat_capacity * (inside_c - weather.outdoor_c)
}

// How much more heat the hive's air gains than it loses.
fn Day.heat_surplus_w(self, weather: Weather) -> F64 {
  gained = @cluster.heat_w * honey.warming_share + @fog_kg_s * honey.latent_heat
  to_surfaces = @ceiling.heat_w + @walls.heat_w + @floor.heat_w
  gained - to_surfaces - @airflow_m3_s * draft_cooling_w(weather, @inside_c)
}

// The airflow that holds the hive at the temperature where the bees begin to fan.
fn Wintering.fanned_airflow_m3_s(self, weather: Weather) -> F64 {
  draft = @hive.draft_m3_s(@setup, fanning_c, weather.outdoor_c)

  // This much more would carry off all of their heat by itself.
  ample = @colony.resting_heat_w() / draft_cooling_w(weather, fanning_c)
  balance.find(draft, draft + ample, airflow => {
    @trial(weather, fanning_c, airflow).heat_surplus_w(weather)
  })
}

pub fn Wintering.solve(self, weather: Weather) -> Day {
  claim result.cluster.is_true_to_state(@colony, result.inside_c)
  claim result.cluster.keeps_warm(@colony, result.inside_c) == (result.cluster.state is not :beyond)
  claim result.cluster.bees_per_cm3 <= @colony.tightest_bees_per_cm3
  claim @colony.resting_heat_w() <= result.cluster.heat_w <= @colony.max_heat_w()
  claim if result.cluster.heat_w > @colony.resting_heat_w() {
    result.cluster.bees_per_cm3 == @colony.tightest_bees_per_cm3
  }

  inside_c = balance.find(weather.outdoor_c, fanning_c, trial_c => {
    draft = @hive.draft_m3_s(@setup, trial_c, weather.outdoor_c)
    @trial(weather, trial_c, draft).heat_surplus_w(weather)
  })

  airflow = if inside_c < fanning_c {
    @hive.draft_m3_s(@setup, inside_c, weather.outdoor_c)
  } else {
    @fanned_airflow_m3_s(weather)
  }

  @trial(weather, inside_c, airflow)
}
