// How heat leaves through the inside surfaces of a hive, and how water collects on them.
import ./air
import ./balance
import ./honey

// `convection` is in W/m² K, from ISO 6946, for heat that flows up, sideways and down. There's no
// radiation inside the hive, since the combs screen the surfaces from the cluster.
pub table Surface | convection: F64 {
  ceiling         | 5.0
  walls           | 2.5
  floor           | 0.7
}

const outside_film = 0.04  // m² K/W, from ISO 6946

// One surface, and the insulation behind it in m² K/W.
pub data Panel { surface: Surface, area_m2: F64, resistance: F64 }

// The air on the two sides of a panel.
pub data Exposure { inside_c: F64, humidity: F64, outdoor_c: F64 }

// What a surface settles to, and what it takes from the hive's air.
pub data Uptake { surface_c: F64, heat_w: F64, water_kg_s: F64 }

// Vapour reaches the surface by the same convection that carries heat to it.
fn Panel.uptake_at(self, surface_c: F64, exposure: Exposure) -> Uptake {
  conductance = @surface.convection * @area_m2
  excess = max(exposure.humidity - air.saturation(surface_c), 0.0)
  Uptake {
    surface_c,
    heat_w: conductance * (exposure.inside_c - surface_c),
    water_kg_s: conductance / air.heat_capacity * excess,
  }
}

// The hive's air must be no colder than the outdoors, and no more than saturated.
pub fn Panel.uptake(self, exposure: Exposure) -> Uptake {
  outward = @resistance + outside_film
  inward = 1.0 / @surface.convection
  rise = exposure.inside_c - exposure.outdoor_c
  dry = @uptake_at(exposure.outdoor_c + rise * outward / (outward + inward), exposure)
  if dry.water_kg_s == 0.0 { return dry }

  // Water warms the surface as it condenses, which slows the condensing.
  wet_c = balance.find(dry.surface_c, exposure.inside_c, surface_c => {
    uptake = @uptake_at(surface_c, exposure)
    lost = @area_m2 * (surface_c - exposure.outdoor_c) / outward
    uptake.heat_w + uptake.water_kg_s * honey.latent_heat - lost
  })

  @uptake_at(wet_c, exposure)
}
