// A bearing and its duties, in the units that a rebuilder measures them in.
//
// Angles are seen from one end. They start at the bottom, and grow the way that the shaft turns
// when its speed is positive. Pressures are above the air's.
import json { Json }
import ./grid
import ./oils { Celsius }

// These ranges are far wider than any real machine needs. They keep the arithmetic finite.
pub type Millimeters = F64 where 0.01 <= it <= 100_000.0
pub type Roughness = F64 where 0.001 <= it <= 1000.0
pub type Degrees = F64 where -360.0 <= it <= 360.0
pub type Arc = F64 where 0.01 <= it <= 360.0
pub type SupplyPressure = F64 where 0.0 <= it <= 100_000.0

pub type CavitationPressure = F64
  where -101.325 <= it <= 0.0, "must be from -101.325 (a vacuum) to 0 (the air's pressure)"

pub type Newtons = F64 where 0.0 <= it <= 1e10

pub type Rpm = F64
  where 0.001 <= it.abs() <= 1e6,
    "must be from 0.001 to 1000000 either way, as a shaft at rest has no film"

// The bore less the shaft's diameter, in micrometers. It's cold if the job has a shop, and
// otherwise at the running temperature.
pub type Clearance = Int where 1 <= it <= 1_000_000

// From tight to loose, and each just once.
pub spec fn are_ascending(clearances: [Clearance]) -> Bool {
  every i in 0..clearances.size {
    every j in i + 1..clearances.size { clearances[i] < clearances[j] }
  }
}

// In micrometers for each meter and degree.
pub type Growth = F64 where 0.0 <= it <= 100.0

pub type Tolerance = Int where it >= 1
pub type Wear = Int where it >= 0

// It's halfway along the bearing. `length_mm` is measured along the shaft.
pub data Groove { center_deg: Degrees, arc_deg: Arc, length_mm: Millimeters }

pub data Bearing {
  diameter_mm: Millimeters,
  length_mm: Millimeters,
  shaft_ra_um: Roughness,
  sleeve_ra_um: Roughness,
  grooves: List<Groove>,
}
  where not grooves.is_empty(), "needs a groove or a hole to feed it",
    grooves.all(groove => groove.length_mm < length_mm),
    "has a groove that reaches its ends, so the oil would run straight out"

pub data Supply {
  pressure_kpa: SupplyPressure,
  temperature_c: Celsius,
  cavitation_kpa: CavitationPressure,
}

// `load_deg` is where the load presses the shaft.
pub data Duty { name: Text, load_n: Newtons, speed_rpm: Rpm, load_deg: Degrees = 0.0 }

// Sizes are measured at `temperature_c`. A bore may be cut looser than asked by the tolerance.
pub data Shop {
  temperature_c: Celsius = 20.0,
  shaft_growth_um_m_k: Growth,
  sleeve_growth_um_m_k: Growth,
  tolerance_um: Tolerance,
  wear_um: Wear = 0,
  maker_um: Clearance? = none,  // what the machine's manual gives for a new bearing
}

pub Bearing is Json
pub Supply is Json
pub Duty is Json
pub Shop is Json

pub fn Bearing.radius_m(self) -> F64 { @diameter_mm / 2000.0 }

// The film is solved with the shaft turning forward, so a duty in reverse sees a mirror image.
pub fn Duty.to_film_angle(self, degrees: F64) -> F64 { degrees.to_radians() * @speed_rpm.sign() }

pub fn Duty.from_film_angle(self, angle: F64) -> F64 {
  (angle * @speed_rpm.sign()).to_degrees().floor_mod(360.0)
}

pub fn Bearing.sleeve(self, duty: Duty) -> grid.Sleeve {
  grooves = @grooves.map(groove => grid.Groove {
    angle: duty.to_film_angle(groove.center_deg),
    half_arc: (groove.arc_deg / 2.0).to_radians(),
    half_length: groove.length_mm / @diameter_mm,
  })

  grid.Sleeve { half_length: @length_mm / @diameter_mm, grooves }
}

// How much looser than in the shop a bearing is at this temperature. It's negative if it's tighter.
pub fn Shop.loosening_um(self, diameter_mm: F64, temperature_c: F64) -> F64 {
  // Dividing last keeps round numbers exact.
  diameter_mm * (@sleeve_growth_um_m_k - @shaft_growth_um_m_k) * (temperature_c - @temperature_c)
    / 1000.0
}
