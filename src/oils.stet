// An oil, and its viscosity at the temperatures that its table covers.
import json { Json }

const absolute_zero_c = -273.15

pub type Celsius = F64 where -100.0 <= it <= 1000.0
pub type Centistokes = F64 where 0.5 <= it <= 1e7
pub type Density = F64 where 100.0 <= it <= 20_000.0
pub type SpecificHeat = F64 where 100.0 <= it <= 20_000.0

pub data Reading { temperature_c: Celsius, cst: Centistokes }

pub type Table = List<Reading>
  where it.size >= 2, "needs at least two temperatures",
    is_in_order(it), "must go from cold to hot, and the oil can't thicken as it warms"

pub data Oil {
  name: Text,
  viscosity: Table,
  density_kg_m3: Density = 860.0,
  specific_heat_j_kg_k: SpecificHeat = 2000.0,
}

pub Oil is Json

fn is_in_order(readings: [Reading]) -> Bool {
  every i in 1..readings.size {
    readings[i - 1].temperature_c < readings[i].temperature_c
      and readings[i - 1].cst >= readings[i].cst
  }
}

pub fn Oil.coldest_c(self) -> F64 {
  claim @viscosity.any(row => row.temperature_c == result)
  claim every row in @viscosity { result <= row.temperature_c }

  @viscosity[0].temperature_c
}

pub fn Oil.hottest_c(self) -> F64 {
  claim @viscosity.any(row => row.temperature_c == result)
  claim every row in @viscosity { row.temperature_c <= result }

  @viscosity[@viscosity.size - 1].temperature_c
}

// Returns none for a temperature that the table doesn't cover.
pub fn Oil.cst_at(self, temperature_c: F64) -> F64? {
  claim (result is not none) == (@coldest_c() <= temperature_c <= @hottest_c())

  // An answer comes only from two neighboring rows that lie on either side of the temperature.
  claim if result is some(cst) {
    any i in 1..@viscosity.size {
      @viscosity[i - 1].temperature_c <= temperature_c <= @viscosity[i].temperature_c
        and identical(cst, interpolate(@viscosity[i - 1], @viscosity[i], temperature_c))
    }
  }

  if not (@coldest_c() <= temperature_c <= @hottest_c()) { return none }
  var above = 1
  while @viscosity[above].temperature_c < temperature_c { above += 1 }
  interpolate(@viscosity[above - 1], @viscosity[above], temperature_c)
}

// Follows the straight line of the ASTM D341 chart. Data sheets often give only 40 and 100 C, and
// over such a span a plain logarithmic line would make the oil about a sixth too thick.
fn interpolate(colder: Reading, hotter: Reading, temperature_c: F64) -> F64 {
  if temperature_c == colder.temperature_c { return colder.cst }
  if temperature_c == hotter.temperature_c { return hotter.cst }
  share = chart_distance(colder.temperature_c, temperature_c)
    / chart_distance(colder.temperature_c, hotter.temperature_c)

  height = chart_height(colder.cst) + share * (chart_height(hotter.cst) - chart_height(colder.cst))
  height.exp().exp() - 0.7
}

fn chart_distance(from_c: F64, to_c: F64) -> F64 {
  ((to_c - from_c) / (from_c - absolute_zero_c)).log1p()
}

fn chart_height(cst: F64) -> F64 { (cst + 0.7).ln().ln() }
