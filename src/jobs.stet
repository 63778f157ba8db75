// The job file: one bearing, what it has to do, and the oils and clearances to choose from.
import json { Json }
import ./bearings { Bearing, Clearance, Duty, Shop, Supply, are_ascending }
import ./oils { Celsius, Oil }

pub type Factor = F64 where 1.0 <= it <= 1000.0

pub data Limits { max_temperature_c: Celsius, roughness_factor: Factor = 4.0 }

pub data Sweep { from: Clearance, to: Clearance, step: Clearance }
  where from <= to, "has its `from` above its `to`"

pub type Duties = List<Duty> where not it.is_empty(), "needs at least one duty"

pub type Oils = List<Oil>
  where not it.is_empty(), "needs at least one oil",
    Set.of(it.map(oil => oil.name)).size == it.size, "has two oils of the same name"

pub data Job {
  bearing: Bearing,
  supply: Supply,
  limits: Limits,
  clearances_um: Sweep?,
  duties: Duties,
  oils: Oils,
  shop: Shop?,
}
  where supply.temperature_c < limits.max_temperature_c,
    "limits.max_temperature_c must be above supply.temperature_c"

pub Job is Json

// A misspelled name is an error, or it would quietly leave a limit at its default.
pub fn parse(source: [u8]) -> Job { json.decode_strict<Job>(source, accepts_non_finite: false) }

// The Reynolds equation is for a film that's thin beside the shaft. This allows 2% of its diameter.
pub fn Job.is_thin_film(self, clearance_um: Clearance) -> Bool {
  F64(clearance_um) <= 20.0 * @bearing.diameter_mm
}

pub fn Job.sweep(self) -> Sweep {
  claim if @clearances_um is some(stated) { result == stated }

  @clearances_um else usual_sweep(@bearing.diameter_mm)
}

pub spec fn Sweep.includes(self, clearance_um: Int) -> Bool {
  clearance_um == @to or (@from <= clearance_um < @to and (clearance_um - @from) % @step == 0)
}

// Both ends are tried, even if the last step is a short one.
pub fn Sweep.clearances(self) -> List<Clearance> {
  claim every clearance_um: Clearance { result.has(clearance_um) == @includes(clearance_um) }
  claim are_ascending(result)

  var clearances = List<Clearance>()
  for clearance in @from..@to by @step { clearances.push(clearance) }
  clearances.push(@to)
  clearances
}

// From a half to three thousandths of the diameter, in about 10 to 25 round steps.
fn usual_sweep(diameter_mm: bearings.Millimeters) -> Sweep {
  thousandth_um = diameter_mm.ceil().to_int(1, 100_000) else panic("a diameter is in range")
  steps = [1, 2, 5, 10, 20, 50, 100, 200, 500, 1000, 2000, 5000, 10_000]
  step = steps.first_where(size => 10 * size >= thousandth_um) else panic("the last is enough")
  Sweep { from: thousandth_um.ceil_div(2 * step) * step, to: 3 * thousandth_um / step * step, step }
}
