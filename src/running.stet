// Finds how a bearing runs in one duty: its figures, or the reason why it has none. The part
// `temperature` finds where the oil settles, and `trials` solves the film at each temperature
// tried.
//
// The whole film has one temperature, which is that of the oil that leaves. The shaft and the
// sleeve take it too, so if the clearance was measured cold, each temperature has its own gap.
import math { tau }
import ./bearings { Bearing, Clearance, Duty, Shop, Supply }
import ./film { Film, Force, Pressures }
import ./grid { Resolution }
import ./oils { Oil }
import ./roots { Search }
import ./shaft

part running/temperature, running/trials

// Taylor's number, above which the oil forms vortices and the Reynolds equation no longer holds.
const laminar_limit = 41.3

pub data Setup {
  bearing: Bearing,
  supply: Supply,
  oil: Oil,
  clearance_um: Clearance,
  duty: Duty,
  shop: Shop?,
}

pub data Figures {
  warm_clearance_um: F64,
  film_um: F64,   // the thinnest
  film_deg: F64,  // where that is
  eccentricity: F64,
  temperature_c: F64,
  viscosity_cst: F64,
  friction_w: F64,
  torque_nm: F64,
  flow_l_min: F64,
  peak_pa: F64,
  lowest_pa: F64,
}

// Why a duty has no figures.
pub table Trouble | message: Str {
  collapses       | "the film can't carry the load"
  above_table     | "the oil would run hotter than its table goes"
  below_table     | "the oil would run colder than its table goes"
  turbulent       | "the film would be turbulent"
  seizes          | "the shaft would seize"
  unsettled       | "no steady balance was found"
}

pub type Run = steady(Figures) | troubled(Trouble)

pub fn Setup.run(self, resolution: Resolution = grid.standard) -> Run {
  claim if result is :steady(figures) {
    @oil.coldest_c() <= figures.temperature_c <= @oil.hottest_c()
  }

  claim if result is :steady(figures) { figures.lowest_pa >= @supply.cavitation_kpa * 1000.0 }
  claim if result is :steady(figures) {
    @oil.cst_at(figures.temperature_c) is some(cst) and identical(cst, figures.viscosity_cst)
  }

  claim if result is :steady(figures) { @floats_as_shown(figures, resolution) }
  claim if result is :steady(figures) { @sheds_its_heat(figures) }
  claim if result is :steady(figures) {
    @taylor_number(figures.temperature_c, figures.viscosity_cst) <= 41.3
  }

  claim if result is :troubled(:below_table) { @supply.temperature_c < @oil.coldest_c() }

  // A shaft is never shown running with its gap closed.
  claim if result is :steady(figures) { figures.warm_clearance_um >= 1.0 }
  claim if @stated_clearance_um(@supply.temperature_c) < 1.0 { result is :troubled(:seizes) }
  claim if @supply.temperature_c < @oil.coldest_c()
      and @stated_clearance_um(@oil.coldest_c()) < 1.0 {
    result is :troubled(:seizes)
  }

  claim if @shop is none { result is not :troubled(:seizes) }

  if @seizes_at(@supply.temperature_c) { return :troubled(:seizes) }
  if @supply.temperature_c > @oil.hottest_c() { return :troubled(:above_table) }
  if @seizes_at(@lowest_c()) { return :troubled(:seizes) }
  (outcome, trial) = @first_balance(resolution) catch film.Unsettled(_) {
    return :troubled(:unsettled)
  }

  reached_c = if outcome is :above { @oil.hottest_c() } else { trial.temperature_c }
  if @seizes_at(reached_c) { return :troubled(:seizes) }

  is_fed_colder = @supply.temperature_c < @oil.coldest_c()
  if trouble(outcome, trial.rest.outcome, is_fed_colder) is some(reason) {
    return :troubled(reason)
  }

  if not @is_laminar(trial.temperature_c, trial.viscosity_cst) { return :troubled(:turbulent) }
  if not keeps_its_oil(trial.rest.film) { return :troubled(:unsettled) }
  :steady(@figures(trial))
}

// Rounding can swamp a flow that's tiny beside what the suction moves about.
fn keeps_its_oil(solved: Film) -> Bool {
  solved.end_flow > 0.0 and (solved.supply_flow - solved.end_flow).abs() <= 1e-3 * solved.end_flow
}

// A film that collapses at the table's cold end might still hold in colder oil. If the oil isn't
// fed colder than its table, only a negative friction puts the balance below it.
table trouble(heat: roots.Outcome, rest: shaft.Outcome, is_fed_colder: Bool) -> Trouble? {
  :found | :floats    | _    => none
  :below | _          | true => :below_table
  _      | :collapses | _    => :collapses
  :above | _          | _    => :above_table
  _      | _          | _    => :unsettled
}

fn Setup.figures(self, trial: Trial) -> Figures {
  claim identical(result.temperature_c, trial.temperature_c)
  claim identical(result.warm_clearance_um, @stated_clearance_um(trial.temperature_c))
  claim any pressure in trial.rest.film.pressures { identical(pressure, result.lowest_pa) }

  position = trial.rest.film.position
  pressures = trial.rest.film.pressures
  Figures {
    warm_clearance_um: @warm_clearance_um(trial.temperature_c),
    film_um: @gap_m(trial.temperature_c) * 1e6 * (1.0 - position.eccentricity),
    film_deg: @duty.from_film_angle(position.angle),
    eccentricity: position.eccentricity,
    temperature_c: trial.temperature_c,
    viscosity_cst: trial.viscosity_cst,
    friction_w: trial.torque_nm * @radians_per_s(),
    torque_nm: trial.torque_nm,
    flow_l_min: trial.flow_l_min,
    peak_pa: pressures.max() else panic("a film has cells"),
    lowest_pa: pressures.min() else panic("a film has cells"),
  }
}

fn Setup.is_laminar(self, temperature_c: F64, viscosity_cst: F64) -> Bool {
  claim result == (@taylor_number(temperature_c, viscosity_cst) <= 41.3)

  gap = @gap_m(temperature_c)
  reynolds = @radians_per_s() * @bearing.radius_m() * gap / (viscosity_cst * 1e-6)
  reynolds * (gap / @bearing.radius_m()).sqrt() <= laminar_limit
}

// The spec functions below work everything out again from the job's numbers, and share no helper or
// tolerance with this module's code, so that a slip there fails the proof.

// The figures are those of a film that's solved at their own viscosity and warm clearance. It
// carries the duty's load, and loses as much oil as it's fed.
spec fn Setup.floats_as_shown(self, figures: Figures, resolution: Resolution) -> Bool {
  given = @stated_pressures(figures.temperature_c, figures.viscosity_cst)
  shaft.find_rest(@bearing.sleeve(@duty), @stated_load(), given, resolution) returns rest
    and shaft.is_in_balance(rest.film, @stated_load())
    and rest.film.position.eccentricity <= 0.999
    and rest.film.end_flow > 0.0
    and (rest.film.supply_flow - rest.film.end_flow).abs() <= 1e-3 * rest.film.end_flow
    and @shows(figures, rest.film)
}

spec fn Setup.shows(self, figures: Figures, solved: Film) -> Bool {
  gap_m = @stated_clearance_um(figures.temperature_c) * 0.5e-6
  volume = (@bearing.diameter_mm / 2000.0).powi(2) * gap_m
  speed = @duty.speed_rpm.abs() * tau / 60.0
  identical(figures.warm_clearance_um, @stated_clearance_um(figures.temperature_c))
    and identical(figures.eccentricity, solved.position.eccentricity)
    and identical(figures.film_um, gap_m * 1e6 * (1.0 - solved.position.eccentricity))
    and identical(figures.torque_nm, solved.torque() * volume)
    and identical(figures.friction_w, figures.torque_nm * speed)
    and identical(figures.flow_l_min, solved.end_flow * speed * volume / 2.0 * 60_000.0)
    and every pressure in solved.pressures { figures.lowest_pa <= pressure <= figures.peak_pa }
    and solved.pressures.any(pressure => identical(pressure, figures.lowest_pa))
    and solved.pressures.any(pressure => identical(pressure, figures.peak_pa))
}

// The heat that's unaccounted for is at most 0.1% of the friction's, and a thousandth of a degree.
spec fn Setup.sheds_its_heat(self, figures: Figures) -> Bool {
  watts_per_degree = figures.flow_l_min / 60_000.0 * @oil.density_kg_m3 * @oil.specific_heat_j_kg_k
  carried_w = watts_per_degree * (figures.temperature_c - @supply.temperature_c)
  scale_w = figures.friction_w.abs() + max(watts_per_degree, 0.0)
  ((carried_w - figures.friction_w) / scale_w).abs() <= 1e-3
}

spec fn Setup.taylor_number(self, temperature_c: F64, viscosity_cst: F64) -> F64 {
  radius_m = @bearing.diameter_mm / 2000.0
  gap_m = @stated_clearance_um(temperature_c) * 0.5e-6
  surface_speed = @duty.speed_rpm.abs() * tau / 60.0 * radius_m
  surface_speed * gap_m / (viscosity_cst * 1e-6) * (gap_m / radius_m).sqrt()
}
