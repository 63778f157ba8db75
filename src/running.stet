// Finds how a bearing runs in one duty: the temperature at which the oil carries off the heat of
// its own friction, and the film that it makes there.
//
// The whole film has one temperature, which is that of the oil that leaves. The shaft and the
// sleeve take it too, so if the clearance was measured cold, each temperature has its own gap.
import math { tau }
import ./bearings { Bearing, Clearance, Duty, Shop, Supply }
import ./film { Film, Force, Pressures }
import ./grid { Resolution }
import ./oils { Oil }
import ./roots { Search }
import ./shaft

// Rough cells are far quicker, and leave the proper ones only the last degree to find.
const rough = Resolution { around: 24, along: 3 }

// Taylor's number, above which the oil forms vortices and the Reynolds equation no longer holds.
const laminar_limit = 41.3

// Balances that are closer together than this aren't told apart.
const same_balance_c = 0.5

// The oil may pass a stretch in which it sheds its heat, if that's shorter than this.
const shortest_step_c = 0.1

// With less of a warm clearance than this, the shaft seizes.
const tightest_um = 1.0

pub data Setup {
  bearing: Bearing,
  supply: Supply,
  oil: Oil,
  clearance_um: Clearance,
  duty: Duty,
  shop: Shop?,
}

pub data Figures {
  warm_clearance_um: F64,
  film_um: F64,   // the thinnest
  film_deg: F64,  // where that is
  eccentricity: F64,
  temperature_c: F64,
  viscosity_cst: F64,
  friction_w: F64,
  torque_nm: F64,
  flow_l_min: F64,
  peak_pa: F64,
  lowest_pa: F64,
}

// Why a duty has no figures.
pub table Trouble | message: Str {
  collapses       | "the film can't carry the load"
  above_table     | "the oil would run hotter than its table goes"
  below_table     | "the oil would run colder than its table goes"
  turbulent       | "the film would be turbulent"
  seizes          | "the shaft would seize"
  unsettled       | "no steady balance was found"
}

pub type Run = steady(Figures) | troubled(Trouble)

pub fn Setup.run(self, resolution: Resolution = grid.standard) -> Run {
  claim if result is :steady(figures) {
    @oil.coldest_c() <= figures.temperature_c <= @oil.hottest_c()
  }

  claim if result is :steady(figures) { figures.lowest_pa >= @supply.cavitation_kpa * 1000.0 }
  claim if result is :steady(figures) {
    @oil.cst_at(figures.temperature_c) is some(cst) and identical(cst, figures.viscosity_cst)
  }

  claim if result is :steady(figures) { @floats_as_shown(figures, resolution) }
  claim if result is :steady(figures) { @sheds_its_heat(figures) }
  claim if result is :steady(figures) {
    @taylor_number(figures.temperature_c, figures.viscosity_cst) <= 41.3
  }

  claim if result is :troubled(:below_table) { @supply.temperature_c < @oil.coldest_c() }

  // A shaft is never shown running with its gap closed.
  claim if result is :steady(figures) { figures.warm_clearance_um >= 1.0 }
  claim if @stated_clearance_um(@supply.temperature_c) < 1.0 { result is :troubled(:seizes) }
  claim if @supply.temperature_c < @oil.coldest_c()
      and @stated_clearance_um(@oil.coldest_c()) < 1.0 {
    result is :troubled(:seizes)
  }

  claim if @shop is none { result is not :troubled(:seizes) }

  if @seizes_at(@supply.temperature_c) { return :troubled(:seizes) }
  if @supply.temperature_c > @oil.hottest_c() { return :troubled(:above_table) }
  if @seizes_at(@lowest_c()) { return :troubled(:seizes) }
  (outcome, trial) = @first_balance(resolution) catch film.Unsettled(_) {
    return :troubled(:unsettled)
  }

  reached_c = if outcome is :above { @oil.hottest_c() } else { trial.temperature_c }
  if @seizes_at(reached_c) { return :troubled(:seizes) }

  is_fed_colder = @supply.temperature_c < @oil.coldest_c()
  if trouble(outcome, trial.rest.outcome, is_fed_colder) is some(reason) {
    return :troubled(reason)
  }

  if not @is_laminar(trial.temperature_c, trial.viscosity_cst) { return :troubled(:turbulent) }
  if not keeps_its_oil(trial.rest.film) { return :troubled(:unsettled) }
  :steady(@figures(trial))
}

// Rounding can swamp a flow that's tiny beside what the suction moves about.
fn keeps_its_oil(oil: Film) -> Bool {
  oil.end_flow > 0.0 and (oil.supply_flow - oil.end_flow).abs() <= 1e-3 * oil.end_flow
}

// A film that collapses at the table's cold end might still hold in colder oil. If the oil isn't
// fed colder than its table, only a negative friction puts the balance below it.
table trouble(heat: roots.Outcome, rest: shaft.Outcome, is_fed_colder: Bool) -> Trouble? {
  :found | :floats    | _    => none
  :below | _          | true => :below_table
  _      | :collapses | _    => :collapses
  :above | _          | _    => :above_table
  _      | _          | _    => :unsettled
}

// How the bearing would run if its oil were at this temperature.
data Trial {
  temperature_c: F64,
  viscosity_cst: F64,
  rest: shaft.Rest,
  torque_nm: F64,
  flow_l_min: F64,
}

spec fn Setup.allows(self, trial: Trial) -> Bool {
  @oil.coldest_c() <= trial.temperature_c <= @oil.hottest_c()
    and trial.rest.film.is_never_below(@supply.cavitation_kpa * 1000.0)
}

fn Setup.warm_clearance_um(self, temperature_c: F64) -> F64 {
  claim identical(result, @stated_clearance_um(temperature_c))

  shop = @shop else return F64(@clearance_um)
  F64(@clearance_um) + shop.loosening_um(@bearing.diameter_mm, temperature_c)
}

fn Setup.seizes_at(self, temperature_c: F64) -> Bool {
  not (@warm_clearance_um(temperature_c) >= tightest_um)
}

// How much of the gap is lost for each degree that the oil warms. It's negative if the gap opens.
fn Setup.closing_um_per_c(self) -> F64 { @warm_clearance_um(0.0) - @warm_clearance_um(1.0) }

fn Setup.lowest_c(self) -> F64 { max(@oil.coldest_c(), @supply.temperature_c) }

// Where the table ends, or where the shaft seizes if that comes first.
fn Setup.highest_c(self) -> F64 {
  (low, high) = (@lowest_c(), @oil.hottest_c())
  if not @seizes_at(high) { return high }
  widest_um = @warm_clearance_um(low)
  share = (widest_um - tightest_um) / (widest_um - @warm_clearance_um(high))
  min(low + share * (high - low), high)
}

fn Setup.usual_c(self) -> F64 { @supply.temperature_c + 15.0 }

// A flow may fall off in hot oil, and then a search can leap the first stretch where it's enough.
// So whatever the search finds, the oil is then warmed up to there, in case it settles on the way.
fn Setup.first_balance(self, resolution: Resolution) -> (roots.Outcome, Trial) {
  claim if succeeds { @allows(result.1) and @is_solved(result.1, resolution) }
  claim if succeeds and result.0 is :found { @spare_cooling(result.1).abs() <= 1e-3 }

  guess = @guess(resolution) catch film.Unsettled(_) {
    Guess { near_c: @usual_c(), not_below_c: @lowest_c() }
  }

  found = @balance_heat(resolution, guess.near_c) catch film.Unsettled(unsettled) {
    shed_c = @warm_up_c(resolution, guess.not_below_c, @highest_c()) else fail unsettled
    return @balance_heat(resolution, shed_c)
  }

  until_c = found.1.temperature_c - same_balance_c
  shed_c = @warm_up_c(resolution, guess.not_below_c, until_c) else return found

  // A search that starts with cooling to spare only looks at colder oil.
  @balance_heat(resolution, shed_c)
}

// Of where a balance is, and of where the first can't be.
data Guess { near_c: F64, not_below_c: F64 }

fn Setup.guess(self, resolution: Resolution) -> Guess {
  if @closing_um_per_c() > 0.0 { return @close_up(resolution) }
  (_, trial) = @balance_heat(rough, @usual_c())
  Guess { near_c: trial.temperature_c, not_below_c: @lowest_c() }
}

// A gap that closes chokes the flow, so the stretch where it's enough may be a very short one. Each
// step takes just a small share of the gap, and a smaller one when the heat all but balances. This
// goes on with a shaft that has sunk, which a tighter gap may lift.
fn Setup.close_up(self, resolution: Resolution) -> Guess {
  var temperature_c = @lowest_c(), not_below_c = @lowest_c()
  while temperature_c < @highest_c() {
    trial = @try_at(temperature_c, resolution)
    spare = @spare_cooling(trial)
    if spare >= 0.0 { return Guess { near_c: temperature_c, not_below_c } }
    if temperature_c <= not_below_c { not_below_c = temperature_c + @safe_step_c(trial) }
    lost_um = (-spare / 8.0).clamp(0.005, 0.125) * @warm_clearance_um(temperature_c)
    temperature_c += min(@warming_step_c(temperature_c), lost_um / @closing_um_per_c())
  }

  Guess { near_c: @highest_c(), not_below_c }
}

// Returns the first temperature on the way at which the oil sheds its heat. Nothing is known of the
// heat where the shaft finds no rest, so the oil just goes on warming.
fn Setup.warm_up_c(self, resolution: Resolution, from_c: F64, until_c: F64) -> F64? {
  var temperature_c = from_c
  while temperature_c < until_c {
    tried: Trial? = @try_at(temperature_c, resolution) catch film.Unsettled(_) { none }
    if tried is some(trial) and trial.rest.outcome is not :unbalanced {
      if @spare_cooling(trial) >= 0.0 { return temperature_c }
      temperature_c += @safe_step_c(trial)
    } else {
      temperature_c += @warming_step_c(temperature_c)
    }
  }

  none
}

// How far oil that's short of cooling can warm before it might have enough. So the steps are long
// where the heat is far from a balance, and shrink as it nears one.
fn Setup.safe_step_c(self, trial: Trial) -> F64 {
  var step_c = 6.0 * @warming_step_c(trial.temperature_c)
  while step_c > shortest_step_c and @might_shed_by(trial, trial.temperature_c + step_c) {
    step_c *= 0.9
  }

  step_c
}

// Friction falls with the viscosity and as the gap opens, and the supply's flow grows with the
// gap's cube over the viscosity. The extra half power allows for the shaft's moving off center.
fn Setup.might_shed_by(self, trial: Trial, warmer_c: F64) -> Bool {
  warmer_cst = @oil.cst_at(min(warmer_c, @oil.hottest_c())) else panic("it's inside the table")
  opening = max(@warm_clearance_um(warmer_c) / @warm_clearance_um(trial.temperature_c), 1.0)
  gain = (trial.viscosity_cst / warmer_cst).pow(2.5) * opening.powi(4)
  carried_w = @watts_per_degree(trial) * (warmer_c - @supply.temperature_c)
  gain * carried_w >= trial.torque_nm * @radians_per_s()
}

fn Setup.warming_step_c(self, from_c: F64) -> F64 { 2.0 + 0.05 * (from_c - @supply.temperature_c) }

// The search stays inside the oil's table, so a balance beyond it is never estimated.
fn Setup.balance_heat(self, resolution: Resolution, guess_c: F64) -> (roots.Outcome, Trial) {
  claim if succeeds { @allows(result.1) }
  claim if succeeds {
    @try_at(result.1.temperature_c, resolution) returns trial and identical(trial, result.1)
  }

  claim if succeeds and result.0 is :found { @spare_cooling(result.1).abs() <= 1e-3 }

  temperatures = Search { low: @lowest_c(), high: @highest_c(), tolerance: 1e-3 }
  slope = 0.02 + 1.0 / (guess_c - @supply.temperature_c + 1.0)
  var latest: Trial? = none
  outcome = temperatures.run(guess_c, slope, temperature_c => {
    trial = @try_at(temperature_c, resolution)
    spare = @spare_cooling(trial)
    latest = trial
    spare
  })

  (outcome, latest else panic("a search tries at least one temperature"))
}

// The heat that the oil carries off, less what friction makes. It's a share of the friction's heat
// and one more degree's worth, so that a bearing which barely warms can settle too. Oil that
// flows backward, from the ends to a groove, never makes a balance.
fn Setup.spare_cooling(self, trial: Trial) -> F64 {
  watts_per_degree = @watts_per_degree(trial)
  carried_w = watts_per_degree * (trial.temperature_c - @supply.temperature_c)
  friction_w = trial.torque_nm * @radians_per_s()
  (carried_w - friction_w) / (friction_w.abs() + max(watts_per_degree, 0.0))
}

fn Setup.watts_per_degree(self, trial: Trial) -> F64 {
  trial.flow_l_min / 60_000.0 * @oil.density_kg_m3 * @oil.specific_heat_j_kg_k
}

fn Setup.try_at(self, temperature_c: F64, resolution: Resolution) -> Trial {
  claim if succeeds { @allows(result) }
  claim if succeeds { identical(result.temperature_c, temperature_c) }
  claim if succeeds { @is_solved(result, resolution) }

  viscosity_cst = @oil.cst_at(temperature_c) else panic("the search stays inside the table")
  pascal_seconds = viscosity_cst * 1e-6 * @oil.density_kg_m3
  radius = @bearing.radius_m()
  gap = @gap_m(temperature_c)
  given = Pressures {
    unit: 6.0 * pascal_seconds * @radians_per_s() * (radius / gap).powi(2),
    supply: @supply.pressure_kpa * 1000.0,
    cavitation: @supply.cavitation_kpa * 1000.0,
  }

  load = Force.toward(@duty.to_film_angle(@duty.load_deg), @duty.load_n / radius.powi(2))
  rest = shaft.find_rest(@bearing.sleeve(@duty), load, given, resolution)
  volume = radius.powi(2) * gap
  torque_nm = rest.film.torque() * volume
  flow_m3_s = rest.film.end_flow * @radians_per_s() * volume / 2.0
  Trial { temperature_c, viscosity_cst, rest, torque_nm, flow_l_min: flow_m3_s * 60_000.0 }
}

fn Setup.figures(self, trial: Trial) -> Figures {
  claim identical(result.temperature_c, trial.temperature_c)
  claim identical(result.warm_clearance_um, @stated_clearance_um(trial.temperature_c))
  claim any pressure in trial.rest.film.pressures { identical(pressure, result.lowest_pa) }

  position = trial.rest.film.position
  pressures = trial.rest.film.pressures
  Figures {
    warm_clearance_um: @warm_clearance_um(trial.temperature_c),
    film_um: @gap_m(trial.temperature_c) * 1e6 * (1.0 - position.eccentricity),
    film_deg: @duty.from_film_angle(position.angle),
    eccentricity: position.eccentricity,
    temperature_c: trial.temperature_c,
    viscosity_cst: trial.viscosity_cst,
    friction_w: trial.torque_nm * @radians_per_s(),
    torque_nm: trial.torque_nm,
    flow_l_min: trial.flow_l_min,
    peak_pa: pressures.max() else panic("a film has cells"),
    lowest_pa: pressures.min() else panic("a film has cells"),
  }
}

fn Setup.is_laminar(self, temperature_c: F64, viscosity_cst: F64) -> Bool {
  claim result == (@taylor_number(temperature_c, viscosity_cst) <= 41.3)

  gap = @gap_m(temperature_c)
  reynolds = @radians_per_s() * @bearing.radius_m() * gap / (viscosity_cst * 1e-6)
  reynolds * (gap / @bearing.radius_m()).sqrt() <= laminar_limit
}

fn Setup.radians_per_s(self) -> F64 { @duty.speed_rpm.abs() * tau / 60.0 }

// The gap around a centered shaft, which is half of the clearance.
fn Setup.gap_m(self, temperature_c: F64) -> F64 { @warm_clearance_um(temperature_c) * 0.5e-6 }

// The spec functions below work everything out again from the job's numbers, and share no helper or
// tolerance with this module's code, so that a slip there fails the proof.

spec fn Setup.stated_clearance_um(self, oil_c: F64) -> F64 {
  shop = @shop else return F64(@clearance_um)
  growth = shop.sleeve_growth_um_m_k - shop.shaft_growth_um_m_k
  F64(@clearance_um) + @bearing.diameter_mm * growth * (oil_c - shop.temperature_c) / 1000.0
}

spec fn Setup.stated_load(self) -> Force {
  angle = @duty.load_deg.to_radians() * @duty.speed_rpm.sign()
  size = @duty.load_n / (@bearing.diameter_mm / 2000.0).powi(2)
  Force { x: size * angle.cos(), y: size * angle.sin() }
}

spec fn Setup.stated_pressures(self, temperature_c: F64, viscosity_cst: F64) -> Pressures {
  pascal_seconds = viscosity_cst * 1e-6 * @oil.density_kg_m3
  speed = @duty.speed_rpm.abs() * tau / 60.0
  radius_over_gap = @bearing.diameter_mm / 2000.0 / (@stated_clearance_um(temperature_c) * 0.5e-6)
  Pressures {
    unit: 6.0 * pascal_seconds * speed * radius_over_gap.powi(2),
    supply: @supply.pressure_kpa * 1000.0,
    cavitation: @supply.cavitation_kpa * 1000.0,
  }
}

// The trial's viscosity, film, torque and flow are those of its own temperature.
spec fn Setup.is_solved(self, trial: Trial, resolution: Resolution) -> Bool {
  given = @stated_pressures(trial.temperature_c, trial.viscosity_cst)
  volume =
    (@bearing.diameter_mm / 2000.0).powi(2) * (@stated_clearance_um(trial.temperature_c) * 0.5e-6)
  speed = @duty.speed_rpm.abs() * tau / 60.0
  @oil.cst_at(trial.temperature_c) is some(cst)
    and identical(cst, trial.viscosity_cst)
    and shaft.find_rest(@bearing.sleeve(@duty), @stated_load(), given, resolution) returns rest
    and identical(rest, trial.rest)
    and (rest.outcome is not :floats
      or (shaft.is_in_balance(rest.film, @stated_load())
        and rest.film.position.eccentricity <= 0.999))
    and identical(trial.torque_nm, trial.rest.film.torque() * volume)
    and identical(trial.flow_l_min, trial.rest.film.end_flow * speed * volume / 2.0 * 60_000.0)
}

// The figures are those of a film that's solved at their own viscosity and warm clearance. It
// carries the duty's load, and loses as much oil as it's fed.
spec fn Setup.floats_as_shown(self, figures: Figures, resolution: Resolution) -> Bool {
  given = @stated_pressures(figures.temperature_c, figures.viscosity_cst)
  shaft.find_rest(@bearing.sleeve(@duty), @stated_load(), given, resolution) returns rest
    and shaft.is_in_balance(rest.film, @stated_load())
    and rest.film.position.eccentricity <= 0.999
    and rest.film.end_flow > 0.0
    and (rest.film.supply_flow - rest.film.end_flow).abs() <= 1e-3 * rest.film.end_flow
    and @shows(figures, rest.film)
}

spec fn Setup.shows(self, figures: Figures, oil: Film) -> Bool {
  gap_m = @stated_clearance_um(figures.temperature_c) * 0.5e-6
  volume = (@bearing.diameter_mm / 2000.0).powi(2) * gap_m
  speed = @duty.speed_rpm.abs() * tau / 60.0
  identical(figures.warm_clearance_um, @stated_clearance_um(figures.temperature_c))
    and identical(figures.eccentricity, oil.position.eccentricity)
    and identical(figures.film_um, gap_m * 1e6 * (1.0 - oil.position.eccentricity))
    and identical(figures.torque_nm, oil.torque() * volume)
    and identical(figures.friction_w, figures.torque_nm * speed)
    and identical(figures.flow_l_min, oil.end_flow * speed * volume / 2.0 * 60_000.0)
    and every pressure in oil.pressures { figures.lowest_pa <= pressure <= figures.peak_pa }
    and oil.pressures.any(pressure => identical(pressure, figures.lowest_pa))
    and oil.pressures.any(pressure => identical(pressure, figures.peak_pa))
}

// The heat that's unaccounted for is at most 0.1% of the friction's, and a thousandth of a degree.
spec fn Setup.sheds_its_heat(self, figures: Figures) -> Bool {
  watts_per_degree = figures.flow_l_min / 60_000.0 * @oil.density_kg_m3 * @oil.specific_heat_j_kg_k
  carried_w = watts_per_degree * (figures.temperature_c - @supply.temperature_c)
  scale_w = figures.friction_w.abs() + max(watts_per_degree, 0.0)
  ((carried_w - figures.friction_w) / scale_w).abs() <= 1e-3
}

spec fn Setup.taylor_number(self, temperature_c: F64, viscosity_cst: F64) -> F64 {
  radius_m = @bearing.diameter_mm / 2000.0
  gap_m = @stated_clearance_um(temperature_c) * 0.5e-6
  surface_speed = @duty.speed_rpm.abs() * tau / 60.0 * radius_m
  surface_speed * gap_m / (viscosity_cst * 1e-6) * (gap_m / radius_m).sqrt()
}
