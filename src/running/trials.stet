// Works out how a bearing would run at one oil temperature, whether or not its heat balances there.
part of running

// With less of a warm clearance than this, the shaft seizes.
const tightest_um = 1.0

// How the bearing would run if its oil were at this temperature.
data Trial {
  temperature_c: F64,
  viscosity_cst: F64,
  rest: shaft.Rest,
  torque_nm: F64,
  flow_l_min: F64,
}

fn Setup.try_at(self, temperature_c: F64, resolution: Resolution) -> Trial {
  claim if succeeds { @allows(result) }
  claim if succeeds { identical(result.temperature_c, temperature_c) }
  claim if succeeds { @is_solved(result, resolution) }

  viscosity_cst = @oil.cst_at(temperature_c) else panic("the search stays inside the table")
  pascal_seconds = viscosity_cst * 1e-6 * @oil.density_kg_m3
  radius = @bearing.radius_m()
  gap = @gap_m(temperature_c)
  given = Pressures {
    unit: 6.0 * pascal_seconds * @radians_per_s() * (radius / gap).powi(2),
    supply: @supply.pressure_kpa * 1000.0,
    cavitation: @supply.cavitation_kpa * 1000.0,
  }

  load = Force.toward(@duty.to_film_angle(@duty.load_deg), @duty.load_n / radius.powi(2))
  rest = shaft.find_rest(@bearing.sleeve(@duty), load, given, resolution)
  volume = radius.powi(2) * gap
  torque_nm = rest.film.torque() * volume
  flow_m3_s = rest.film.end_flow * @radians_per_s() * volume / 2.0
  Trial { temperature_c, viscosity_cst, rest, torque_nm, flow_l_min: flow_m3_s * 60_000.0 }
}

// The heat that the oil carries off, less what friction makes. It's a share of the friction's heat
// and one more degree's worth, so that a bearing which barely warms can settle too. Oil that
// flows backward, from the ends to a groove, never makes a balance.
fn Setup.spare_cooling(self, trial: Trial) -> F64 {
  watts_per_degree = @watts_per_degree(trial)
  carried_w = watts_per_degree * (trial.temperature_c - @supply.temperature_c)
  friction_w = trial.torque_nm * @radians_per_s()
  (carried_w - friction_w) / (friction_w.abs() + max(watts_per_degree, 0.0))
}

fn Setup.watts_per_degree(self, trial: Trial) -> F64 {
  trial.flow_l_min / 60_000.0 * @oil.density_kg_m3 * @oil.specific_heat_j_kg_k
}

fn Setup.warm_clearance_um(self, temperature_c: F64) -> F64 {
  claim identical(result, @stated_clearance_um(temperature_c))

  shop = @shop else return F64(@clearance_um)
  F64(@clearance_um) + shop.loosening_um(@bearing.diameter_mm, temperature_c)
}

fn Setup.seizes_at(self, temperature_c: F64) -> Bool {
  not (@warm_clearance_um(temperature_c) >= tightest_um)
}

fn Setup.radians_per_s(self) -> F64 { @duty.speed_rpm.abs() * tau / 60.0 }

// The gap around a centered shaft, which is half of the clearance.
fn Setup.gap_m(self, temperature_c: F64) -> F64 { @warm_clearance_um(temperature_c) * 0.5e-6 }

// The spec functions below work everything out again from the job's numbers, and share no helper or
// tolerance with this module's code, so that a slip there fails the proof.

spec fn Setup.allows(self, trial: Trial) -> Bool {
  @oil.coldest_c() <= trial.temperature_c <= @oil.hottest_c()
    and trial.rest.film.is_never_below(@supply.cavitation_kpa * 1000.0)
}

spec fn Setup.stated_clearance_um(self, oil_c: F64) -> F64 {
  shop = @shop else return F64(@clearance_um)
  growth = shop.sleeve_growth_um_m_k - shop.shaft_growth_um_m_k
  F64(@clearance_um) + @bearing.diameter_mm * growth * (oil_c - shop.temperature_c) / 1000.0
}

spec fn Setup.stated_load(self) -> Force {
  angle = @duty.load_deg.to_radians() * @duty.speed_rpm.sign()
  size = @duty.load_n / (@bearing.diameter_mm / 2000.0).powi(2)
  Force { x: size * angle.cos(), y: size * angle.sin() }
}

spec fn Setup.stated_pressures(self, temperature_c: F64, viscosity_cst: F64) -> Pressures {
  pascal_seconds = viscosity_cst * 1e-6 * @oil.density_kg_m3
  speed = @duty.speed_rpm.abs() * tau / 60.0
  radius_over_gap = @bearing.diameter_mm / 2000.0 / (@stated_clearance_um(temperature_c) * 0.5e-6)
  Pressures {
    unit: 6.0 * pascal_seconds * speed * radius_over_gap.powi(2),
    supply: @supply.pressure_kpa * 1000.0,
    cavitation: @supply.cavitation_kpa * 1000.0,
  }
}

// The trial's viscosity, film, torque and flow are those of its own temperature.
spec fn Setup.is_solved(self, trial: Trial, resolution: Resolution) -> Bool {
  given = @stated_pressures(trial.temperature_c, trial.viscosity_cst)
  volume =
    (@bearing.diameter_mm / 2000.0).powi(2) * (@stated_clearance_um(trial.temperature_c) * 0.5e-6)
  speed = @duty.speed_rpm.abs() * tau / 60.0
  @oil.cst_at(trial.temperature_c) is some(cst)
    and identical(cst, trial.viscosity_cst)
    and shaft.find_rest(@bearing.sleeve(@duty), @stated_load(), given, resolution) returns rest
    and identical(rest, trial.rest)
    and (rest.outcome is not :floats
      or (shaft.is_in_balance(rest.film, @stated_load())
        and rest.film.position.eccentricity <= 0.999))
    and identical(trial.torque_nm, trial.rest.film.torque() * volume)
    and identical(trial.flow_l_min, trial.rest.film.end_flow * speed * volume / 2.0 * 60_000.0)
}
