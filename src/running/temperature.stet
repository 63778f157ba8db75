// Finds the temperature at which the oil settles.
part of running

// Rough cells are far quicker, and leave the proper ones only the last degree to find.
const rough = Resolution { around: 24, along: 3 }

// Balances that are closer together than this aren't told apart.
const same_balance_c = 0.5

// The oil may pass a stretch in which it sheds its heat, if that's shorter than this.
const shortest_step_c = 0.1

// How much of the gap is lost for each degree that the oil warms. It's negative if the gap opens.
fn Setup.closing_um_per_c(self) -> F64 { @warm_clearance_um(0.0) - @warm_clearance_um(1.0) }

fn Setup.lowest_c(self) -> F64 { max(@oil.coldest_c(), @supply.temperature_c) }

// Where the table ends, or where the shaft seizes if that comes first.
fn Setup.highest_c(self) -> F64 {
  (low, high) = (@lowest_c(), @oil.hottest_c())
  if not @seizes_at(high) { return high }
  widest_um = @warm_clearance_um(low)
  share = (widest_um - tightest_um) / (widest_um - @warm_clearance_um(high))
  min(low + share * (high - low), high)
}

fn Setup.usual_c(self) -> F64 { @supply.temperature_c + 15.0 }

// A flow may fall off in hot oil, and then a search can leap the first stretch where it's enough.
// So whatever the search finds, the oil is then warmed up to there, in case it settles on the way.
fn Setup.first_balance(self, resolution: Resolution) -> (roots.Outcome, Trial) {
  claim if succeeds { @allows(result.1) and @is_solved(result.1, resolution) }
  claim if succeeds and result.0 is :found { @spare_cooling(result.1).abs() <= 1e-3 }

  guess = @guess(resolution) catch film.Unsettled(_) {
    Guess { near_c: @usual_c(), not_below_c: @lowest_c() }
  }

  found = @balance_heat(resolution, guess.near_c) catch film.Unsettled(unsettled) {
    shed_c = @warm_up_c(resolution, guess.not_below_c, @highest_c()) else fail unsettled
    return @balance_heat(resolution, shed_c)
  }

  until_c = found.1.temperature_c - same_balance_c
  shed_c = @warm_up_c(resolution, guess.not_below_c, until_c) else return found

  // A search that starts with cooling to spare only looks at colder oil.
  @balance_heat(resolution, shed_c)
}

// Of where a balance is, and of where the first can't be.
data Guess { near_c: F64, not_below_c: F64 }

fn Setup.guess(self, resolution: Resolution) -> Guess {
  if @closing_um_per_c() > 0.0 { return @close_up(resolution) }
  (_, trial) = @balance_heat(rough, @usual_c())
  Guess { near_c: trial.temperature_c, not_below_c: @lowest_c() }
}

// A gap that closes chokes the flow, so the stretch where it's enough may be a very short one. Each
// step takes just a small share of the gap, and a smaller one when the heat all but balances. This
// goes on with a shaft that has sunk, which a tighter gap may lift.
fn Setup.close_up(self, resolution: Resolution) -> Guess {
  var temperature_c = @lowest_c(), not_below_c = @lowest_c()
  while temperature_c < @highest_c() {
    trial = @try_at(temperature_c, resolution)
    spare = @spare_cooling(trial)
    if spare >= 0.0 { return Guess { near_c: temperature_c, not_below_c } }
    if temperature_c <= not_below_c { not_below_c = temperature_c + @safe_step_c(trial) }
    lost_um = (-spare / 8.0).clamp(0.005, 0.125) * @warm_clearance_um(temperature_c)
    temperature_c += min(@warming_step_c(temperature_c), lost_um / @closing_um_per_c())
  }

  Guess { near_c: @highest_c(), not_below_c }
}

// Returns the first temperature on the way at which the oil sheds its heat. Nothing is known of the
// heat where the shaft finds no rest, so the oil just goes on warming.
fn Setup.warm_up_c(self, resolution: Resolution, from_c: F64, until_c: F64) -> F64? {
  var temperature_c = from_c
  while temperature_c < until_c {
    tried: Trial? = @try_at(temperature_c, resolution) catch film.Unsettled(_) { none }
    if tried is some(trial) and trial.rest.outcome is not :unbalanced {
      if @spare_cooling(trial) >= 0.0 { return temperature_c }
      temperature_c += @safe_step_c(trial)
    } else {
      temperature_c += @warming_step_c(temperature_c)
    }
  }

  none
}

// How far oil that's short of cooling can warm before it might have enough. So the steps are long
// where the heat is far from a balance, and shrink as it nears one.
fn Setup.safe_step_c(self, trial: Trial) -> F64 {
  var step_c = 6.0 * @warming_step_c(trial.temperature_c)
  while step_c > shortest_step_c and @might_shed_by(trial, trial.temperature_c + step_c) {
    step_c *= 0.9
  }

  step_c
}

// Friction falls with the viscosity and as the gap opens, and the supply's flow grows with the
// gap's cube over the viscosity. The extra half power allows for the shaft's moving off center.
fn Setup.might_shed_by(self, trial: Trial, warmer_c: F64) -> Bool {
  warmer_cst = @oil.cst_at(min(warmer_c, @oil.hottest_c())) else panic("it's inside the table")
  opening = max(@warm_clearance_um(warmer_c) / @warm_clearance_um(trial.temperature_c), 1.0)
  gain = (trial.viscosity_cst / warmer_cst).pow(2.5) * opening.powi(4)
  carried_w = @watts_per_degree(trial) * (warmer_c - @supply.temperature_c)
  gain * carried_w >= trial.torque_nm * @radians_per_s()
}

fn Setup.warming_step_c(self, from_c: F64) -> F64 { 2.0 + 0.05 * (from_c - @supply.temperature_c) }

// The search stays inside the oil's table, so a balance beyond it is never estimated.
fn Setup.balance_heat(self, resolution: Resolution, guess_c: F64) -> (roots.Outcome, Trial) {
  claim if succeeds { @allows(result.1) }
  claim if succeeds {
    @try_at(result.1.temperature_c, resolution) returns trial and identical(trial, result.1)
  }

  claim if succeeds and result.0 is :found { @spare_cooling(result.1).abs() <= 1e-3 }

  temperatures = Search { low: @lowest_c(), high: @highest_c(), tolerance: 1e-3 }
  slope = 0.02 + 1.0 / (guess_c - @supply.temperature_c + 1.0)
  var latest: Trial? = none
  outcome = temperatures.run(guess_c, slope, temperature_c => {
    trial = @try_at(temperature_c, resolution)
    spare = @spare_cooling(trial)
    latest = trial
    spare
  })

  (outcome, latest else panic("a search tries at least one temperature"))
}
