// Finds the temperature at which the oil settles: the first *balance* that it reaches as it warms,
// where it carries off just the heat that friction makes.
//
// There may be several balances, since the flow can fall off in hot oil. So there are three stages:
// 1. `estimate` says about where a balance is.
// 2. `home_in` finds a balance from there, exactly and in few trials. It may leap an earlier one.
// 3. `find_earlier_cooling` warms the oil up to there, in steps that shouldn't leap one. If the oil
//    sheds its heat on the way, `home_in` starts again from that temperature.
part of running

// These cells are far quicker than the proper ones. They only serve for an estimate, since they
// miss much of a starved flow.
const rough = Resolution { around: 24, along: 3 }

// With nothing better to go by, a search starts this far above the supply, as a typical bearing
// runs.
const typical_rise_c = 15.0

// The heat balances when `spare_cooling` is this near to 0.
const heat_tolerance = 1e-3

// Balances that are closer together than this aren't told apart.
const same_balance_c = 0.5

fn Setup.first_balance(self, resolution: Resolution) -> (roots.Outcome, Trial) {
  claim if succeeds { @allows(result.1) and @is_solved(result.1, resolution) }
  claim if succeeds and result.0 is :found { @spare_cooling(result.1).abs() <= 1e-3 }

  estimate = @estimate(resolution) catch film.Unsettled(_) {
    Estimate { near_c: @typical_c(), ruled_out_below_c: @lowest_c() }
  }

  from_c = estimate.ruled_out_below_c
  found = @home_in(estimate.near_c, resolution) catch film.Unsettled(unsettled) {
    // The oil may settle before it gets to the film that couldn't be solved.
    shed_c = @find_earlier_cooling(from_c, @highest_c(), resolution) else fail unsettled
    return @home_in(shed_c, resolution)
  }

  until_c = found.1.temperature_c - same_balance_c
  shed_c = @find_earlier_cooling(from_c, until_c, resolution) else return found
  @home_in(shed_c, resolution)
}

// Every stage stays between this and `highest_c`, so a balance beyond the table is never guessed
// at.
fn Setup.lowest_c(self) -> F64 { max(@oil.coldest_c(), @supply.temperature_c) }

// Where the table ends, or where the shaft seizes if that comes first.
fn Setup.highest_c(self) -> F64 {
  (low, high) = (@lowest_c(), @oil.hottest_c())
  if not @seizes_at(high) { return high }
  widest_um = @warm_clearance_um(low)
  share = (widest_um - tightest_um) / (widest_um - @warm_clearance_um(high))
  min(low + share * (high - low), high)
}

fn Setup.typical_c(self) -> F64 { @supply.temperature_c + typical_rise_c }

// How much of the gap is lost for each degree that the oil warms. It's negative if the gap opens.
fn Setup.closing_um_per_c(self) -> F64 { @warm_clearance_um(0.0) - @warm_clearance_um(1.0) }

data Estimate {
  near_c: F64,             // where stage 2 starts
  ruled_out_below_c: F64,  // where stage 3 starts, as colder oil is known to be short of cooling
}

// Stage 1.
fn Setup.estimate(self, resolution: Resolution) -> Estimate {
  if @closing_um_per_c() > 0.0 { return @estimate_for_closing_gap(resolution) }
  (_, trial) = @home_in(@typical_c(), rough)
  Estimate { near_c: trial.temperature_c, ruled_out_below_c: @lowest_c() }
}

// A gap that closes chokes the flow, so the oil may shed its heat over only a very short stretch,
// and it takes a warm-up to find that. This goes on with a shaft that has sunk, which a tighter gap
// may lift.
fn Setup.estimate_for_closing_gap(self, resolution: Resolution) -> Estimate {
  var ruled_out_below_c = @lowest_c()
  shed_c = @warm_up(
    @lowest_c(),
    @highest_c(),
    at_c => @try_at(at_c, resolution),
    trial => {
      // So long as these steps are safe ones too, stage 3 needn't go over them again.
      if trial.temperature_c <= ruled_out_below_c {
        ruled_out_below_c = trial.temperature_c + @safe_step_c(trial)
      }

      @closing_step_c(trial)
    },
  )

  Estimate { near_c: shed_c else @highest_c(), ruled_out_below_c }
}

// An oil, and so its friction, loses about this share of its viscosity for each degree.
const thinning_per_c = 0.02

// Stage 2. If the oil has cooling to spare at `start_c`, this looks only at colder oil.
fn Setup.home_in(self, start_c: F64, resolution: Resolution) -> (roots.Outcome, Trial) {
  claim if succeeds { @allows(result.1) }
  claim if succeeds {
    @try_at(result.1.temperature_c, resolution) returns trial and identical(trial, result.1)
  }

  claim if succeeds and result.0 is :found { @spare_cooling(result.1).abs() <= 1e-3 }

  temperatures = Search { low: @lowest_c(), high: @highest_c(), tolerance: heat_tolerance }

  // Near a balance, each degree thins the oil, and carries off one more degree's worth of heat.
  slope = thinning_per_c + 1.0 / (start_c - @supply.temperature_c + 1.0)
  var latest: Trial? = none
  outcome = temperatures.run(start_c, slope, temperature_c => {
    trial = @try_at(temperature_c, resolution)
    spare = @spare_cooling(trial)
    latest = trial
    spare
  })

  (outcome, latest else panic("a search tries at least one temperature"))
}

// Stage 3. Returns the first temperature on the way at which the oil sheds its heat.
fn Setup.find_earlier_cooling(self, from_c: F64, until_c: F64, resolution: Resolution) -> F64? {
  @warm_up(from_c, until_c, at_c => @try_at_rest(at_c, resolution), trial => @safe_step_c(trial))
}

// Returns none if the film can't be solved or the shaft finds no rest.
fn Setup.try_at_rest(self, temperature_c: F64, resolution: Resolution) -> Trial? {
  trial = @try_at(temperature_c, resolution) catch film.Unsettled(_) { return none }
  if trial.rest.outcome is :unbalanced { none } else { trial }
}

// Warms the oil by `step_c` after each trial, and returns the first temperature at which it sheds
// its heat. Where there's no trial, nothing is known of the heat, so the oil just goes on warming.
fn Setup.warm_up<E>(
  self,
  from_c: F64,
  until_c: F64,
  trial_at: fn(F64) -> Trial? fails E,
  step_c: fn(Trial) -> F64,
) -> F64? {
  var temperature_c = from_c
  while temperature_c < until_c {
    if trial_at(temperature_c) is some(trial) {
      if @spare_cooling(trial) >= 0.0 { return temperature_c }
      temperature_c += step_c(trial)
    } else {
      temperature_c += @basic_step_c(temperature_c)
    }
  }

  none
}

// The three sizes of step follow. Their numbers trade trials against the chance of leaping a
// balance, and the tests hold them to a plain warm-up.

// A basic step grows with the rise, since each degree changes less in oil that's already hot.
const first_step_c = 2.0
const step_per_degree_risen = 0.05

fn Setup.basic_step_c(self, from_c: F64) -> F64 {
  first_step_c + step_per_degree_risen * (from_c - @supply.temperature_c)
}

// A closing step takes the most of the gap when the oil carries off none of the heat, and less in
// proportion as it nears a balance. The least keeps it moving when the heat all but balances.
const most_of_gap = 0.125
const least_of_gap = 0.005

fn Setup.closing_step_c(self, trial: Trial) -> F64 {
  share = (-@spare_cooling(trial) * most_of_gap).clamp(least_of_gap, most_of_gap)
  lost_um = share * @warm_clearance_um(trial.temperature_c)
  min(@basic_step_c(trial.temperature_c), lost_um / @closing_um_per_c())
}

// `might_shed_by` judges from one trial, so it's trusted only this many basic steps ahead.
const farthest_basic_steps = 6.0

// A step that's too long is cut by just a tenth at a time, as that costs far less than a trial.
const step_cut = 0.9

// The oil may pass a stretch in which it sheds its heat, if that's shorter than this.
const shortest_step_c = 0.1

// A safe step is how far oil that's short of cooling can warm before it might have enough. So it's
// long where the heat is far from a balance, and shrinks as it nears one.
fn Setup.safe_step_c(self, trial: Trial) -> F64 {
  var step_c = farthest_basic_steps * @basic_step_c(trial.temperature_c)
  while step_c > shortest_step_c and @might_shed_by(trial, trial.temperature_c + step_c) {
    step_c *= step_cut
  }

  step_c
}

// As oil thins, its friction falls and its flow grows, which is one power each. The extra half
// allows for the shaft's moving off center.
const thinning_power = 2.5

// As a gap opens, the friction falls in proportion, and the flow grows with the gap's cube.
const opening_power = 4

fn Setup.might_shed_by(self, trial: Trial, warmer_c: F64) -> Bool {
  warmer_cst = @oil.cst_at(min(warmer_c, @oil.hottest_c())) else panic("it's inside the table")
  opening = max(@warm_clearance_um(warmer_c) / @warm_clearance_um(trial.temperature_c), 1.0)
  gain = (trial.viscosity_cst / warmer_cst).pow(thinning_power) * opening.powi(opening_power)
  carried_w = @watts_per_degree(trial) * (warmer_c - @supply.temperature_c)
  gain * carried_w >= trial.torque_nm * @radians_per_s()
}
