// Runs one oil and clearance through every duty, and says what's wrong with it.
import ./bearings { Clearance, Duty }
import ./grid { Resolution }
import ./jobs { Job }
import ./running { Run, Setup, Trouble }

// `oil` is a position in the job's list, and there's a run for each of its duties, in order.
pub data Candidate { oil: Size, clearance_um: Clearance, runs: List<Run> }

pub fn assess(
  job: Job,
  oil: Size,
  clearance_um: Clearance,
  resolution: Resolution = grid.standard,
) -> Candidate {
  require oil < job.oils.size

  claim result.oil == oil and result.clearance_um == clearance_um
  claim result.is_run_in_every_duty(job, resolution)

  Candidate { oil, clearance_um, runs: run_duties(job, oil, clearance_um, resolution) }
}

pub fn run_duties(
  job: Job,
  oil: Size,
  clearance_um: Clearance,
  resolution: Resolution,
) -> List<Run> {
  require oil < job.oils.size

  claim Candidate { oil, clearance_um, runs: result }.is_run_in_every_duty(job, resolution)

  job.duties.map(duty => setup(job, oil, clearance_um, duty).run(resolution))
}

// Gives the runs of one oil at one clearance. A search takes this as a parameter, so that a test
// can look its runs up instead of solving them.
pub type Runner = pure fn(Size, Clearance) -> List<Run>

pub fn assess_by(runner: Runner, oil: Size, clearance_um: Clearance) -> Candidate {
  Candidate { oil, clearance_um, runs: runner(oil, clearance_um) }
}

pub spec fn Candidate.is_run_by(self, job: Job, runner: Runner) -> Bool {
  @oil < job.oils.size
    and assess_by(runner, @oil, @clearance_um) returns _
    and identical(self, assess_by(runner, @oil, @clearance_um))
}

pub spec fn Candidate.is_run_in_every_duty(self, job: Job, resolution: Resolution) -> Bool {
  @oil < job.oils.size and @runs.size == job.duties.size and every at, duty in job.duties {
    asked = Setup {
      bearing: job.bearing,
      supply: job.supply,
      oil: job.oils[@oil],
      clearance_um: @clearance_um,
      duty,
      shop: job.shop,
    }

    identical(@runs[at], asked.run(resolution))
  }
}

fn setup(job: Job, oil: Size, clearance_um: Clearance, duty: Duty) -> Setup {
  Setup {
    bearing: job.bearing,
    supply: job.supply,
    oil: job.oils[oil],
    clearance_um,
    duty,
    shop: job.shop,
  }
}

pub fn needed_film_um(job: Job) -> F64 {
  job.limits.roughness_factor * (job.bearing.shaft_ra_um + job.bearing.sleeve_ra_um)
}

pub type Fault = too_thin | too_hot | troubled(Trouble)

pub fn faults(job: Job, run: Run) -> List<Fault> {
  figures = match run {
    :steady(found) => found
    :troubled(trouble) => return [:troubled(trouble)]
  }

  // Each test is for what's good, so that a figure that isn't a number fails it.
  var found = List<Fault>()
  if not (figures.film_um >= needed_film_um(job)) { found.push(:too_thin) }
  if not (figures.temperature_c <= job.limits.max_temperature_c) { found.push(:too_hot) }
  found
}

pub spec fn meets_limits(job: Job, run: Run) -> Bool {
  run is :steady(figures)
    and figures.film_um
      >= job.limits.roughness_factor * (job.bearing.shaft_ra_um + job.bearing.sleeve_ra_um)
    and figures.temperature_c <= job.limits.max_temperature_c
}

pub fn Candidate.is_acceptable(self, job: Job) -> Bool {
  claim result == every run in @runs { meets_limits(job, run) }

  // Whatever factor the job asks for, the film clears both surfaces. The millionth is for rounding.
  claim if result {
    every run in @runs {
      run is :steady(figures)
        and figures.film_um > job.bearing.shaft_ra_um
        and figures.film_um > job.bearing.sleeve_ra_um
        and figures.film_um >= 0.999_999 * (job.bearing.shaft_ra_um + job.bearing.sleeve_ra_um)
    }
  }

  @runs.all(run => faults(job, run).is_empty())
}
