// Tries every oil at every clearance, and picks the best.
import parallel
import ./candidates { Candidate, meets_limits }
import ./grid { Resolution }
import ./jobs { Job }

// `best` is a position in `tried`, which goes an oil at a time, from tight to loose.
pub data Choice { tried: List<Candidate>, best: Size? }

pub fn choose(job: Job, resolution: Resolution = grid.standard) -> Choice {
  // Only listed oils are offered, and each was run in all of the duties.
  claim every candidate in result.tried { candidate.is_run_in_every_duty(job, resolution) }

  claim if result.best is some(best) {
    best < result.tried.size and every run in result.tried[best].runs { meets_limits(job, run) }
  }

  claim (result.best is not none) == result.tried.any(candidate => candidate.is_acceptable(job))

  clearances = job.sweep().clearances()
  tried = parallel.filled_by(job.oils.size * clearances.size, at => {
    candidates.assess(job, at / clearances.size, clearances[at % clearances.size], resolution)
  })

  Choice { best: find_best(job, tried), tried }
}

// How near the candidate comes to a limit in its worst duty, where 1 is at the limit. For the film
// that's what it needs over what it has, and for the oil its rise over the rise that's allowed.
fn strain(job: Job, candidate: Candidate) -> F64 {
  allowed_rise = job.limits.max_temperature_c - job.supply.temperature_c
  var worst = 0.0
  for run in candidate.runs {
    :steady(figures) = run else return F64.infinity()
    thinness = candidates.needed_film_um(job) / figures.film_um
    heat = (figures.temperature_c - job.supply.temperature_c) / allowed_rise
    worst = max(worst, max(thinness, heat))
  }

  worst
}

// Of equals, it takes the first.
fn find_best(job: Job, tried: [Candidate]) -> Size? {
  claim (result is not none) == tried.any(candidate => candidate.is_acceptable(job))
  claim if result is some(best) { best < tried.size and tried[best].is_acceptable(job) }

  var best: Size? = none
  for at, candidate in tried {
    if not candidate.is_acceptable(job) { continue }
    if best is some(so_far) and not (strain(job, candidate) < strain(job, tried[so_far])) {
      continue
    }

    best = at
  }

  best
}

// Returns the positions of the tightest and the loosest candidate that can be reached from `best`
// with the same oil, and without passing one that's rejected.
pub fn acceptable_range(job: Job, tried: [Candidate], best: Size) -> (Size, Size) {
  require best < tried.size, tried[best].is_acceptable(job)

  claim result.0 <= best <= result.1 < tried.size
  claim every at in result.0..=result.1 {
    tried[at].oil == tried[best].oil and tried[at].is_acceptable(job)
  }

  claim result.0 == 0 or not can_stand_in(job, tried[result.0 - 1], tried[best])
  claim result.1 == tried.size - 1 or not can_stand_in(job, tried[result.1 + 1], tried[best])

  var first = best, last = best
  while first > 0 and can_stand_in(job, tried[first - 1], tried[best]) { first -= 1 }
  while last + 1 < tried.size and can_stand_in(job, tried[last + 1], tried[best]) { last += 1 }
  (first, last)
}

fn can_stand_in(job: Job, other: Candidate, best: Candidate) -> Bool {
  other.oil == best.oil and other.is_acceptable(job)
}
