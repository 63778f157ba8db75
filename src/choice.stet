// Tries every oil at every clearance, and picks the best.
import parallel
import ./bearings { Clearance, are_ascending }
import ./candidates { Candidate, Runner, meets_limits }
import ./grid { Resolution }
import ./jobs { Job }

// `best` is a position in `tried`, which goes an oil at a time, from tight to loose.
pub data Choice { tried: List<Candidate>, best: Size? }

pub spec fn is_in_order(tried: [Candidate]) -> Bool {
  every i in 0..tried.size {
    every j in i + 1..tried.size {
      tried[i].oil < tried[j].oil
        or (tried[i].oil == tried[j].oil and tried[i].clearance_um < tried[j].clearance_um)
    }
  }
}

pub fn choose(job: Job, resolution: Resolution = grid.standard) -> Choice {
  // Only listed oils are offered, and each was run in all of the duties.
  claim every candidate in result.tried { candidate.is_run_in_every_duty(job, resolution) }

  // No oil and no clearance is left out, none is added, and none is tried twice.
  claim every oil in 0..job.oils.size {
    every clearance_um: Clearance {
      if job.sweep().includes(clearance_um) {
        any candidate in result.tried {
          candidate.oil == oil and candidate.clearance_um == clearance_um
        }
      }
    }
  }

  claim every candidate in result.tried { job.sweep().includes(candidate.clearance_um) }
  claim is_in_order(result.tried)

  claim if result.best is some(best) {
    best < result.tried.size and every run in result.tried[best].runs { meets_limits(job, run) }
  }

  claim (result.best is not none) == result.tried.any(candidate => candidate.is_acceptable(job))
  claim if result.best is some(best) { has_most_room(job, result.tried, best) }

  tried = try_every_oil(job, job.sweep().clearances(), (oil, clearance_um) => {
    candidates.run_duties(job, oil, clearance_um, resolution)
  })

  Choice { best: find_best(job, tried), tried }
}

// Every oil was tried at each of these clearances, and at no other.
pub spec fn is_complete(job: Job, clearances: [Clearance], tried: [Candidate]) -> Bool {
  (every candidate in tried { clearances.has(candidate.clearance_um) })
    and every oil in 0..job.oils.size {
      every clearance_um in clearances {
        any candidate in tried {
          candidate.oil == oil and candidate.clearance_um == clearance_um
        }
      }
    }
}

pub fn try_every_oil(job: Job, clearances: [Clearance], runner: Runner) -> List<Candidate> {
  proved require are_ascending(clearances)

  claim every candidate in result { candidate.is_run_by(job, runner) }
  claim is_complete(job, clearances, result)
  claim is_in_order(result)

  tried = parallel.filled_by(job.oils.size * clearances.size, at => {
    candidates.assess_by(runner, at / clearances.size, clearances[at % clearances.size])
  })

  prove every oil in 0..job.oils.size {
    every at, clearance_um in clearances {
      tried[oil * clearances.size + at].oil == oil
        and tried[oil * clearances.size + at].clearance_um == clearance_um
    }
  }

  tried
}

// How near the candidate comes to a limit in its worst duty, where 1 is at the limit. For the film
// that's what it needs over what it has, and for the oil its rise over the rise that's allowed.
pub fn strain(job: Job, candidate: Candidate) -> F64 {
  allowed_rise = job.limits.max_temperature_c - job.supply.temperature_c
  var worst = 0.0
  for run in candidate.runs {
    :steady(figures) = run else return F64.infinity()
    thinness = candidates.needed_film_um(job) / figures.film_um
    heat = (figures.temperature_c - job.supply.temperature_c) / allowed_rise
    worst = max(worst, max(thinness, heat))
  }

  worst
}

// No acceptable candidate is under less strain, and of equals it's the first.
spec fn has_most_room(job: Job, tried: [Candidate], best: Size) -> Bool {
  best < tried.size and every at, other in tried {
    if other.is_acceptable(job) {
      not (strain(job, other) < strain(job, tried[best]))
        and (at >= best or strain(job, other) != strain(job, tried[best]))
    }
  }
}

fn find_best(job: Job, tried: [Candidate]) -> Size? {
  claim (result is not none) == tried.any(candidate => candidate.is_acceptable(job))
  claim if result is some(best) { best < tried.size and tried[best].is_acceptable(job) }
  claim if result is some(best) { has_most_room(job, tried, best) }

  var best: Size? = none
  for at, candidate in tried {
    if not candidate.is_acceptable(job) { continue }
    if best is some(so_far) and not (strain(job, candidate) < strain(job, tried[so_far])) {
      continue
    }

    best = at
  }

  best
}

// Returns the positions of the tightest and the loosest candidate that can be reached from `best`
// with the same oil, and without passing one that's rejected.
pub fn acceptable_range(job: Job, tried: [Candidate], best: Size) -> (Size, Size) {
  require best < tried.size, tried[best].is_acceptable(job)

  claim result.0 <= best <= result.1 < tried.size
  claim every at in result.0..=result.1 {
    tried[at].oil == tried[best].oil and tried[at].is_acceptable(job)
  }

  // It stops only at another oil, a rejected clearance or an end of the list.
  claim every at, other in tried {
    if at == result.0 - 1 or at == result.1 + 1 {
      other.oil != tried[best].oil or not other.is_acceptable(job)
    }
  }

  // The user sees only the two clearances, and may pick any that lies between them.
  claim if is_in_order(tried) {
    every other in tried {
      if other.oil == tried[best].oil
          and tried[result.0].clearance_um <= other.clearance_um <= tried[result.1].clearance_um {
        every run in other.runs { meets_limits(job, run) }
      }
    }
  }

  var first = best, last = best
  while first > 0 and can_stand_in(job, tried[first - 1], tried[best]) { first -= 1 }
  while last + 1 < tried.size and can_stand_in(job, tried[last + 1], tried[best]) { last += 1 }
  (first, last)
}

fn can_stand_in(job: Job, other: Candidate, best: Candidate) -> Bool {
  other.oil == best.oil and other.is_acceptable(job)
}
