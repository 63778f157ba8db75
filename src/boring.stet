// Picks the oil and the fit that have the most room to spare, from new to worn. The maker's fit
// comes before the other usual ones, and those before the fallbacks.
import parallel
import ./bearings { Clearance, are_ascending }
import ./candidates { Candidate, meets_limits }
import ./choice { is_in_order }
import ./fits { Fit }
import ./grid { Resolution }
import ./jobs { Job }
import ./plans { Plan }

// Outside a fit, the first rejected clearance ends the search, so only a few are tried at once.
const batch_size = 8

// `oil` is a position in the job's list.
pub data Offer { oil: Size, fit: Fit }

// `tried` goes an oil at a time, from tight to loose.
pub data Boring { tried: List<Candidate>, best: Offer? }

pub fn choose(job: Job, plan: Plan, resolution: Resolution = grid.standard) -> Boring {
  // Every listed oil is run in every duty at each of the usual fits' key clearances. All else
  // that's tried is a fine step, or is for a fallback once those fits are all rejected.
  claim every oil in 0..job.oils.size {
    every clearance_um in plan.key_clearances(plan.usual) {
      was_tried(result.tried, oil, clearance_um)
    }
  }

  claim every candidate in result.tried {
    plan.is_checkpoint(result.best?.fit, candidate.clearance_um)
  }

  claim every candidate in result.tried { candidate.is_run_in_every_duty(job, resolution) }
  claim is_in_order(result.tried)
  claim if are_all_rejected(job, plan.usual, result.tried) {
    is_best(job, plan.fallbacks, result.tried, result.best)
  } else {
    is_preferred(job, plan, result.tried, result.best)
  }

  claim if plan.makers is none and not are_all_rejected(job, plan.usual, result.tried) {
    is_best(job, plan.usual, result.tried, result.best)
  }

  // Whatever the maker says, a rejected fit is never given, and an acceptable one is never
  // withheld.
  claim if result.best is some(best) {
    best.oil < job.oils.size
      and (plan.usual.has(best.fit) or plan.fallbacks.has(best.fit))
      and best.holds_up_to(job, result.tried, best.fit.worn_um)
  } else {
    are_all_rejected(job, plan.usual, result.tried)
      and are_all_rejected(job, plan.fallbacks, result.tried)
  }

  // Every fine step from the fit's start to its renewal limit was run, and passes in every duty.
  claim if result.best is some(best) {
    every clearance_um in best.fit.start_um..=best.renewal_um(job, result.tried) {
      if plan.is_fine_step(clearance_um) {
        any candidate in result.tried {
          candidate.oil == best.oil
            and candidate.clearance_um == clearance_um
            and every run in candidate.runs { meets_limits(job, run) }
        }
      }
    }
  }

  // No checkpoint is left untried, from the fit's start to the first rejected clearance.
  claim if result.best is some(best) {
    best.is_tried_up_to(job, plan.checkpoints(best.fit), result.tried, plan.sweep.to)
  }

  // If the maker's fit is passed over, every oil fails in it, and nothing tighter is left untried.
  claim if result.best is some(best) and plan.makers is some(makers) and makers != best.fit {
    are_all_rejected(job, [makers], result.tried) and every oil in 0..job.oils.size {
      Offer { oil, fit: makers }.is_tried_up_to(
        job,
        plan.checkpoints(best.fit),
        result.tried,
        makers.worn_um,
      )
    }
  }

  var tried = choice.try_every_oil(job, plan.key_clearances(plan.usual), resolution)
  loop {
    invariant is_in_order(tried)
    invariant every candidate in tried { candidate.is_run_in_every_duty(job, resolution) }
    invariant every oil in 0..job.oils.size {
      every clearance_um in plan.key_clearances(plan.usual) { was_tried(tried, oil, clearance_um) }
    }

    invariant every candidate in tried {
      plan.is_key_clearance(plan.usual, candidate.clearance_um)
        or plan.is_fine_step(candidate.clearance_um)
        or (are_all_rejected(job, plan.usual, tried)
          and plan.is_key_clearance(plan.fallbacks, candidate.clearance_um))
    }

    best = find_leader(job, plan, tried) else return Boring { tried, best: none }
    batch = best.next_batch(job, plan, tried) else return Boring { tried, best }
    spec before = tried
    tried = batch.added_to(tried, job, resolution)
    prove if are_all_rejected(job, plan.usual, before) { are_all_rejected(job, plan.usual, tried) }
  }
}

spec fn are_all_rejected(job: Job, among: [Fit], tried: [Candidate]) -> Bool {
  every oil in 0..job.oils.size {
    every fit in among { not Offer { oil, fit }.holds_up_to(job, tried, fit.worn_um) }
  }
}

// The best offer, going by what's been tried so far.
fn find_leader(job: Job, plan: Plan, tried: [Candidate]) -> Offer? {
  claim if are_all_rejected(job, plan.usual, tried) {
    is_best(job, plan.fallbacks, tried, result)
      and not (result is some(best) and plan.usual.has(best.fit))
  } else {
    is_preferred(job, plan, tried, result) and result is some(best) and plan.usual.has(best.fit)
  }

  if plan.makers is some(makers) and find_best(job, [makers], tried) is some(best) { return best }
  find_best(job, plan.usual, tried) else find_best(job, plan.fallbacks, tried)
}

fn was_tried(tried: [Candidate], oil: Int, clearance_um: Int) -> Bool {
  tried.any(candidate => candidate.oil == oil and candidate.clearance_um == clearance_um)
}

spec fn is_among(candidate: Candidate, tried: [Candidate]) -> Bool {
  any other in tried { identical(other, candidate) }
}

fn add_in_order(edit tried: List<Candidate>, candidate: Candidate) {
  claim if is_in_order(old tried)
      and not was_tried(old tried, candidate.oil, candidate.clearance_um) {
    is_in_order(tried)
  }

  claim every other in tried { identical(other, candidate) or is_among(other, old tried) }
  claim every other in old tried { is_among(other, tried) }

  place = (candidate.oil, candidate.clearance_um)
  at = tried.find_where(other => (other.oil, other.clearance_um) > place) else tried.size
  tried.insert(at, candidate)
}

// Clearances at which one oil is still to be tried.
data Batch { oil: Size, clearances: List<Clearance> }

spec fn Batch.is_new_to(self, job: Job, tried: [Candidate]) -> Bool {
  @oil < job.oils.size
    and are_ascending(@clearances)
    and every clearance_um in @clearances { not was_tried(tried, @oil, clearance_um) }
}

fn Batch.added_to(self, tried: [Candidate], job: Job, resolution: Resolution) -> List<Candidate> {
  proved require is_in_order(tried), @is_new_to(job, tried)

  claim is_in_order(result)
  claim every candidate in tried { is_among(candidate, result) }
  claim every candidate in result {
    is_among(candidate, tried)
      or (@clearances.has(candidate.clearance_um)
        and candidate.is_run_in_every_duty(job, resolution))
  }

  more = parallel.map(@clearances, um => candidates.assess(job, @oil, um, resolution))
  var all = copy tried
  for at, added in more {
    invariant every candidate in all {
      is_among(candidate, tried) or is_among(candidate, more[..at])
    }

    add_in_order(edit all, added)
  }

  all
}

// Trying more can only make an offer worse. So it's enough to try the one that leads, and the
// answer is known once that has nothing left to try.
fn Offer.next_batch(self, job: Job, plan: Plan, tried: [Candidate]) -> Batch? {
  proved require @oil < job.oils.size

  claim if result is some(batch) {
    batch.is_new_to(job, tried)
      and every clearance_um in batch.clearances { plan.is_checkpoint(@fit, clearance_um) }
  }

  claim if result is none {
    @is_tried_up_to(job, plan.checkpoints(@fit), tried, plan.sweep.to)
  }

  claim if result is none and plan.makers is some(makers) and makers != @fit {
    every oil in 0..job.oils.size {
      Offer { oil, fit: makers }.is_tried_up_to(job, plan.checkpoints(@fit), tried, makers.worn_um)
    }
  }

  checkpoints = plan.checkpoints(@fit)
  in_fit = @untried(job, checkpoints, tried, @fit.worn_um)
  if not in_fit.is_empty() { return Batch { oil: @oil, clearances: in_fit } }
  beyond = @untried(job, checkpoints, tried, plan.sweep.to)
  if not beyond.is_empty() {
    return Batch { oil: @oil, clearances: copy beyond.first_items(batch_size) }
  }

  // If the maker's fit is passed over, the report says where each oil first fails in it.
  makers = try plan.makers
  if makers == @fit { return none }
  for oil in 0..job.oils.size {
    tighter = Offer { oil, fit: makers }.untried(job, checkpoints, tried, makers.worn_um)
    if not tighter.is_empty() {
      return Batch { oil, clearances: copy tighter.first_items(batch_size) }
    }
  }

  none
}

spec fn Offer.is_tried_up_to(
  self,
  job: Job,
  checkpoints: [Clearance],
  tried: [Candidate],
  loosest_um: Int,
) -> Bool {
  every clearance_um in checkpoints {
    if @fit.start_um <= clearance_um <= loosest_um and @holds_up_to(job, tried, clearance_um) {
      was_tried(tried, @oil, clearance_um)
    }
  }
}

// Those from the fit's start to `loosest_um` that come before any rejected clearance.
fn Offer.untried(
  self,
  job: Job,
  checkpoints: [Clearance],
  tried: [Candidate],
  loosest_um: Int,
) -> List<Clearance> {
  claim result.is_empty() == @is_tried_up_to(job, checkpoints, tried, loosest_um)
  claim if are_ascending(checkpoints) { are_ascending(result) }
  claim every clearance_um in result {
    checkpoints.has(clearance_um) and not was_tried(tried, @oil, clearance_um)
  }

  checkpoints.filter(clearance_um => {
    @fit.start_um <= clearance_um <= loosest_um
      and not was_tried(tried, @oil, clearance_um)
      and @is_acceptable_up_to(job, tried, clearance_um)
  })
}

pub fn Offer.covers(self, candidate: Candidate) -> Bool {
  candidate.oil == @oil and @fit.start_um <= candidate.clearance_um <= @fit.worn_um
}

// All that was tried with the oil, from the fit's start to this clearance, passes in every duty.
pub spec fn Offer.holds_up_to(self, job: Job, tried: [Candidate], loosest_um: Int) -> Bool {
  every candidate in tried {
    if candidate.oil == @oil and @fit.start_um <= candidate.clearance_um <= loosest_um {
      every run in candidate.runs { meets_limits(job, run) }
    }
  }
}

fn Offer.is_acceptable_up_to(self, job: Job, tried: [Candidate], loosest_um: Int) -> Bool {
  claim result == @holds_up_to(job, tried, loosest_um)

  tried.all(candidate => {
    candidate.oil != @oil
      or not (@fit.start_um <= candidate.clearance_um <= loosest_um)
      or candidate.is_acceptable(job)
  })
}

// That of its worst clearance.
fn Offer.strain(self, job: Job, tried: [Candidate]) -> F64 {
  var worst = 0.0
  for candidate in tried {
    if @covers(candidate) { worst = max(worst, choice.strain(job, candidate)) }
  }

  worst
}

// If this offer is acceptable, then one was found. That's under no more strain, and of equals it
// has the first oil, and then the tightest fit.
spec fn Offer.yields_to(self, job: Job, tried: [Candidate], found: Offer?) -> Bool {
  if not @holds_up_to(job, tried, @fit.worn_um) { return true }
  best = found else return false
  is_earlier = @oil < best.oil or (@oil == best.oil and @fit.start_um < best.fit.start_um)
  not (@strain(job, tried) < best.strain(job, tried))
    and not (is_earlier and @strain(job, tried) == best.strain(job, tried))
}

pub spec fn is_best(job: Job, among: [Fit], tried: [Candidate], found: Offer?) -> Bool {
  (if found is some(best) {
    best.oil < job.oils.size
      and among.has(best.fit)
      and best.holds_up_to(job, tried, best.fit.worn_um)
  })
    and every oil in 0..job.oils.size {
      every fit in among { Offer { oil, fit }.yields_to(job, tried, found) }
    }
}

fn find_best(job: Job, among: [Fit], tried: [Candidate]) -> Offer? {
  proved require fits.go_from_tight_to_loose(among)

  claim is_best(job, among, tried, result)

  var best: Offer? = none
  for oil in 0..job.oils.size {
    for at, fit in among {
      invariant every done in 0..oil {
        every other in among { Offer { oil: done, fit: other }.yields_to(job, tried, best) }
      }

      invariant if best is some(so_far) {
        (so_far.oil < oil or (so_far.oil == oil and among[..at].has(so_far.fit)))
          and among.has(so_far.fit)
          and so_far.holds_up_to(job, tried, so_far.fit.worn_um)
      }

      offer = Offer { oil, fit }
      if not offer.is_acceptable_up_to(job, tried, fit.worn_um) { continue }
      if best is some(so_far) and not (offer.strain(job, tried) < so_far.strain(job, tried)) {
        continue
      }

      best = offer
    }
  }

  best
}

// If any oil is acceptable over the maker's fit, it's the best over that fit. Otherwise it's the
// best of all.
pub spec fn is_preferred(job: Job, plan: Plan, tried: [Candidate], found: Offer?) -> Bool {
  if plan.makers is some(makers) and not are_all_rejected(job, [makers], tried) {
    is_best(job, [makers], tried, found)
  } else {
    is_best(job, plan.usual, tried, found)
  }
}

// The loosest clearance that's reached from the fit without meeting a rejected one.
pub fn Offer.renewal_um(self, job: Job, tried: [Candidate]) -> Clearance {
  claim if is_in_order(tried) and @holds_up_to(job, tried, @fit.worn_um) {
    result >= @fit.worn_um and @holds_up_to(job, tried, result)
  }

  // It was tried, and nothing looser that was tried would do as well.
  claim any candidate in tried { candidate.oil == @oil and candidate.clearance_um == result }
  claim if is_in_order(tried) {
    every candidate in tried {
      if candidate.oil == @oil and candidate.clearance_um > result {
        not @holds_up_to(job, tried, candidate.clearance_um)
      }
    }
  }

  worn = tried.find_where(
    candidate => candidate.oil == @oil and candidate.clearance_um == @fit.worn_um
  ) else panic("a fit's worn end is tried")

  (_, last) = choice.acceptable_range(job, tried, worn)
  tried[last].clearance_um
}

// Returns the position of the oil's tightest rejected clearance, from this one up.
pub fn find_rejected(job: Job, tried: [Candidate], oil: Int, from_um: Clearance) -> Size {
  claim result < tried.size and tried[result].oil == oil and tried[result].clearance_um >= from_um
  claim not every run in tried[result].runs { meets_limits(job, run) }
  claim if is_in_order(tried) {
    every other in tried {
      if other.oil == oil and from_um <= other.clearance_um < tried[result].clearance_um {
        every run in other.runs { meets_limits(job, run) }
      }
    }
  }

  tried.find_where(candidate => {
    candidate.oil == oil and candidate.clearance_um >= from_um and not candidate.is_acceptable(job)
  }) else panic("it's only asked of a fit that's rejected")
}

// The thinnest film and the hottest oil, in any duty and at any of the fit's tried clearances.
pub fn Offer.extremes(self, tried: [Candidate]) -> (F64, F64) {
  claim every candidate in tried {
    if candidate.oil == @oil and @fit.start_um <= candidate.clearance_um <= @fit.worn_um {
      every run in candidate.runs {
        run is :steady(figures)
          and not (figures.film_um < result.0)
          and not (figures.temperature_c > result.1)
      }
    }
  }

  // Neither is taken from another oil or fit. They stay infinite if there's nothing to take.
  claim result.0 == F64.infinity() or any candidate in tried {
    candidate.oil == @oil
      and @fit.start_um <= candidate.clearance_um <= @fit.worn_um
      and any run in candidate.runs {
        run is :steady(figures) and identical(figures.film_um, result.0)
      }
  }

  claim result.1 == -F64.infinity() or any candidate in tried {
    candidate.oil == @oil
      and @fit.start_um <= candidate.clearance_um <= @fit.worn_um
      and any run in candidate.runs {
        run is :steady(figures) and identical(figures.temperature_c, result.1)
      }
  }

  var film_um = F64.infinity(), temperature_c = -F64.infinity()
  for candidate in tried {
    if not @covers(candidate) { continue }
    for run in candidate.runs {
      :steady(figures) = run else panic("only an acceptable fit is offered")
      film_um = min(film_um, figures.film_um)
      temperature_c = max(temperature_c, figures.temperature_c)
    }
  }

  (film_um, temperature_c)
}
