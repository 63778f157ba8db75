// The search behind `bore`: what to try next, until it's certain which oil and fit to give.
//
// Trying more can only make an offer worse. So after a first round for every oil, it's enough to
// try the offer that leads, and the answer is known once that has nothing left to try.
import parallel
import ./bearings { Clearance, are_ascending }
import ./candidates { Runner, meets_limits }
import ./choice
import ./findings
import ./grid { Resolution }
import ./jobs { Job }
import ./plans { Plan }
import ./ranking
import ./surveys { Offer, Survey, is_among }

// Outside a fit, the first rejected clearance ends the search, so only a few are tried at once.
const batch_size = 8

pub data Boring { survey: Survey, best: Offer? }

pub fn choose(job: Job, plan: Plan, resolution: Resolution = grid.standard) -> Boring {
  claim identical(result.survey.job, job)

  // Every listed oil is run in every duty at each of the usual fits' key clearances. All else
  // that's tried is a fine step, or is for a fallback once those fits are all rejected.
  claim every oil in 0..job.oils.size {
    every clearance_um in plan.key_clearances(plan.usual) {
      result.survey.has_tried(oil, clearance_um)
    }
  }

  claim every candidate in result.survey.tried {
    plan.is_checkpoint(result.best?.fit, candidate.clearance_um)
  }

  claim every candidate in result.survey.tried { candidate.is_run_in_every_duty(job, resolution) }
  claim ranking.is_leader(result.survey, plan, result.best)
  claim if plan.makers is none and not result.survey.rejects_all(plan.usual) {
    ranking.is_best(result.survey, plan.usual, result.best)
  }

  // Whatever the maker says, a rejected fit is never given, and an acceptable one is never
  // withheld.
  claim if result.best is some(best) {
    best.oil < job.oils.size
      and (plan.usual.has(best.fit) or plan.fallbacks.has(best.fit))
      and result.survey.holds_up_to(best, best.fit.worn_um)
  } else {
    result.survey.rejects_all(plan.usual) and result.survey.rejects_all(plan.fallbacks)
  }

  // The renewal limit is inside the sweep. Every fine step from the fit's start to there was run,
  // and passes in every duty.
  claim if result.best is some(best) { findings.renewal_um(result.survey, best) <= plan.sweep.to }
  claim if result.best is some(best) {
    every clearance_um in best.fit.start_um..=findings.renewal_um(result.survey, best) {
      if plan.is_fine_step(clearance_um) {
        any candidate in result.survey.tried {
          candidate.oil == best.oil
            and candidate.clearance_um == clearance_um
            and every run in candidate.runs { meets_limits(job, run) }
        }
      }
    }
  }

  claim if result.best is some(best) { has_nothing_to_try(result.survey, plan, best) }

  // If the maker's fit is passed over, every oil fails in it.
  claim if result.best is some(best) and plan.makers is some(makers) and makers != best.fit {
    result.survey.rejects_all([makers])
  }

  search(job, plan, (oil, um) => candidates.run_duties(job, oil, um, resolution))
}

fn search(job: Job, plan: Plan, runner: Runner) -> Boring {
  var survey = Survey(job, choice.try_every_oil(job, plan.key_clearances(plan.usual), runner))
  loop {
    invariant identical(survey.job, job)
    invariant every candidate in survey.tried { candidate.is_run_by(job, runner) }
    invariant every oil in 0..job.oils.size {
      every clearance_um in plan.key_clearances(plan.usual) { survey.has_tried(oil, clearance_um) }
    }

    invariant every candidate in survey.tried {
      plan.is_key_clearance(plan.usual, candidate.clearance_um)
        or plan.is_fine_step(candidate.clearance_um)
        or (survey.rejects_all(plan.usual)
          and plan.is_key_clearance(plan.fallbacks, candidate.clearance_um))
    }

    best = ranking.find_leader(survey, plan) else return Boring { survey, best: none }
    batch = next_batch(survey, plan, best) else return Boring { survey, best }
    spec before = survey
    batch.add_to(edit survey, runner)
    prove if before.rejects_all(plan.usual) { survey.rejects_all(plan.usual) }
  }
}

// No checkpoint is left untried, from the leader's start to its first rejected clearance. If the
// maker's fit is passed over, the same goes for each oil inside that fit.
spec fn has_nothing_to_try(survey: Survey, plan: Plan, leader: Offer) -> Bool {
  every clearance_um: Clearance {
    if plan.is_checkpoint(leader.fit, clearance_um) {
      not is_still_to_try(survey, leader, plan.sweep.to, clearance_um)
        and if plan.makers is some(makers) and makers != leader.fit {
          every oil in 0..survey.job.oils.size {
            not is_still_to_try(survey, Offer { oil, fit: makers }, makers.worn_um, clearance_um)
          }
        }
    }
  }
}

spec fn is_still_to_try(survey: Survey, offer: Offer, loosest_um: Int, clearance_um: Int) -> Bool {
  offer.fit.start_um <= clearance_um <= loosest_um
    and survey.holds_up_to(offer, clearance_um)
    and not survey.has_tried(offer.oil, clearance_um)
}

// Clearances at which one oil is still to be tried.
data Batch { oil: Size, clearances: List<Clearance> }

spec fn Batch.is_new_to(self, survey: Survey) -> Bool {
  @oil < survey.job.oils.size
    and are_ascending(@clearances)
    and every clearance_um in @clearances { not survey.has_tried(@oil, clearance_um) }
}

fn next_batch(survey: Survey, plan: Plan, leader: Offer) -> Batch? {
  proved require leader.oil < survey.job.oils.size

  claim if result is some(batch) {
    batch.is_new_to(survey)
      and every clearance_um in batch.clearances { plan.is_checkpoint(leader.fit, clearance_um) }
  }

  claim if result is none { has_nothing_to_try(survey, plan, leader) }

  checkpoints = plan.checkpoints(leader.fit)
  in_fit = untried(survey, checkpoints, leader, leader.fit.worn_um)
  if not in_fit.is_empty() { return Batch { oil: leader.oil, clearances: in_fit } }

  // The renewal limit lies beyond the fit.
  beyond = untried(survey, checkpoints, leader, plan.sweep.to)
  if not beyond.is_empty() {
    return Batch { oil: leader.oil, clearances: copy beyond.first_items(batch_size) }
  }

  // If the maker's fit is passed over, the report says where each oil first fails in it.
  makers = try plan.makers
  if makers == leader.fit { return none }
  for oil in 0..survey.job.oils.size {
    tighter = untried(survey, checkpoints, Offer { oil, fit: makers }, makers.worn_um)
    if not tighter.is_empty() {
      return Batch { oil, clearances: copy tighter.first_items(batch_size) }
    }
  }

  none
}

// The checkpoints that are still to try, from the offer's start to `loosest_um` or to its first
// rejected clearance.
fn untried(
  survey: Survey,
  checkpoints: [Clearance],
  offer: Offer,
  loosest_um: Int,
) -> List<Clearance> {
  claim if are_ascending(checkpoints) { are_ascending(result) }
  claim every clearance_um: Clearance {
    result.has(clearance_um)
      == (checkpoints.has(clearance_um)
        and is_still_to_try(survey, offer, loosest_um, clearance_um))
  }

  checkpoints.filter(clearance_um => {
    offer.fit.start_um <= clearance_um <= loosest_um
      and not survey.has_tried(offer.oil, clearance_um)
      and survey.is_acceptable_up_to(offer, clearance_um)
  })
}

fn Batch.add_to(self, edit survey: Survey, runner: Runner) {
  proved require @is_new_to(survey)

  claim identical(survey.job, old survey.job)
  claim every candidate in old survey.tried { is_among(candidate, survey.tried) }
  claim every candidate in survey.tried {
    is_among(candidate, old survey.tried)
      or (@clearances.has(candidate.clearance_um) and candidate.is_run_by(survey.job, runner))
  }

  more = parallel.map(@clearances, um => candidates.assess_by(runner, @oil, um))
  for at, added in more {
    invariant every candidate in survey.tried {
      is_among(candidate, old survey.tried) or is_among(candidate, more[..at])
    }

    survey.add(added)
  }
}
