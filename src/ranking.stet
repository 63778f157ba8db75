// Finds the offer that leads, going by what's been tried so far. The maker's fit comes before the
// other usual ones, and those before the fallbacks. Within each kind, the most room to spare wins.
import ./choice
import ./fits { Fit }
import ./plans { Plan }
import ./surveys { Offer, Survey }

pub fn find_leader(survey: Survey, plan: Plan) -> Offer? {
  claim is_leader(survey, plan, result)
  claim (result is some(best) and plan.usual.has(best.fit)) == not survey.rejects_all(plan.usual)

  if plan.makers is some(makers) and find_best(survey, [makers]) is some(best) { return best }
  find_best(survey, plan.usual) else find_best(survey, plan.fallbacks)
}

pub spec fn is_leader(survey: Survey, plan: Plan, found: Offer?) -> Bool {
  if survey.rejects_all(plan.usual) {
    is_best(survey, plan.fallbacks, found)
  } else if plan.makers is some(makers) and not survey.rejects_all([makers]) {
    is_best(survey, [makers], found)
  } else {
    is_best(survey, plan.usual, found)
  }
}

fn find_best(survey: Survey, among: [Fit]) -> Offer? {
  proved require fits.go_from_tight_to_loose(among)

  claim is_best(survey, among, result)

  var best: Offer? = none
  for oil in 0..survey.job.oils.size {
    for at, fit in among {
      invariant every done in 0..oil {
        every other in among { yields_to(survey, Offer { oil: done, fit: other }, best) }
      }

      invariant if best is some(so_far) {
        (so_far.oil < oil or (so_far.oil == oil and among[..at].has(so_far.fit)))
          and among.has(so_far.fit)
          and survey.holds_up_to(so_far, so_far.fit.worn_um)
      }

      offer = Offer { oil, fit }
      if not survey.is_acceptable_up_to(offer, fit.worn_um) { continue }
      if best is some(so_far) and not (strain(survey, offer) < strain(survey, so_far)) { continue }
      best = offer
    }
  }

  best
}

pub spec fn is_best(survey: Survey, among: [Fit], found: Offer?) -> Bool {
  (if found is some(best) {
    best.oil < survey.job.oils.size
      and among.has(best.fit)
      and survey.holds_up_to(best, best.fit.worn_um)
  })
    and every oil in 0..survey.job.oils.size {
      every fit in among { yields_to(survey, Offer { oil, fit }, found) }
    }
}

// If this offer is acceptable, then one was found. That's under no more strain, and of equals it
// has the first oil, and then the tightest fit.
spec fn yields_to(survey: Survey, offer: Offer, found: Offer?) -> Bool {
  if not survey.holds_up_to(offer, offer.fit.worn_um) { return true }
  best = found else return false
  is_earlier =
    offer.oil < best.oil or (offer.oil == best.oil and offer.fit.start_um < best.fit.start_um)
  not (strain(survey, offer) < strain(survey, best))
    and not (is_earlier and strain(survey, offer) == strain(survey, best))
}

// An offer is under the strain of its worst clearance.
fn strain(survey: Survey, offer: Offer) -> F64 {
  var worst = 0.0
  for candidate in survey.tried {
    if offer.covers(candidate) { worst = max(worst, choice.strain(survey.job, candidate)) }
  }

  worst
}
