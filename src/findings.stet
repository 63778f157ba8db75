// What the report of `bore` reads from a finished survey.
import ./bearings { Clearance }
import ./candidates { meets_limits }
import ./choice
import ./surveys { Offer, Survey }

// The loosest clearance that's reached from the fit without meeting a rejected one.
pub fn renewal_um(survey: Survey, offer: Offer) -> Clearance {
  claim if survey.holds_up_to(offer, offer.fit.worn_um) {
    result >= offer.fit.worn_um and survey.holds_up_to(offer, result)
  }

  // It was tried, and nothing looser that was tried would do as well.
  claim any candidate in survey.tried {
    candidate.oil == offer.oil and candidate.clearance_um == result
  }

  claim every candidate in survey.tried {
    if candidate.oil == offer.oil and candidate.clearance_um > result {
      not survey.holds_up_to(offer, candidate.clearance_um)
    }
  }

  worn = survey.tried.find_where(
    candidate => candidate.oil == offer.oil and candidate.clearance_um == offer.fit.worn_um
  ) else panic("a fit's worn end is tried")

  (_, last) = choice.acceptable_range(survey.job, survey.tried, worn)
  survey.tried[last].clearance_um
}

// Returns the position of the oil's tightest rejected clearance, from this one up.
pub fn find_rejected(survey: Survey, oil: Int, from_um: Clearance) -> Size {
  claim result < survey.tried.size
    and survey.tried[result].oil == oil
    and survey.tried[result].clearance_um >= from_um
  claim not every run in survey.tried[result].runs { meets_limits(survey.job, run) }
  claim every other in survey.tried {
    if other.oil == oil and from_um <= other.clearance_um < survey.tried[result].clearance_um {
      every run in other.runs { meets_limits(survey.job, run) }
    }
  }

  survey.tried.find_where(candidate => {
    candidate.oil == oil
      and candidate.clearance_um >= from_um
      and not candidate.is_acceptable(survey.job)
  }) else panic("it's only asked of a fit that's rejected")
}

// The thinnest film and the hottest oil, in any duty and at any of the fit's tried clearances.
pub fn extremes(survey: Survey, offer: Offer) -> (F64, F64) {
  claim every candidate in survey.tried {
    if candidate.oil == offer.oil
        and offer.fit.start_um <= candidate.clearance_um <= offer.fit.worn_um {
      every run in candidate.runs {
        run is :steady(figures)
          and not (figures.film_um < result.0)
          and not (figures.temperature_c > result.1)
      }
    }
  }

  // Neither is taken from another oil or fit. They stay infinite if there's nothing to take.
  claim result.0 == F64.infinity() or any candidate in survey.tried {
    candidate.oil == offer.oil
      and offer.fit.start_um <= candidate.clearance_um <= offer.fit.worn_um
      and any run in candidate.runs {
        run is :steady(figures) and identical(figures.film_um, result.0)
      }
  }

  claim result.1 == -F64.infinity() or any candidate in survey.tried {
    candidate.oil == offer.oil
      and offer.fit.start_um <= candidate.clearance_um <= offer.fit.worn_um
      and any run in candidate.runs {
        run is :steady(figures) and identical(figures.temperature_c, result.1)
      }
  }

  var film_um = F64.infinity(), temperature_c = -F64.infinity()
  for candidate in survey.tried {
    if not offer.covers(candidate) { continue }
    for run in candidate.runs {
      :steady(figures) = run else panic("only an acceptable fit is offered")
      film_um = min(film_um, figures.film_um)
      temperature_c = max(temperature_c, figures.temperature_c)
    }
  }

  (film_um, temperature_c)
}
