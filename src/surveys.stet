// What's been tried for a job, and whether an oil and a fit stand up to it.
import ./candidates { Candidate, meets_limits }
import ./choice { is_in_order }
import ./fits { Fit }
import ./jobs { Job }

// `oil` is a position in the job's list.
pub data Offer { oil: Size, fit: Fit }

pub fn Offer.covers(self, candidate: Candidate) -> Bool {
  candidate.oil == @oil and @fit.start_um <= candidate.clearance_um <= @fit.worn_um
}

// `tried` goes an oil at a time, from tight to loose.
pub type Survey { pub readonly job: Job, pub readonly tried: List<Candidate> }
  claim is_in_order(@tried)

pub fn Survey.new(job: Job, take tried: List<Candidate>) -> Survey {
  proved require is_in_order(tried)

  Survey { job, tried }
}

pub fn Survey.has_tried(self, oil: Int, clearance_um: Int) -> Bool {
  @tried.any(candidate => candidate.oil == oil and candidate.clearance_um == clearance_um)
}

pub spec fn is_among(candidate: Candidate, tried: [Candidate]) -> Bool {
  any other in tried { identical(other, candidate) }
}

pub fn Survey.add(edit self, candidate: Candidate) {
  proved require not @has_tried(candidate.oil, candidate.clearance_um)

  claim identical(@job, old @job)
  claim every other in @tried { identical(other, candidate) or is_among(other, old @tried) }
  claim every other in old @tried { is_among(other, @tried) }

  place = (candidate.oil, candidate.clearance_um)
  at = @tried.find_where(other => (other.oil, other.clearance_um) > place) else @tried.size
  @tried.insert(at, candidate)
}

// All that was tried with the offer's oil, from its fit's start to this clearance, passes in every
// duty.
pub spec fn Survey.holds_up_to(self, offer: Offer, loosest_um: Int) -> Bool {
  every candidate in @tried {
    if candidate.oil == offer.oil and offer.fit.start_um <= candidate.clearance_um <= loosest_um {
      every run in candidate.runs { meets_limits(@job, run) }
    }
  }
}

pub fn Survey.is_acceptable_up_to(self, offer: Offer, loosest_um: Int) -> Bool {
  claim result == @holds_up_to(offer, loosest_um)

  @tried.all(candidate => {
    candidate.oil != offer.oil
      or not (offer.fit.start_um <= candidate.clearance_um <= loosest_um)
      or candidate.is_acceptable(@job)
  })
}

// No oil holds up over any of these fits.
pub spec fn Survey.rejects_all(self, among: [Fit]) -> Bool {
  every oil in 0..@job.oils.size {
    every fit in among { not @holds_up_to(Offer { oil, fit }, fit.worn_um) }
  }
}
