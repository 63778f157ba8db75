import ./jobs { Sweep }
import ./samples { coarse, pump, run_with }

// The pump's limits are 4.8 um and 75 C, so these fall on both sides of each.
type Film = Int where 3 <= it <= 12
type Heat = Int where 60 <= it <= 78

data Drawn { is_second_oil: Bool, films: [Film; 2], heats: [Heat; 2] }

fn Drawn.thinnest(self) -> Int { min(@films[0], @films[1]) }

fn Drawn.hottest(self) -> Int { max(@heats[0], @heats[1]) }

fn Drawn.passes(self) -> Bool { @thinnest() >= 5 and @hottest() <= 75 }

// In exact 277,200ths, which every film and the allowed rise of 30 divide.
fn Drawn.strain(self) -> Int { max(1_330_560 / @thinnest(), (@hottest() - 45) * 9240) }

fn as_candidates(drawn: [Drawn]) -> List<Candidate> {
  List.filled_by(drawn.size, at => Candidate {
    oil: Int(drawn[at].is_second_oil),
    clearance_um: 100 + at,
    runs: [0, 1].map(duty => run_with(F64(drawn[at].films[duty]), F64(drawn[at].heats[duty]))),
  })
}

test "the best has the most room to spare, and nothing is both thicker and cooler" (
  drawn: List<Drawn>,
) {
  best = find_best(pump(), as_candidates(drawn)) else {
    expect not drawn.any(other => other.passes())
    return
  }

  expect drawn[best].passes()
  for other in drawn {
    expect not (other.passes() and other.strain() < drawn[best].strain())
    expect not (other.thinnest() > drawn[best].thinnest()
      and other.hottest() < drawn[best].hottest())
  }
}

fn with_film(oil: Size, film_um: F64) -> Candidate {
  Candidate { oil, clearance_um: 100, runs: [run_with(film_um, 50.0)] }
}

test "a range stops at a rejected clearance and at another oil, and a tie goes to the first" {
  tried = [(0, 6.0), (0, 4.0), (0, 6.0), (0, 9.0), (0, 9.0), (1, 8.0), (1, 4.0)].map(
    ((oil, film_um)) => with_film(oil, film_um)
  )

  expect find_best(pump(), tried) == 3
  expect acceptable_range(pump(), tried, 3) == (2, 4)
  expect acceptable_range(pump(), tried, 0) == (0, 0)
  expect acceptable_range(pump(), tried, 5) == (5, 5)
}

test "every oil is tried at every clearance, in order" {
  job = Job { ..pump(), clearances_um: Sweep { from: 100, to: 160, step: 60 } }
  tried = choose(job, coarse).tried
  expect tried.map(candidate => (candidate.oil, candidate.clearance_um))
    == [(0, 100), (0, 160), (1, 100), (1, 160), (2, 100), (2, 160)]
  expect tried[3] == candidates.assess(job, 1, 160, coarse)
}
