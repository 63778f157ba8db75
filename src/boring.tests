import ./bearings { Shop }
import ./jobs { Sweep }
import ./samples { pump, run_with }

const sweep = Sweep { from: 100, to: 170, step: 20 }

fn fits_with(tolerance_um: Int, wear_um: Int) -> List<Fit> {
  fits.within(sweep, Shop {
    shaft_growth_um_m_k: 0.0,
    sleeve_growth_um_m_k: 0.0,
    tolerance_um,
    wear_um,
  })
}

// The pump needs 4.8 um. So a film of 4 is rejected, and of the rest the thicker has more room.
type Film = Int where 4 <= it <= 8
type Tens = Int where 0 <= it <= 3

// There's a film for each oil at every 10 um from 100, whether or not that's tried.
test "the offer and its renewal limit are those that the ticket's words give" (
  films: [[Film; 8]; 3],
  tolerance: Tens,
  wear: Tens,
) {
  (tolerance_um, wear_um) = (10 + 10 * tolerance, 10 * wear)
  allowed = fits_with(tolerance_um, wear_um)
  var tried = List<Candidate>()
  for oil, of_oil in films {
    for clearance_um in fits.clearances_to_try(sweep, allowed) {
      runs = [run_with(50.0, 46.0), run_with(F64(of_oil[clearance_um / 10 - 10]), 46.0)]
      tried.push(Candidate { oil, clearance_um, runs })
    }
  }

  swept = [100, 120, 140, 160, 170]
  starts = swept.filter(start => start + tolerance_um + wear_um <= 170)
  var ranked = List<(Int, Int, Int, Int)>()
  for oil, of_oil in films {
    for start in starts {
      var thinnest = 8, renewal = 0
      for um in start..=170 by 10 {
        if not (swept.has(um)
            or starts.has(um - tolerance_um)
            or starts.has(um - tolerance_um - wear_um)) {
          continue
        }

        film = of_oil[um / 10 - 10]
        if um <= start + tolerance_um + wear_um { thinnest = min(thinnest, film) }
        if film == 4 { break }
        renewal = um
      }

      if thinnest > 4 { ranked.push((-thinnest, oil, start, renewal)) }
    }
  }

  found = find_best(pump(), allowed, tried)
  expect found.map(
    best => (Int(best.oil), Int(best.fit.start_um), Int(best.renewal_um(pump(), tried)))
  ) == ranked.min().map(((_, oil, start, renewal)) => (oil, start, renewal))
}

test "every oil is run at the sweep's clearances and at the fits' own" {
  set_time_limit(120s)
  coarse = Resolution { around: 24, along: 3 }
  job = Job { ..pump(), clearances_um: Sweep { from: 150, to: 200, step: 50 } }
  fit = Fit { start_um: 150, loosest_new_um: 160, worn_um: 185 }
  found = choose(job, [fit], coarse)
  expect found.tried.map(candidate => candidate.clearance_um)[4..8] == [150, 160, 185, 200]
  expect found.tried.size == 12 and found.tried[6] == candidates.assess(job, 1, 185, coarse)
  expect found.best?.fit == fit
}
