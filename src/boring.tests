import ./bearings { Shop }
import ./fits { Fit }
import ./jobs { Sweep }
import ./samples { coarse, pump, run_with, shop_with }

const sweep = Sweep { from: 100, to: 170, step: 20 }
const swept = [100, 120, 140, 160, 170]

// The pump needs 4.8 um. So a film of 4 is rejected, and of the rest the thicker has more room.
type Film = Int where 4 <= it <= 8
type Tens = Int where 0 <= it <= 3

// There's a film for each oil at every 10 um from 100, whether or not that's tried.
type Films = [[Film; 8]; 3]

// No multiple of the last is in the sweep.
table FineStep | um: Int {
  ten          | 10
  thirty       | 30
  too_long     | 200
}

// The pump, with a diameter that just gives this fine step.
fn job_with(shop: Shop, fine: FineStep) -> Job {
  var job = Job { ..pump(), clearances_um: sweep, shop }
  job.bearing.diameter_mm = 20.0 * F64(fine.um) + 19.9
  job
}

// Runs the real search, but looks each film up instead of solving it.
fn searched(films: Films, shop: Shop, fine: FineStep) -> Boring {
  job = job_with(shop, fine)
  search(job, Plan(job, shop), (oil, clearance_um) => {
    [run_with(50.0, 46.0), run_with(F64(films[oil][clearance_um / 10 - 10]), 46.0)]
  })
}

// The oil, the fit's start and the renewal limit.
fn offered(films: Films, shop: Shop, fine: FineStep = :too_long) -> (Int, Int, Int)? {
  Boring { survey, best } = searched(films, shop, fine)
  best.map(
    offer => (Int(offer.oil), Int(offer.fit.start_um), Int(findings.renewal_um(survey, offer)))
  )
}

// The same, from a plain model of README.md's rules for `bore`, which tries every fine step.
fn plainly_offered(films: Films, shop: Shop, fine: FineStep) -> (Int, Int, Int)? {
  whole_um = shop.tolerance_um + shop.wear_um
  var usual = swept.filter(start => start + whole_um <= 170)
  if shop.maker_um is some(maker_um) { usual.push(maker_um) }
  ends = usual.map(start => start + shop.tolerance_um) + usual.map(start => start + whole_um)
  plainly_best(films, shop, fine, usual)
    else plainly_best(films, shop, fine, usual + ends.filter(start => start + whole_um <= 170))
}

fn plainly_best(films: Films, shop: Shop, fine: FineStep, starts: [Int]) -> (Int, Int, Int)? {
  (tolerance_um, wear_um) = (shop.tolerance_um, shop.wear_um)
  var ranked = List<(Bool, Int, Int, Int, Int)>()
  for oil, of_oil in films {
    for start in starts {
      var thinnest = 8, renewal = 0
      for um in start..=170 by 10 {
        if not (swept.has(um)
            or um % fine.um == 0
            or starts.has(um)
            or starts.has(um - tolerance_um)
            or starts.has(um - tolerance_um - wear_um)) {
          continue
        }

        film = of_oil[um / 10 - 10]
        if um <= start + tolerance_um + wear_um { thinnest = min(thinnest, film) }
        if film == 4 { break }
        renewal = um
      }

      if thinnest > 4 {
        ranked.push((shop.maker_um != start, -thinnest, oil, start, renewal))
      }
    }
  }

  ranked.min().map(((_, _, oil, start, renewal)) => (oil, start, renewal))
}

test "the offer and its renewal limit are those of a plain model" (
  films: Films,
  tolerance: Tens,
  wear: Tens,
  fine: FineStep,
) {
  shop = shop_with(10 + 10 * tolerance, 10 * wear)
  expect offered(films, shop, fine) == plainly_offered(films, shop, fine)
}

test "so are they with any maker's clearance that has room for its fit" (
  films: Films,
  tolerance: Tens,
  wear: Tens,
  fine: FineStep,
) {
  for maker_um in 100..=160 - 10 * (tolerance + wear) by 10 {
    shop = shop_with(10 + 10 * tolerance, 10 * wear, maker_um)
    expect offered(films, shop, fine) == plainly_offered(films, shop, fine)
  }
}

// Films that are drawn one by one seldom leave just a short stretch that passes.
test "so are they when just one oil passes, over just one stretch" {
  var films: Films = [[4; 8]; 3]
  first = each(0..8)
  for at in first..=each(first..8) { films[1][at] = 5 + at % 3 }
  for tolerance_um in [10, 30] {
    for wear_um in [0, 10, 20] {
      for maker_um in [none, some(Clearance(110))] {
        shop = shop_with(tolerance_um, wear_um, maker_um)
        for fine in FineStep.all {
          expect offered(films, shop, fine) == plainly_offered(films, shop, fine)
        }
      }
    }
  }
}

test "the maker's fit is preferred to a roomier one, but never if it's rejected" {
  shop = shop_with(20, 0, 110)
  var films: Films = [[8; 8]; 3]
  for oil, film in [5, 6, 6] { films[oil][1] = film }
  expect offered(films, shop) == (1, 110, 170)

  // The fit from 100 to 120 um covers the maker's start too, so it goes with it.
  for edit of_oil in films { of_oil[1] = 4 }
  expect offered(films, shop) == (0, 120, 170)
  expect offered([[4; 8]; 3], shop) is none
}

test "if the maker's fit is passed over, each oil's tightest rejected clearance in it is found" (
  films: Films,
  thin: [Tens; 3],
) {
  // Each oil fails somewhere in the maker's fit, from 100 to 130 um. The first passes from 140.
  var spoiled = films
  for oil, at in thin { spoiled[oil][at] = 4 }
  for edit film in spoiled[0][4..] { film = 8 }
  found = searched(spoiled, shop_with(30, 0, 100), :ten)
  expect found.best is some(best) and best.fit.start_um != 100
  for oil, of_oil in spoiled {
    expect of_oil.find(4)
      == found.survey.tried[findings.find_rejected(found.survey, oil, 100)].clearance_um / 10 - 10
  }
}

// The oils and clearances that were tried, besides the sweep's own.
fn extra_tries(films: Films, shop: Shop) -> List<(Int, Int)> {
  searched(films, shop, :ten).survey.tried
    .filter(candidate => not sweep.clearances().has(candidate.clearance_um))
    .map(candidate => (Int(candidate.oil), Int(candidate.clearance_um)))
}

test "fine steps are tried only where they could change the answer" {
  shop = shop_with(40, 0)
  var films: Films = [[4; 8]; 3]
  expect extra_tries(films, shop).is_empty()

  // The first oil leads until 130 um rules it out. The last can't catch up with the second.
  films = [[8, 8, 8, 4, 8, 8, 8, 8], [7; 8], [6; 8]]
  expect extra_tries(films, shop) == [(0, 110), (0, 130), (1, 110), (1, 130), (1, 150)]

  films = [[8, 8, 8, 4, 8, 8, 8, 8], [4; 8], [4; 8]]
  expect offered(films, shop, :ten) is none and extra_tries(films, shop) == [(0, 110), (0, 130)]

  // No fit is given, so there's no need to say where the maker's first fails.
  expect extra_tries([[8, 8, 4, 8, 4, 8, 8, 8]; 3], shop_with(40, 0, 100)).is_empty()
}

test "a fallback is given only if no usual fit is acceptable" {
  shop = shop_with(10, 20)

  // The fit from 110 um would have more room than that from 100.
  expect offered([[5, 8, 8, 8, 8, 4, 4, 4]; 3], shop) == (0, 100, 140)
  expect offered([[4, 8, 8, 8, 8, 4, 4, 4]; 3], shop) == (0, 110, 140)
}

test "every oil is run at the sweep's clearances and at the fits' own, and the best at fine steps" {
  set_time_limit(120s)
  job = Job { ..pump(), clearances_um: Sweep { from: 150, to: 200, step: 50 } }
  fit = Fit { start_um: 150, loosest_new_um: 160, worn_um: 185 }
  found = choose(job, Plan(job, shop_with(10, 25)), coarse)
  best = found.best else panic("there's an acceptable fit")
  for oil in 0..3 {
    expect found.survey.tried
        .filter(candidate => candidate.oil == oil)
        .map(candidate => Int(candidate.clearance_um))
      == if oil == best.oil { List.filled_by(11, at => 150 + 5 * at) } else { [150, 160, 185, 200] }
  }

  expect best.fit == fit and found.survey.tried.has(candidates.assess(job, 1, 185, coarse))
  expect found.survey.tried.has(candidates.assess(job, best.oil, 195, coarse))
}
