import ./bearings { Shop }
import ./jobs { Sweep }
import ./samples { pump, run_with }

const sweep = Sweep { from: 100, to: 170, step: 20 }

fn shop_with(tolerance_um: Int, wear_um: Int, maker_um: Clearance?) -> Shop {
  Shop { shaft_growth_um_m_k: 0.0, sleeve_growth_um_m_k: 0.0, tolerance_um, wear_um, maker_um }
}

// The pump needs 4.8 um. So a film of 4 is rejected, and of the rest the thicker has more room.
type Film = Int where 4 <= it <= 8
type Tens = Int where 0 <= it <= 3

// There's a film for each oil at every 10 um from 100, whether or not that's tried.
type Films = [[Film; 8]; 3]

// The oil, the fit's start and the renewal limit.
fn offered(films: Films, shop: Shop) -> (Int, Int, Int)? {
  job = Job { ..pump(), shop }
  allowed = fits.within(sweep, shop)
  var tried = List<Candidate>()
  for oil, of_oil in films {
    for clearance_um in fits.clearances_to_try(sweep, allowed) {
      runs = [run_with(50.0, 46.0), run_with(F64(of_oil[clearance_um / 10 - 10]), 46.0)]
      tried.push(Candidate { oil, clearance_um, runs })
    }
  }

  find_preferred(job, allowed, tried)
    .map(best => (Int(best.oil), Int(best.fit.start_um), Int(best.renewal_um(job, tried))))
}

// The same, straight from the tickets' words.
fn plainly_offered(films: Films, shop: Shop) -> (Int, Int, Int)? {
  (tolerance_um, wear_um) = (shop.tolerance_um, shop.wear_um)
  swept = [100, 120, 140, 160, 170]
  var starts = swept.filter(start => start + tolerance_um + wear_um <= 170)
  if shop.maker_um is some(maker_um) { starts.push(maker_um) }
  var ranked = List<(Bool, Int, Int, Int, Int)>()
  for oil, of_oil in films {
    for start in starts {
      var thinnest = 8, renewal = 0
      for um in start..=170 by 10 {
        if not (swept.has(um)
            or starts.has(um)
            or starts.has(um - tolerance_um)
            or starts.has(um - tolerance_um - wear_um)) {
          continue
        }

        film = of_oil[um / 10 - 10]
        if um <= start + tolerance_um + wear_um { thinnest = min(thinnest, film) }
        if film == 4 { break }
        renewal = um
      }

      if thinnest > 4 {
        ranked.push((shop.maker_um != start, -thinnest, oil, start, renewal))
      }
    }
  }

  ranked.min().map(((_, _, oil, start, renewal)) => (oil, start, renewal))
}

test "the offer and its renewal limit are those that the ticket's words give" (
  films: Films,
  tolerance: Tens,
  wear: Tens,
) {
  shop = shop_with(10 + 10 * tolerance, 10 * wear, none)
  expect offered(films, shop) == plainly_offered(films, shop)
}

test "so are they with any maker's clearance that has room for its fit" (
  films: Films,
  tolerance: Tens,
  wear: Tens,
) {
  for maker_um in 100..=160 - 10 * (tolerance + wear) by 10 {
    shop = shop_with(10 + 10 * tolerance, 10 * wear, maker_um)
    expect offered(films, shop) == plainly_offered(films, shop)
  }
}

test "the maker's fit is preferred to a roomier one, but never if it's rejected" {
  shop = shop_with(20, 0, 110)
  var films: Films = [[8; 8]; 3]
  for oil, film in [5, 6, 6] { films[oil][1] = film }
  expect offered(films, shop) == (1, 110, 170)

  // The fit from 100 to 120 um covers the maker's start too, so it goes with it.
  for edit of_oil in films { of_oil[1] = 4 }
  expect offered(films, shop) == (0, 120, 170)
  expect offered([[4; 8]; 3], shop) is none
}

test "every oil is run at the sweep's clearances and at the fits' own" {
  set_time_limit(120s)
  coarse = Resolution { around: 24, along: 3 }
  job = Job { ..pump(), clearances_um: Sweep { from: 150, to: 200, step: 50 } }
  fit = Fit { start_um: 150, loosest_new_um: 160, worn_um: 185 }
  found = choose(job, [fit], coarse)
  expect found.tried.map(candidate => candidate.clearance_um)[4..8] == [150, 160, 185, 200]
  expect found.tried.size == 12 and found.tried[6] == candidates.assess(job, 1, 185, coarse)
  expect found.best?.fit == fit
}
