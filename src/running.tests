import math { pi }
import ./bearings { Groove }
import ./oils { Reading }
import ./samples { coarse, shop_growing }

fn oil_between(cold: (F64, F64), hot: (F64, F64)) -> Oil {
  Oil {
    name: "oil",
    viscosity: [
      Reading { temperature_c: cold.0, cst: cold.1 },
      Reading { temperature_c: hot.0, cst: hot.1 },
    ],
  }
}

// It's as long as it is wide, and has one groove near the top.
fn square_bearing() -> Setup {
  Setup {
    bearing: Bearing {
      diameter_mm: 100.0,
      length_mm: 100.0,
      shaft_ra_um: 0.4,
      sleeve_ra_um: 0.8,
      grooves: [Groove { center_deg: 200.0, arc_deg: 20.0, length_mm: 80.0 }],
    },
    supply: Supply { pressure_kpa: 100.0, temperature_c: 45.0, cavitation_kpa: -20.0 },
    oil: oil_between((40.0, 46.0), (100.0, 6.8)),
    clearance_um: 150,
    duty: Duty { name: "full", load_n: 20_000.0, speed_rpm: 1500.0 },
    shop: none,
  }
}

fn steady(setup: Setup, resolution: Resolution = coarse) -> Figures {
  :steady(figures) = setup.run(resolution) else panic("it should run steadily")
  figures
}

// With 0.03 Pa s, 25 turns a second and R / c = 500, the Sommerfeld number is 0.121. The handbook
// then gives an eccentricity of 0.6, f R / c = 3.22, and a flow from the ends of 2.944 R c N L.
test "a handbook case comes out right in workshop units" {
  var setup = square_bearing()
  setup.bearing.grooves = [Groove { center_deg: 230.58, arc_deg: 0.1, length_mm: 99.999 }]
  setup.supply = Supply { pressure_kpa: 0.0, temperature_c: 45.0, cavitation_kpa: 0.0 }
  setup.oil = Oil { ..oil_between((0.0, 30.0), (200.0, 30.0)), density_kg_m3: 1000.0 }
  setup.clearance_um = 200
  setup.duty.load_n = 15_496.0
  figures = steady(setup, grid.standard)
  expect figures.film_um.is_near(40.0, 0.5) and figures.film_deg.is_near(50.58, 1.0)
  expect figures.torque_nm.is_near(4.99, 0.1) and figures.friction_w.is_near(784.0, 15.0)
  expect figures.flow_l_min.is_near(2.208, 0.04)
  expect figures.temperature_c.is_near(55.65, 0.3)
  expect figures.peak_pa.is_near(1.5496e6 / 0.415, 1e5) and figures.lowest_pa == 0.0
}

test "the oil carries off the friction's heat, at the viscosity of its own temperature" {
  var setup = square_bearing()
  setup.clearance_um = each(80, 250)
  setup.duty.speed_rpm = each(100.0, 3000.0)
  figures = steady(setup)
  rise = figures.friction_w / (figures.flow_l_min / 60_000.0 * 860.0 * 2000.0)
  expect figures.temperature_c.is_near(45.0 + rise, 0.001 * (rise + 1.0))
  expect setup.oil.cst_at(figures.temperature_c) == figures.viscosity_cst
  expect figures.friction_w.is_near(figures.torque_nm * setup.duty.speed_rpm * pi / 30.0, 1e-6)
  expect figures.lowest_pa == -20_000.0
}

test "a tighter bearing runs hotter, and a heavier load thins the film" {
  usual = steady(square_bearing())
  expect steady(Setup { ..square_bearing(), clearance_um: 100 }).temperature_c
    > usual.temperature_c + 2.0
  var heavy = square_bearing()
  heavy.duty.load_n = 40_000.0
  expect steady(heavy).film_um < usual.film_um - 2.0
}

test "a duty in reverse is the mirror image of one going forward" {
  var forward = square_bearing(), backward = square_bearing()
  forward.duty.load_deg = 30.0
  backward.duty = Duty { ..forward.duty, speed_rpm: -1500.0, load_deg: -30.0 }
  backward.bearing.grooves[0].center_deg = -200.0
  expect steady(backward).film_um == steady(forward).film_um
  expect steady(backward).film_deg.is_near(360.0 - steady(forward).film_deg, 1e-9)
  expect 30.0 < steady(forward).film_deg < 120.0
}

test "a balance outside the oil's table isn't estimated" {
  var setup = square_bearing()
  setup.oil = oil_between((20.0, 133.0), each((40.0, 46.0), (45.0, 37.0), (48.0, 32.0)))
  expect setup.run(coarse) == :troubled(:above_table)
  setup.oil = oil_between((80.0, 11.1), (100.0, 6.8))
  expect setup.run(coarse) == :troubled(:below_table)
}

test "oil may be fed colder than its table, if the film warms into it" {
  var setup = square_bearing()
  setup.supply.temperature_c = 35.0
  expect steady(setup).temperature_c > 40.0
}

test "a crushing load and a racing shaft have no figures" {
  var crushed = square_bearing(), racing = square_bearing()
  crushed.duty = Duty { name: "crawl", load_n: 1e6, speed_rpm: 1.0 }
  expect crushed.run(coarse) == :troubled(:collapses)
  racing.clearance_um = 600
  racing.duty.speed_rpm = 15_000.0
  expect racing.run(coarse) == :troubled(:turbulent)
}

test "any job that can be read has sound figures or a reason, however odd its numbers" (
  diameter_mm: bearings.Millimeters,
  length_mm: bearings.Millimeters,
  groove: Groove,
  supply: Supply,
  cst: oils.Centistokes,
  clearance_um: Clearance,
  duty: Duty,
  shop: Shop?,
) {
  set_time_limit(480s)
  if length_mm == groove.length_mm { return }
  bearing = Bearing {
    ..square_bearing().bearing,
    diameter_mm,
    length_mm: max(length_mm, groove.length_mm),
    grooves: [Groove { ..groove, length_mm: min(length_mm, groove.length_mm) }],
  }

  oil = oil_between((-100.0, cst), (1000.0, 0.5))
  :steady(figures) =
    Setup { bearing, supply, oil, clearance_um, duty, shop }.run(coarse) else return
  expect shop is not none or figures.warm_clearance_um == F64(clearance_um)
  expect 0.0 < figures.film_um <= figures.warm_clearance_um / 2.0 * (1.0 + 1e-12)
  expect figures.temperature_c >= supply.temperature_c
  expect figures.flow_l_min > 0.0 and figures.friction_w.is_finite() and figures.peak_pa.is_finite()
}

// With no supply pressure and suction in the film, a groove under the load drains the bearing.
test "a groove that takes more oil than it gives never counts as cooling" {
  var setup = square_bearing()
  setup.bearing.grooves[0].center_deg = 0.0
  setup.supply.pressure_kpa = 0.0
  setup.oil = oil_between((20.0, 133.0), each((45.0, 37.0), (100.0, 6.8)))
  setup.duty = Duty { name: "creep", load_n: 0.01, speed_rpm: 0.001 }
  expect setup.try_at(45.0, coarse).flow_l_min < 0.0
  expect setup.run(coarse) is :troubled(_)
}

// This shaft barely turns, so the flow is the small difference of two that suction makes huge.
// Which of these speeds lose over 0.1% of it is down to the rounding.
test "figures aren't shown if rounding has lost track of the oil" {
  set_time_limit(480s)
  var setup = square_bearing()
  setup.bearing.grooves = [Groove { center_deg: 67.3, arc_deg: 0.135, length_mm: 0.01 }]
  setup.bearing.diameter_mm = 18.5
  setup.bearing.length_mm = 0.12
  setup.supply = Supply { pressure_kpa: 0.005, temperature_c: 45.0, cavitation_kpa: -33.0 }
  setup.oil = oil_between((40.0, 179_000.0), (200.0, 2.0))
  setup.clearance_um = 77
  var rejected = 0
  for step in 0..8 {
    setup.duty = Duty { name: "creep", load_n: 7.7e-6, speed_rpm: 0.0065 + 0.0005 * F64(step) }
    match setup.run() {
      :steady(figures) => {
        solved = setup.try_at(figures.temperature_c, grid.standard).rest.film
        expect solved.supply_flow.is_near(solved.end_flow, 1e-3 * solved.end_flow)
      }
      :troubled(reason) => {
        expect reason == :unsettled
        rejected += 1
      }
    }
  }

  expect rejected > 0
}

// This slow shaft sinks to the wall. There the supply's pressure drives it round, so its friction
// is negative.
test "a table that covers the supply's temperature is never blamed for not going cold enough" {
  var setup = square_bearing()
  setup.bearing.grooves = [
    Groove { center_deg: 34.6, arc_deg: 101.6, length_mm: 2.3 },
    Groove { center_deg: 48.7, arc_deg: 5.1, length_mm: 3.4 },
  ]

  setup.bearing.diameter_mm = 25.5
  setup.bearing.length_mm = 32.0
  setup.supply = Supply { pressure_kpa: 4400.0, temperature_c: 45.0, cavitation_kpa: 0.0 }
  setup.oil = oil_between((40.0, 57.5), (200.0, 2.0))
  setup.clearance_um = 80
  setup.duty = Duty { name: "barring", load_n: 11_200.0, speed_rpm: 5.1 }
  trial = setup.try_at(45.0, grid.standard)
  expect trial.torque_nm < 0.0 and trial.rest.outcome == :collapses
  expect setup.run() == :troubled(:collapses)
}

// This starts from the figures alone, and works in newtons and meters, with its own angles.
test "a film solved at the reported place and viscosity has the reported figures" {
  var setup = square_bearing()
  setup.bearing.length_mm = 90.0
  setup.oil.density_kg_m3 = 900.0
  setup.oil.specific_heat_j_kg_k = 1800.0
  way = each(1.0, -1.0)
  load_n = each(300.0, 20_000.0)
  setup.duty = Duty { name: "any", load_n, speed_rpm: way * 1200.0, load_deg: 30.0 }
  figures = steady(setup)

  radius = 0.05
  gap = 75e-6
  speed = 40.0 * pi
  groove = grid.Groove { angle: way * pi * 10.0 / 9.0, half_arc: pi / 18.0, half_length: 0.8 }
  solved = film.solve(
    grid.Sleeve { half_length: 0.9, grooves: [groove] },
    grid.Position {
      eccentricity: 1.0 - figures.film_um * 1e-6 / gap,
      angle: way * figures.film_deg * pi / 180.0,
    },
    Pressures {
      unit: 6.0 * figures.viscosity_cst * 900e-6 * speed * radius * radius / (gap * gap),
      supply: 1e5,
      cavitation: -2e4,
    },
    coarse,
  )

  push_n = solved.force().size() * radius * radius
  expect push_n.is_near(load_n, 0.0012 * load_n)
  expect grid.shortest_turn(way * solved.force().angle() - 7.0 * pi / 6.0).abs() < 0.0012
  fed_m3_s = solved.supply_flow * speed * radius * radius * gap / 2.0
  expect figures.flow_l_min.is_near(fed_m3_s * 60_000.0, 1e-6)
  rise = solved.torque() * radius * radius * gap * speed / (fed_m3_s * 900.0 * 1800.0)
  expect figures.temperature_c.is_near(45.0 + rise, 0.001 * (rise + 1.0))
}

// With a radius of 50 mm, a gap of 0.5 mm and 5 cSt, Taylor's number is half of the speed in
// radians a second. So it's 41.3 at 788.77 rpm.
test "a film is turbulent from just past a Taylor number of 41.3, whichever way the shaft turns" {
  var setup = square_bearing()
  setup.oil = oil_between((0.0, 5.0), (200.0, 5.0))
  setup.clearance_um = 1000
  way = each(1.0, -1.0)
  setup.duty = Duty { name: "light", load_n: 100.0, speed_rpm: way * 788.7 }
  expect setup.run(coarse) is :steady(_)
  setup.duty.speed_rpm = way * 788.8
  expect setup.run(coarse) == :troubled(:turbulent)
}

// Here the limit is at 14 cSt. The oil is fed at 37, and only its own friction thins it that far.
test "turbulence is judged at the running temperature" {
  var setup = square_bearing()
  setup.clearance_um = 250
  setup.duty.speed_rpm = 17_669.0
  expect setup.is_laminar(60.0, 14.01) and not setup.is_laminar(60.0, 13.99)
  expect setup.home_in(60.0, coarse).1.viscosity_cst < 13.9
  expect setup.run(coarse) == :troubled(:turbulent)
}

fn between(low: F64, high: F64, part: u8) -> F64 { low + (high - low) * F64(part) / 255.0 }

// The claims say what figures mean, and a solver that rejected every duty would keep them all.
test "an ordinary bearing that's fed from above always has figures" (
  size: u8,
  slenderness: u8,
  fit: u8,
  feed: u8,
  suction: u8,
  load: u8,
  speed: u8,
  is_reversed: Bool,
) {
  set_time_limit(480s)
  diameter_mm = between(20.0, 300.0, size)
  length_mm = diameter_mm * between(0.5, 1.5, slenderness)
  groove = Groove { center_deg: 180.0, arc_deg: 20.0, length_mm: 0.7 * length_mm }
  rpm = between(1.0, 12.0, speed) * 60_000.0 / (pi * diameter_mm)  // from meters a second
  setup = Setup {
    bearing: Bearing { ..square_bearing().bearing, diameter_mm, length_mm, grooves: [groove] },
    supply: Supply {
      pressure_kpa: between(50.0, 400.0, feed),
      temperature_c: 45.0,
      cavitation_kpa: between(-50.0, 0.0, suction),
    },
    oil: oil_between((40.0, 46.0), (250.0, 1.1)),
    clearance_um: (diameter_mm * between(1.0, 2.5, fit)).to_int() else panic("it's small"),
    duty: Duty {
      name: "ordinary",
      load_n: between(0.2, 3.0, load) * diameter_mm * length_mm,  // from megapascals
      speed_rpm: if is_reversed { -rpm } else { rpm },
    },
    shop: none,
  }

  expect setup.run(coarse) is :steady(_)
}

// A belt pulls the shaft up onto the only groove, and all but shuts off the oil. The supply could
// hold this shaft near the center, but it never gets that far from the wall.
test "a shaft that's caught on its groove isn't shown floating clear of it" {
  var setup = square_bearing()
  setup.bearing.grooves = [Groove { center_deg: 180.0, arc_deg: 20.0, length_mm: 70.0 }]
  setup.supply = Supply { pressure_kpa: 300.0, temperature_c: 45.0, cavitation_kpa: 0.0 }
  setup.clearance_um = 200
  setup.duty = Duty { name: "belt", load_n: 1000.0, speed_rpm: 300.0, load_deg: 185.0 }
  rest = setup.try_at(50.0, grid.standard).rest
  expect rest.outcome == :floats and rest.film.position.eccentricity.is_near(0.976, 0.002)
  expect setup.run() == :troubled(:above_table)
}

// A wick feeds it, so there's no supply pressure.
fn wick_fed() -> Setup {
  var setup = square_bearing()
  setup.bearing.diameter_mm = 90.0
  setup.bearing.length_mm = 138.0
  setup.bearing.grooves =
    [90.0, 270.0].map(center_deg => { Groove { center_deg, arc_deg: 31.0, length_mm: 77.0 } })

  setup.supply = Supply { pressure_kpa: 0.0, temperature_c: 30.0, cavitation_kpa: -50.0 }
  setup.oil = oil_between((10.0, 710.0), (150.0, 4.27))
  setup.clearance_um = 220
  setup.duty = Duty { name: "full", load_n: 13_800.0, speed_rpm: 4000.0 }
  setup
}

// Its flow falls off in hot oil, so it makes too much heat above 111 C as well as below 92.
test "a bearing that settles as it warms isn't said to run off its table" {
  expect wick_fed().run() is :steady(figures) and figures.temperature_c.is_near(92.0, 1.0)
}

// A plain model of the search for a temperature. It warms the oil in even steps until it sheds its
// heat, and returns none if it first gets past `until_c`, or the shaft seizes.
fn plainly_warmed_c(setup: Setup, step_c: F64, until_c: F64) -> F64? {
  var warm_c = setup.supply.temperature_c
  while setup.spare_cooling(setup.try_at(warm_c, coarse)) < 0.0 {
    warm_c += step_c
    if warm_c > until_c or setup.seizes_at(warm_c) { return none }
  }

  warm_c
}

test "a duty gets the first balance that a plain warm-up reaches, however far its table goes" {
  set_time_limit(120s)
  var setup = wick_fed()
  setup.duty.speed_rpm = each(500.0, 2000.0, 4000.0, 5000.0)
  setup.supply.temperature_c = each(30.0, 60.0)
  setup.supply.pressure_kpa = each(0.0, 100.0)
  setup.oil = oil_between((10.0, 710.0), each((100.0, 11.4), (150.0, 4.27), (250.0, 1.4)))
  if plainly_warmed_c(setup, 2.0, setup.oil.hottest_c()) is some(warm_c) {
    expect setup.run(coarse) is :steady(figures)
      and figures.temperature_c.is_near(warm_c - 1.0, 1.1)
  } else {
    expect setup.run(coarse) == :troubled(:above_table)
  }
}

fn cut_cold(clearance_um: Clearance, shaft_growth: F64, sleeve_growth: F64) -> Setup {
  Setup { ..square_bearing(), clearance_um, shop: shop_growing(shaft_growth, sleeve_growth) }
}

test "a shaft and a sleeve that grow alike run as they would with no shop" {
  clearance_um = each(1, 40, 150)
  expect cut_cold(clearance_um, 11.5, 11.5).run(coarse)
    == Setup { ..square_bearing(), clearance_um }.run(coarse)
}

test "a bearing that's cut cold runs between the two whole clearances around its warm one" {
  sleeve_growth = each(10.0, 30.0)
  figures = steady(cut_cold(150, 20.0, sleeve_growth))
  warm_um = 150.0 + 0.1 * (sleeve_growth - 20.0) * (figures.temperature_c - 20.0)
  expect figures.warm_clearance_um.is_near(warm_um, 1e-9)
  expect figures.film_um.is_near(warm_um / 2.0 * (1.0 - figures.eccentricity), 1e-9)

  whole_um = warm_um.floor().to_int() else panic("it's small")
  tighter = steady(Setup { ..square_bearing(), clearance_um: whole_um })
  looser = steady(Setup { ..square_bearing(), clearance_um: whole_um + 1 })
  expect looser.temperature_c - 0.03 < figures.temperature_c < tighter.temperature_c + 0.03
  expect tighter.flow_l_min < figures.flow_l_min < looser.flow_l_min
}

// Oil at 0 C takes 20 um from this gap, though it would open again as it warmed.
test "a shaft seizes if its gap is under 1 um at the supply's temperature" {
  var setup = cut_cold(20, 10.0, 20.0)
  setup.supply.temperature_c = 0.0
  expect setup.run(coarse) == :troubled(:seizes)
  setup.clearance_um = 21
  expect setup.run(coarse) is :steady(_)
}

// This gap is down to 1 um at 79 C, and no oil settles in it before then.
test "a shaft seizes if its gap closes before the table ends" {
  set_time_limit(120s)
  var setup = cut_cold(60, 20.0, 10.0)
  setup.oil = oil_between((40.0, 46.0), (79.1, 11.4))
  expect setup.run(coarse) == :troubled(:seizes)
  setup.oil = oil_between((40.0, 46.0), (each(44.0, 78.9), 11.4))
  expect setup.run(coarse) == :troubled(:above_table)
  setup.oil = oil_between((each(79.0, 80.0), 11.1), (100.0, 6.8))
  expect setup.run(coarse) == :troubled(:seizes)
}

test "a gap that would close inside the table is no trouble if the oil settles first" {
  var setup = cut_cold(60, 20.0, 10.0)
  setup.duty.speed_rpm = 20.0
  expect steady(setup).temperature_c < 55.0
}

// As in the test of the Taylor number above, which a warm clearance of 1,000 um just meets.
test "turbulence is judged at the warm clearance" {
  var setup = Setup { ..square_bearing(), clearance_um: each(750, 1250) }
  shop_c = if setup.clearance_um == 750 { 20.0 } else { 70.0 }
  setup.shop = Shop { ..shop_growing(0.0, 100.0), temperature_c: shop_c }
  setup.oil = oil_between((0.0, 5.0), (200.0, 5.0))
  setup.duty = Duty { name: "light", load_n: 100.0, speed_rpm: 785.0 }
  expect setup.run(coarse) is :steady(_)
  setup.duty.speed_rpm = 790.0
  expect setup.run(coarse) == :troubled(:turbulent)
}

// A gap that closes makes more heat, so the oil sheds it only over a short stretch, if at all.
// These shafts are slow, and the tightest settle just short of running away.
test "a shaft seizes only if a plain warm-up finds no balance first" {
  set_time_limit(120s)
  var setup = cut_cold(each(275..285), 100.0, 0.0)
  setup.duty = Duty { name: "creep", load_n: 2000.0, speed_rpm: 2.0 }
  if plainly_warmed_c(setup, 0.05, setup.oil.hottest_c()) is some(warm_c) {
    expect setup.run(coarse) is :steady(figures) and figures.temperature_c.is_near(warm_c, 0.1)
  } else {
    expect setup.run(coarse) == :troubled(:seizes)
  }
}

test "a shaft that a load crushes isn't said to seize, if its oil settles first" {
  var setup = cut_cold(400, 100.0, 0.0)
  setup.duty = Duty { name: "crawl", load_n: 1e6, speed_rpm: 0.1 }
  expect setup.run(coarse) == :troubled(:collapses)
}

// A belt pulls the shaft up, near the only groove. The supply holds it near the center in cool oil,
// but in hot oil it's caught on the groove, and all but shuts it.
fn belt_driven() -> Setup {
  var setup = square_bearing()
  setup.bearing.length_mm = 150.0
  setup.bearing.grooves = [Groove { center_deg: 180.0, arc_deg: 20.0, length_mm: 110.0 }]
  setup.supply = Supply { pressure_kpa: 200.0, temperature_c: 45.0, cavitation_kpa: 0.0 }
  setup.oil.density_kg_m3 = 870.0
  setup.clearance_um = 200
  setup.duty = Duty { name: "belt", load_n: 1400.0, speed_rpm: 300.0, load_deg: 165.0 }
  setup
}

test "a bearing that settles at 49 C isn't judged at a second balance, at 91 C" {
  figures = steady(belt_driven(), grid.standard)
  expect figures.temperature_c.is_near(49.0, 0.05) and figures.film_um.is_near(96.6, 0.05)
}

// On coarse cells this shaft is caught at about 52 C. The warmer the supply, the shorter the
// stretch before that in which the oil sheds its heat, until there's none.
test "a duty gets its first balance, however short the stretch and whichever way its gap goes" (
  supply: u8,
  load: u8,
  growth: u8,
  table_end: u8,
) {
  set_time_limit(120s)
  var setup = belt_driven()
  setup.supply.temperature_c = between(45.0, 49.0, supply)
  setup.duty.load_n = between(1380.0, 1420.0, load)
  setup.shop = shop_growing(11.7, [11.7, 10.5, 11.6, 13.0][growth % 4])
  setup.oil = oil_between((40.0, 46.0), [(100.0, 6.8), (70.0, 14.9), (150.0, 2.9)][table_end % 3])
  warm_c = plainly_warmed_c(setup, 0.2, 54.0) else return

  // The claims say that it's a balance, so it's enough that it isn't a later one.
  expect setup.run(coarse) is :steady(figures) and figures.temperature_c < warm_c + 0.02
}
