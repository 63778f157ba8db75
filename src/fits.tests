import ./samples { shop_with }

test "a fit may end at the sweep's end, but not beyond it" {
  sweep = Sweep { from: 200, to: 260, step: 20 }
  expect usual(sweep, shop_with(30, 30))
    == [Fit { start_um: 200, loosest_new_um: 230, worn_um: 260 }]
  expect usual(sweep, shop_with(30, 31)).is_empty()
  expect usual(sweep, shop_with(1, 0)).map(fit => fit.start_um) == [200, 220, 240]
  expect usual(sweep, shop_with(each(1, Int.max_value()), Int.max_value())).is_empty()
  expect usual(sweep, shop_with(Int.max_value(), 0)).is_empty()
}

fn starts_with_maker(maker_um: Clearance) -> List<Clearance> {
  usual(Sweep { from: 200, to: 290, step: 20 }, shop_with(30, 30, maker_um))
    .map(fit => fit.start_um)
}

test "a fit starts at the maker's clearance, just once, if it lies inside the sweep" {
  expect starts_with_maker(201) == [200, 201, 220]
  expect starts_with_maker(230) == [200, 220, 230]
  expect starts_with_maker(each(200, 220)) == [200, 220]
  expect starts_with_maker(each(1, 199, 231, 290, 1_000_000)) == [200, 220]
}

test "a fallback starts at a usual fit's loosest new or worn clearance, and ends inside the sweep" {
  sweep = Sweep { from: 100, to: 200, step: 60 }
  shop = shop_with(10, 20, 141)
  expect fallbacks(sweep, shop, usual(sweep, shop)).map(fit => (fit.start_um, fit.worn_um))
    == [(110, 140), (130, 160), (151, 181), (170, 200)]
}

const from_80 = Fit { start_um: 80, loosest_new_um: 105, worn_um: 105 }

test "bores are rounded into the fit" {
  expect from_80.bores_um(100.0) == (100_080, 100_105)
  expect from_80.bores_um(100.0125) == (100_093, 100_117)
  expect Fit { ..from_80, loosest_new_um: 81 }.bores_um(100.0125) == (100_093, 100_093)
}

// A thousand times 1.005 comes out under 1005, and a thousand times 2.007 over 2007.
test "an exact size isn't moved, and any other is, however its decimals are stored" {
  tenths = each(0, 1, 5, 9)
  for whole_um in 1000..3000 {
    diameter_mm = "{whole_um}{tenths}e-4".to_float() else panic("it's a number")
    expect from_80.bores_um(diameter_mm) == (whole_um + 80 + Int(tenths > 0), whole_um + 105)
  }
}

// The shaft is 100 mm across, so a difference of 10 in the growths is 1 um for each degree.
fn seizes_below(start_um: Clearance, shaft_growth: F64, sleeve_growth: F64, shop_c: F64) -> Int? {
  shop = Shop {
    temperature_c: shop_c,
    shaft_growth_um_m_k: shaft_growth,
    sleeve_growth_um_m_k: sleeve_growth,
    tolerance_um: 10,
  }

  Fit { start_um, loosest_new_um: start_um + 10, worn_um: start_um + 10 }.seizes_below_c(
    shop,
    100.0,
  )
}

test seizes_below {
  5, 11.7, 23.0, 20.0   => 17
  52, 11.7, 23.0, 15.0  => -30
  60, 10.0, 20.0, 20.0  => -39
  61, 10.0, 20.0, 20.0  => none
  1, 10.0, 20.0, 20.5   => 21
  1, 10.0, 20.0, 1000.0 => 1000
  1, 10.0, 20.0, -100.0 => none
  1, 11.7, 11.7, 20.0   => none
  1, 20.0, 10.0, -100.0 => none
}

test "a gap of just 1 um is open, however the growths' decimals are stored" {
  for tenths in 0..300 {
    (shaft, sleeve) = (F64(tenths) / 10.0, F64(tenths + 100) / 10.0)
    expect seizes_below(41, shaft, sleeve, 20.0) == -20
    expect seizes_below(61, shaft, sleeve, 20.0) is none
  }
}
