// The fits that a shop can cut inside a sweep, and the bores that make them.
import ./bearings { Clearance, Millimeters, Shop, are_ascending }
import ./jobs { Sweep }

// Cold clearances. A new bearing has any from `start_um` to `loosest_new_um`.
pub data Fit { start_um: Clearance, loosest_new_um: Clearance, worn_um: Clearance }
  where start_um < loosest_new_um <= worn_um

pub spec fn Fit.is_usual(self, sweep: Sweep, shop: Shop) -> Bool {
  (sweep.includes(@start_um) or shop.maker_um == @start_um)
    and sweep.from <= @start_um
    and @is_cut_within(sweep, shop)
}

spec fn Fit.is_cut_within(self, sweep: Sweep, shop: Shop) -> Bool {
  @loosest_new_um == @start_um + shop.tolerance_um
    and @worn_um == @start_um + shop.tolerance_um + shop.wear_um
    and @worn_um <= sweep.to
}

pub spec fn go_from_tight_to_loose(fits: [Fit]) -> Bool {
  every i in 0..fits.size {
    every j in i + 1..fits.size { fits[i].start_um < fits[j].start_um }
  }
}

// The sweep's clearances, and the maker's unless it's below them.
fn starts_in(sweep: Sweep, shop: Shop) -> List<Clearance> {
  var starts = sweep.clearances()
  if shop.maker_um is some(maker_um) and maker_um >= sweep.from { starts.push_unique(maker_um) }
  starts.sort()
  starts
}

// The fits that start at one of the sweep's clearances, or at the maker's.
pub fn usual(sweep: Sweep, shop: Shop) -> List<Fit> {
  claim every fit: Fit { result.has(fit) == fit.is_usual(sweep, shop) }
  claim go_from_tight_to_loose(result)
  claim result.is_empty() == (sweep.from + shop.tolerance_um + shop.wear_um > sweep.to)
  claim if shop.maker_um is some(maker_um) {
    result.any(fit => fit.start_um == maker_um)
      == (sweep.from <= maker_um and maker_um + shop.tolerance_um + shop.wear_um <= sweep.to)
  }

  starting_at(starts_in(sweep, shop), sweep, shop)
}

pub spec fn Fit.is_fallback(self, sweep: Sweep, shop: Shop, usual_fits: [Fit]) -> Bool {
  @is_cut_within(sweep, shop)
    and any fit in usual_fits { @start_um == fit.loosest_new_um or @start_um == fit.worn_um }
}

// The fits to fall back on, if none of the usual ones is acceptable.
pub fn fallbacks(sweep: Sweep, shop: Shop, usual_fits: [Fit]) -> List<Fit> {
  claim every fit: Fit { result.has(fit) == fit.is_fallback(sweep, shop, usual_fits) }
  claim go_from_tight_to_loose(result)

  var starts = usual_fits.map(fit => fit.loosest_new_um) + usual_fits.map(fit => fit.worn_um)
  starts.sort()
  starts.dedup()
  starting_at(starts, sweep, shop)
}

fn starting_at(starts: [Clearance], sweep: Sweep, shop: Shop) -> List<Fit> {
  proved require are_ascending(starts)

  claim every fit: Fit {
    result.has(fit) == (starts.has(fit.start_um) and fit.is_cut_within(sweep, shop))
  }

  claim every start_um in starts {
    start_um + shop.tolerance_um + shop.wear_um > sweep.to
      or any fit in result { fit.start_um == start_um }
  }

  claim go_from_tight_to_loose(result)

  var fits = List<Fit>()
  for start_um in starts {
    // The tolerance and the wear may be too large to add.
    room_um = sweep.to - start_um
    if shop.wear_um > room_um or shop.tolerance_um > room_um - shop.wear_um { continue }
    loosest_new_um = start_um + shop.tolerance_um
    fits.push(Fit { start_um, loosest_new_um, worn_um: loosest_new_um + shop.wear_um })
  }

  fits
}

// The job doesn't say how cold the machine gets, so this stands for the coldest morning.
const coldest_c = -40

// The billionth is for rounding, which may leave a gap of just 1 um a hair short.
spec fn Fit.is_open_at(self, shop: Shop, diameter_mm: Millimeters, degrees_c: Int) -> Bool {
  growth = shop.sleeve_growth_um_m_k - shop.shaft_growth_um_m_k
  F64(@start_um) + diameter_mm * growth * (F64(degrees_c) - shop.temperature_c) / 1000.0
    >= 1.0 - 1e-9
}

// The lowest whole degree at which the fit's start leaves 1 um, if cold can close it that far.
pub fn Fit.seizes_below_c(self, shop: Shop, diameter_mm: Millimeters) -> Int? {
  claim (result is not none)
    == (shop.sleeve_growth_um_m_k > shop.shaft_growth_um_m_k
      and not @is_open_at(shop, diameter_mm, -40))

  claim if result is some(lowest_c) {
    @is_open_at(shop, diameter_mm, lowest_c)
      and every colder_c in -40..lowest_c { not @is_open_at(shop, diameter_mm, colder_c) }
  }

  if shop.sleeve_growth_um_m_k <= shop.shaft_growth_um_m_k { return none }

  // This ends by the shop's own temperature.
  var degrees_c = coldest_c
  while not (F64(@start_um) + shop.loosening_um(diameter_mm, F64(degrees_c)) >= 1.0 - 1e-9) {
    degrees_c += 1
  }

  if degrees_c == coldest_c { none } else { degrees_c }
}

// The smallest and the largest bore to cut, in whole micrometers.
pub fn Fit.bores_um(self, diameter_mm: Millimeters) -> (Int, Int) {
  // Any bore between the two leaves a clearance in the fit, and no other whole one does.
  claim every bore_um in 0..=200_000_000 {
    (result.0 <= bore_um <= result.1)
      == (F64(bore_um - @loosest_new_um) / 1000.0
        <= diameter_mm
        <= F64(bore_um - @start_um) / 1000.0)
  }

  claim result.0 <= result.1

  // The product is rounded too, so its floor or its ceiling could move an exact size.
  nearest_um =
    (diameter_mm * 1000.0).round().to_int(10, 100_000_000) else panic("a diameter is in range")
  nearest_mm = F64(nearest_um) / 1000.0
  above_um = if nearest_mm < diameter_mm { nearest_um + 1 } else { nearest_um }
  below_um = if nearest_mm > diameter_mm { nearest_um - 1 } else { nearest_um }
  (above_um + @start_um, below_um + @loosest_new_um)
}
