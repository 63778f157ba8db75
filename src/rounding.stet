// Rounds a figure for the report, so that it never flatters, and never seems to break a limit that
// it meets. Where rounding would take a figure past its limit, the limit is shown in its place.

// To a hundredth, or to a tenth if `parts` is 10.
pub fn film_um(found: F64, least: F64, parts: F64 = 100.0) -> F64 {
  require parts == 100.0 or parts == 10.0

  claim if 0.0 <= found <= 1e6 and parts == 100.0 { found - 0.010_001 < result <= found }
  claim if 0.0 <= found <= 1e6 and parts == 10.0 { found - 0.100_001 < result <= found }
  claim if 0.0 <= found <= 1e6 { (result >= least) == (found >= least) }

  // The product is rounded too, so just its floor could be a little high.
  nearest = (found * parts).round()
  prove if 0.0 <= found <= 1e6 { (nearest / parts - found).abs() <= 0.501 / parts } by {
    cases parts == 10.0
  }

  prove if 0.0 <= found <= 1e6 {
    (nearest / parts - (nearest - 1.0) / parts - 1.0 / parts).abs() <= 1e-8
  } by {
    cases parts == 10.0
  }

  rounded = if nearest / parts > found { (nearest - 1.0) / parts } else { nearest / parts }
  if rounded < least <= found { least } else { rounded }
}

pub fn temperature_c(found: F64, most: F64) -> F64 {
  claim if -100.0 <= found <= 1000.0 { found <= result < found + 0.100_001 }
  claim if -100.0 <= found <= 1000.0 { (result <= most) == (found <= most) }

  nearest = (found * 10.0).round()
  prove if -100.0 <= found <= 1000.0 { (nearest / 10.0 - found).abs() <= 0.0501 }
  prove if -100.0 <= found <= 1000.0 {
    ((nearest + 1.0) / 10.0 - nearest / 10.0 - 0.1).abs() <= 1e-9
  }

  rounded = if nearest / 10.0 < found { (nearest + 1.0) / 10.0 } else { nearest / 10.0 }
  if found <= most < rounded { most } else { rounded }
}

pub fn whole_degrees_c(found: F64, most: F64) -> F64 {
  claim if -100.0 <= found <= 1000.0 { found <= result <= found.ceil() }
  claim if -100.0 <= found <= 1000.0 { (result <= most) == (found <= most) }

  if found <= most < found.ceil() { most } else { found.ceil() }
}

// To the nearest pascal. A pressure that really was below the cavitation pressure isn't raised.
pub fn lowest_kpa(found_pa: F64, cavitation_kpa: F64) -> F64 {
  require -1000.0 <= cavitation_kpa <= 0.0

  claim if found_pa >= cavitation_kpa * 1000.0 { result >= cavitation_kpa }
  claim if found_pa.abs() <= 1e9 { (result * 1000.0 - found_pa).abs() <= 0.501 }

  rounded = found_pa.round() / 1000.0
  is_rounded_below = rounded < cavitation_kpa and found_pa >= cavitation_kpa * 1000.0
  if is_rounded_below { cavitation_kpa } else { rounded }
}

// Writes the number in full, with at least this many places. Zero has no sign.
pub fn written(value: F64, places: Int) -> Text {
  unsigned_zero = if value == 0.0 { 0.0 } else { value }
  short = unsigned_zero.to_fixed(places)
  if short.to_float() == value { short } else { value.without_exponent() }
}
