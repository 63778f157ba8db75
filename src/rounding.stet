// Rounds a figure for the report, so that it never flatters, and never seems to break a limit that
// it meets. Where rounding would take a figure past its limit, the limit is shown in its place.

pub table Precision | places: Int {
  whole             | 0
  tenths            | 1
  hundredths        | 2
}

pub fn film_um(found: F64, least: F64, precision: Precision) -> F64 {
  claim if 0.0 <= found <= 1e6 { found - precision.most_moved() < result <= found }
  claim if 0.0 <= found <= 1e6 { (result >= least) == (found >= least) }

  rounded = precision.round_down(found)
  if rounded < least <= found { least } else { rounded }
}

pub fn temperature_c(found: F64, most: F64, precision: Precision) -> F64 {
  claim if -100.0 <= found <= 1000.0 { found <= result < found + precision.most_moved() }
  claim if -100.0 <= found <= 1000.0 and precision is :whole { result <= found.ceil() }
  claim if -100.0 <= found <= 1000.0 { (result <= most) == (found <= most) }

  rounded = precision.round_up(found)
  if found <= most < rounded { most } else { rounded }
}

fn Precision.round_down(self, value: F64) -> F64 {
  claim if value.abs() <= 1e6 { value - @most_moved() < result <= value }

  if self is :whole { return value.floor() }

  // The product is rounded too, so just its floor could be a little high.
  parts = if self is :tenths { 10.0 } else { 100.0 }
  nearest = (value * parts).round()
  prove if value.abs() <= 1e6 { (nearest / parts - value).abs() <= 0.501 / parts } by {
    cases parts == 10.0
  }

  prove if value.abs() <= 1e6 {
    (nearest / parts - (nearest - 1.0) / parts - 1.0 / parts).abs() <= 1e-8
  } by {
    cases parts == 10.0
  }

  if nearest / parts > value { (nearest - 1.0) / parts } else { nearest / parts }
}

fn Precision.round_up(self, value: F64) -> F64 {
  if self is :whole { value.ceil() } else { -@round_down(-value) }
}

// One step, and a millionth for the arithmetic.
spec fn Precision.most_moved(self) -> F64 {
  match self {
    :whole => 1.000_001
    :tenths => 0.100_001
    :hundredths => 0.010_001
  }
}

// To the nearest pascal. A pressure that really was below the cavitation pressure isn't raised.
pub fn lowest_kpa(found_pa: F64, cavitation_kpa: F64) -> F64 {
  require -1000.0 <= cavitation_kpa <= 0.0

  claim if found_pa >= cavitation_kpa * 1000.0 { result >= cavitation_kpa }
  claim if found_pa.abs() <= 1e9 { (result * 1000.0 - found_pa).abs() <= 0.501 }

  rounded = found_pa.round() / 1000.0
  is_rounded_below = rounded < cavitation_kpa and found_pa >= cavitation_kpa * 1000.0
  if is_rounded_below { cavitation_kpa } else { rounded }
}

// Writes the number in full, with at least this many places. Zero has no sign.
pub fn written(value: F64, places: Int) -> Text {
  unsigned_zero = if value == 0.0 { 0.0 } else { value }
  short = unsigned_zero.to_fixed(places)
  if short.to_float() == value { short } else { value.without_exponent() }
}
