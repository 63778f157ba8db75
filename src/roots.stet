// Finds where a rising function crosses zero, in few calls and without leaving a range.

pub data Search { low: F64, high: F64, tolerance: F64 }

// `below` and `above` say on which side of the range the crossing must be. `jump` means that the
// function leaps over zero.
pub type Outcome = found | below | above | jump

// `miss` is called only inside the range, and its last call is at the answer, so a caller can keep
// what that call worked out. The first step takes the slope to be about `slope`.
pub fn Search.run<E>(self, guess: F64, slope: F64, miss: fn(F64) -> F64 fails E) -> Outcome {
  require @low <= @high, slope > 0.0, guess.is_finite()

  var at = guess.clamp(@low, @high), rise = slope, round = 0
  var under: F64? = none, over: F64? = none, previous: (F64, F64)? = none
  loop {
    value = miss(at)
    if value.abs() <= @tolerance { return :found }
    if value < 0.0 {
      if at == @high { return :above }
      under = at
    } else {
      if at == @low { return :below }
      over = at
    }

    if previous is some((last_at, last_value)) {
      secant = (value - last_value) / (at - last_at)
      rise = if secant > 0.0 and secant.is_finite() { secant } else { rise / 4.0 }
    }

    from = under else @low
    to = over else @high
    is_cornered = under is not none and over is not none
    if is_cornered and to - from <= 1e-9 * (@high - @low) { return :jump }

    // Secant steps can crawl, so once they've had their chance, every other step is a sure one.
    previous = (at, value)
    round += 1
    next = at - value / rise
    at = if from < next < to and (round < 8 or round % 2 == 1) {
      next
    } else if is_cornered {
      (from + to) / 2.0
    } else if value < 0.0 {
      @high
    } else {
      @low
    }
  }
}
